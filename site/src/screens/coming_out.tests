import test_tabs { css }
import ../testing/thumbs {
  drop, hold, numerals, open_coming_out, open_with_offcuts, pitch_shown, ropes_here, tap,
}

with test_tabs

test "the pitches come in reverse, and each is counted before the next" {
  tab = open_coming_out()
  expect tab.texts(css(".way-out li")) == ["P3", "P2", "P1"]
  expect (pitch_shown(tab), numerals(tab), drop(tab)) == ("P3", "4 2 1", "47 m")
  tap(tab, "Bag Blue 55 m")
  tap(tab, "Bag one anchor")
  tap(tab, "Leave one anchor", times: 3)
  tap(tab, "Bag one sling", times: 2)
  expect (numerals(tab), drop(tab)) == ("0 0 1", "52 m") and ropes_here(tab) == []
  expect tab.texts(css(".numeral small")) == ["3 staying", "0 staying", "0 staying"]
  expect tab.is_disabled("Bag one anchor") and not tab.is_visible("Up to P2")
  tap(tab, "Bag one carabiner")
  tap(tab, "Up to P2")
  expect numerals(tab) == "0 1 0" and tab.texts(css(".way-out .counted")) == ["P3"]
}

test "a pitch that was skipped has to be counted before the trip can close" {
  tab = open_coming_out()
  tap(tab, "Pitch above")
  hold(tab, "Bag the rest")
  tap(tab, "Pitch above")
  hold(tab, "Leave the rest")
  expect not tab.is_visible("Close the trip")
  tap(tab, "P3 isn't counted yet")
  hold(tab, "Leave the rest")
  expect tab.is_visible("Close the trip")
  tap(tab, "Staying: Blue 55 m")
  expect not tab.is_visible("Close the trip")
}

test "a rope can be left by itself, and bagging the rest doesn't take it" {
  tab = open_coming_out()
  tap(tab, "Leave Blue 55 m")
  hold(tab, "Bag the rest")
  expect tab.is_visible("Staying: Blue 55 m") and drop(tab) == "47 m"
}

test "two ropes on a pitch are counted one by one, and both show if she turns back down" {
  tab = open_with_offcuts()
  hold(tab, "Head out")
  for button in ["Bag Blue 18 m", "Up to P1", "Leave Green 22 m"] { tap(tab, button) }
  expect tab.texts(css(".rope-row")) == ["Blue 25 m Leave Bag", "Green 22 m Staying"]
  for button in ["Lost or wrong?", "Back to rigging"] { tap(tab, button) }
  expect ropes_here(tab) == ["Blue 25 m", "Green 22 m"]
}
