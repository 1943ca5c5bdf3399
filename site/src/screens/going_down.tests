import test_tabs { open_tab, wait }
import ../testing/thumbs { hold, in_bags, news, numerals, open_underground, pitch_shown, tap }

with test_tabs

test "each pitch keeps its own counts, and they all come out of the bags" {
  tab = open_underground()
  expect tab.is_disabled("Next pitch")
  tap(tab, "Rig one anchor", times: 3)
  tap(tab, "Rig one carabiner", times: 2)
  tap(tab, "Take back one carabiner")
  hold(tab, "Next pitch")
  tap(tab, "Rig one anchor")
  expect (pitch_shown(tab), numerals(tab), in_bags(tab)) == ("P2", "1 0 0", "20 8 29")
  expect tab.is_disabled("Take back one carabiner")
  tap(tab, "Pitch above")
  tab.reload()
  hold(tab, "Unlock")
  expect (pitch_shown(tab), numerals(tab)) == ("P1", "3 0 1")
  tap(tab, "Down to P2")
  expect numerals(tab) == "1 0 0"
}

test "the numeral stops when the bags run out" {
  tab = open_underground()
  tap(tab, "Rig one sling", times: 8)
  expect tab.is_disabled("Rig one sling") and tab.is_visible("run out")
}

test "Undo says what it took back, and returns to that pitch" {
  tab = open_underground()
  tap(tab, "Rig one anchor")
  hold(tab, "Next pitch")
  tap(tab, "Rig one sling")
  expect news(tab) == "+1 sling on P2"
  tap(tab, "Pitch above")
  tap(tab, "Undo")
  expect (news(tab), pitch_shown(tab), in_bags(tab)) == ("Undid: +1 sling on P2", "P2", "23 8 30")
  tap(tab, "Undo")
  expect news(tab) == "Undid: P2 begun"
  tap(tab, "Redo", times: 2)
  expect (news(tab), in_bags(tab)) == ("+1 sling on P2", "23 7 30")
}

test "Undo goes back 300 changes" {
  set_time_limit(5m)
  tab = open_underground()
  for _ in 0..150 {
    for button in ["Rig one anchor", "Take back one anchor"] { tab.press_in(button, "enter") }
  }

  for _ in 0..299 { tab.press_in("Undo", "enter") }
  expect numerals(tab) == "1 0 0"
  tap(tab, "Undo")
  expect numerals(tab) == "0 0 0" and tab.is_disabled("Undo")
}

test "two tabs share one tally, and neither can undo the other's work" {
  first = open_underground()
  second = open_tab("/")
  for _ in 0..3 {
    tap(first, "Rig one anchor")
    second.click("Rig one sling")
  }

  wait(1s)
  expect numerals(first) == "3 3 0" and numerals(second) == "3 3 0"
  expect first.is_disabled("Undo") and news(first) == ""
  tap(second, "Undo")
  expect numerals(first) == "3 2 0" and second.is_disabled("Undo")
}
