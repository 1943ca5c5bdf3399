import test_tabs { css, open_tab }
import ../testing/drawn { Rigged }
import ../testing/phones { open_without_logbook, save_without_logbook }
import ../testing/thumbs {
  cut, drop, hold, in_bags, key_in, numerals, open_underground, open_with_offcuts, rig_rope,
  ropes_here, set_depth, tap,
}

with test_tabs

test "rigging a rope lowers the figure, and a long offcut raises it again" {
  tab = open_underground()
  rig_rope(tab, "Red 80 m")
  expect drop(tab) == "52 m"
  tap(tab, "Cut Red 80 m")
  key_in(tab, "61.5")
  expect tab.texts(css(".outcome")) == ["18.5 m on P1, and 61.5 m in the bags."]
  tap(tab, "Note the cut")
  expect drop(tab) == "58.5 m" and ropes_here(tab) == ["Red 18.5 m"]
  tap(tab, "Pick another rope")
  expect tab.texts(css("dialog .rope")) == [
    "Red 61.5 m reaches 74 m in all",
    "Blue 55 m reaches 67.5 m in all",
    "Yellow 40 m reaches 52.5 m in all",
    "Green 22 m reaches 34.5 m in all",
  ]
}

test "the whole rope can't be cut off" {
  tab = open_underground()
  rig_rope(tab, "Green 22 m")
  tap(tab, "Cut Green 22 m")
  key_in(tab, "22")
  expect tab.is_disabled("Note the cut") and tab.is_visible("It has to be less than 22 m.")
  tab.press("escape")
  expect ropes_here(tab) == ["Green 22 m"]
}

test "a cut can be undone long afterwards, and the other counts stay" {
  tab = open_underground()
  rig_rope(tab, "Red 80 m")
  cut(tab, "Red 80 m", "60")
  tap(tab, "Rig one anchor", times: 2)
  tab.reload()
  hold(tab, "Unlock")
  tap(tab, "Red 20 m")
  expect tab.is_visible("20 m and 60 m become one 80 m rope, on P1.")
  tap(tab, "Undo the last cut")
  expect ropes_here(tab) == ["Red 80 m"] and tab.count(css("dialog")) == 0
  expect (drop(tab), numerals(tab), in_bags(tab)) == ("52 m", "2 0 0", "22 8 30")
}

test "it's the tapped rope's cut that's undone, on to the piece that it came from" {
  tab = open_with_offcuts()
  for button in ["Pick another rope", "Rig Red 80 m"] { tap(tab, button) }
  cut(tab, "Red 80 m", "5")
  tap(tab, "Blue 18 m")
  expect tab.is_visible("18 m and 12 m become one 30 m rope, on P2.")
  tap(tab, "Undo the last cut")
  expect ropes_here(tab) == ["Red 75 m", "Blue 30 m"]
  tap(tab, "Pitch above")
  expect ropes_here(tab) == ["Blue 25 m", "Green 22 m"]
}

test "a cut can't be undone while its offcut is rigged" {
  tab = open_underground()
  rig_rope(tab, "Red 80 m")
  cut(tab, "Red 80 m", "60")
  hold(tab, "Next pitch")
  rig_rope(tab, "Red 60 m")
  tap(tab, "Red 60 m")
  expect tab.is_disabled("Undo the last cut")
  expect tab.is_visible("The 60 m offcut is on P2. Bag it first.")
  tap(tab, "Put it back in the bags")
  expect ropes_here(tab) == [] and drop(tab) == "57 m"
}

test "undoing a cut can't hang an offcut that was written off" {
  tab = open_underground()
  rig_rope(tab, "Red 80 m")
  cut(tab, "Red 80 m", "60")
  for button in ["Bags", "Red 60 m", "Write it off", "Pitch", "Red 20 m"] { tap(tab, button) }
  expect tab.is_disabled("Undo the last cut")
  expect tab.is_visible("The 60 m offcut is written off. Bag it first.")
}

test "if both pieces are in the way of undoing a cut, the sheet names both" {
  tab = open_underground()
  rig_rope(tab, "Red 80 m")
  cut(tab, "Red 80 m", "60")
  for button in ["Red 20 m", "Write it off"] { tap(tab, button) }
  rig_rope(tab, "Red 60 m")
  tap(tab, "Red 60 m")
  expect tab.is_disabled("Undo the last cut")
  expect tab.texts(css(".outcome"))
    == ["The 20 m piece is written off, and the 60 m offcut is on P1. Bag both first."]
}

test "a sheet closes when another tab moves on, so that it can't rig the wrong pitch" {
  first = open_underground()
  tap(first, "Rig one anchor")
  tap(first, "Pick a rope")
  second = open_tab("/")
  expect first.count(css("dialog")) == 1
  hold(second, "Next pitch")
  expect first.count(css("dialog")) == 0
}

test "the list judges a second rope together with the first" {
  tab = open_underground()
  set_depth(tab, "60")
  tap(tab, "Pick a rope")
  expect tab.texts(css("dialog small")) == ["reaches 77 m", "8 m short", "23 m short", "41 m short"]
  for button in ["Rig Yellow 40 m", "Pick another rope"] { tap(tab, button) }
  expect tab.texts(css("dialog .rope"))
    == ["Red 80 m reaches 114 m in all", "Blue 55 m reaches 89 m in all", "Green 22 m 4 m short"]
  tap(tab, "Rig Green 22 m")
  expect tab.texts(css(".alarm")) == ["The rope may be 4 m short."]
}

test "two ropes that just reach aren't short, and nor are any on a pitch with no depth" {
  tab = open_underground()
  rig_rope(tab, "Yellow 40 m")
  for (depth, verdict) in [
    ("", "reaches 56 m in all"),
    ("56", "reaches 56 m in all"),
    ("56.1", "0.1 m short"),
  ] {
    if not depth.is_empty() { set_depth(tab, depth) }
    tap(tab, "Pick another rope")
    expect tab.texts(css("dialog .rope", showing: "Green")) == ["Green 22 m {verdict}"]
    tap(tab, "Cancel")
  }
}

test "whatever hangs there, the list gives just the warning that rigging a rope leaves" (
  rigged: Rigged,
) {
  set_time_limit(5m)
  trip = rigged.trip()
  tab = open_without_logbook(trip)
  tab.press_in(if rigged.ropes.is_empty() { "Pick a rope" } else { "Pick another rope" }, "enter")
  foretold = tab.texts(css("dialog small", showing: "short"))

  // A tap would need Chromium, which is ten times as slow.
  spare = trip.gear.lines_at(:bags)[0]
  save_without_logbook(tab, trip.after(:move_line(spare.id, :rigged(0))))
  expect tab.texts(css(".alarm")) == foretold.map(short => "The rope may be {short}.")
}
