import test_tabs { css, open_tab, wait }
import ../testing/thumbs { hold, key_in, numerals, open_underground, rig_rope, ropes_here, tap }

with test_tabs

test "the lock covers the page and shows the bags, and only a hold opens it" {
  tab = open_underground()
  rig_rope(tab, "Red 80 m")
  tap(tab, "Rig one sling")
  tap(tab, "Lock")
  expect tab.texts(css(".locked :is(.drop, li)"))
    == ["52 m", "24 Anchors", "7 Slings", "30 Carabiners"]
  tap(tab, "Unlock", times: 2)
  for _ in 0..3 { tab.press("escape") }
  expect tab.count(css(".locked:modal")) == 1
  tab.reload()
  hold(tab, "Unlock")
  tap(tab, "Rig one sling")
  expect numerals(tab) == "0 2 0"
}

test "putting the phone away locks it, and keeps a half-typed cut" {
  tab = open_underground()
  rig_rope(tab, "Red 80 m")
  tap(tab, "Cut Red 80 m")
  key_in(tab, "3")
  tab.hide()
  tab.show()
  hold(tab, "Unlock")
  key_in(tab, "5")
  tap(tab, "Note the cut")
  expect ropes_here(tab) == ["Red 45 m"]
}

test "Escape or Back on the lock doesn't throw away the half-typed cut beneath it" {
  tab = open_underground()
  rig_rope(tab, "Red 80 m")
  tap(tab, "Cut Red 80 m")
  key_in(tab, "3")
  tab.hide()
  tab.show()
  for _ in 0..4 { tab.press("escape") }
  hold(tab, "Unlock")
  expect tab.texts(css(".typed")) == ["3 m"]
}

test "putting the phone away locks it all the time that she's underground, and only then" {
  tab = open_tab("/")
  stages = [("Go underground", 1), ("Head out", 1), ("Close the trip", 0), ("Pack for day 2", 0)]
  for (button, locks) in stages {
    hold(tab, button)
    tab.hide()
    tab.show()
    expect tab.count(css(".locked:modal")) == locks
    if locks == 1 { hold(tab, "Unlock") }
  }
}

test "whatever was open, the lock stays on top, and unlocking gives back the same screen" {
  set_time_limit(5m)
  tab = open_underground()
  rig_rope(tab, "Red 80 m")
  tap(tab, each("Red 80 m", "Pick another rope", "Depth?", "P1: name and note", "Lost or wrong?"))
  before = tab.screen()
  tab.hide()
  tab.show()
  for key in ["7", "escape", "escape", "escape", "escape", "7"] { tab.press(key) }
  tab.finger_down("Unlock", 20.0, 20.0)
  wait(750ms)
  tab.finger_up()
  expect tab.screen() == before
}
