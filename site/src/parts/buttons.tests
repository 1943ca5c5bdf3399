import test_tabs { css, wait }
import ../thumbs { hold, numerals, open_underground, ropes_here, tap }

with test_tabs

test "a bounce doesn't reach what the first tap has covered or uncovered" {
  tab = open_underground()
  tab.double_click("Pick a rope")
  wait(1s)
  expect tab.count(css("dialog")) == 1 and ropes_here(tab) == []
  tab.double_click("Cancel")
  wait(1s)
  tap(tab, "Pick a rope")
  tab.double_click("Rig Blue 55 m")
  expect ropes_here(tab) == ["Blue 55 m"] and numerals(tab) == "0 0 0"
}

test "quick taps on two numerals both count, and so do quick key presses" {
  tab = open_underground()
  tab.click("Rig one anchor")
  tab.click("Rig one carabiner")
  for _ in 0..2 { tab.press_in("Rig one sling", "enter") }
  expect numerals(tab) == "1 2 1"
}

test "whatever a hold uncovers, and however late the thumb lifts, a bounce there does nothing" {
  set_time_limit(5m)
  tab = open_underground()
  tab.resize(360, 640)
  tap(tab, "Rig one anchor")
  hold(tab, "Next pitch")
  tap(tab, "Pitch above")
  before = tab.screen()
  for button in ["Lost or wrong?", "Down to P2"] {
    for time in [750ms, 3s] {
      beneath = tab.bounding_box(button)
      tap(tab, "Lock")
      unlock = tab.bounding_box("Unlock")
      (x, y) = (beneath.x + 20.0, max(beneath.y, unlock.y) + 20.0)
      tab.finger_down("Unlock", x - unlock.x, y - unlock.y)
      wait(time)
      tab.finger_up()
      wait(50ms)
      tab.finger_down(button, x - beneath.x, y - beneath.y)
      tab.finger_up()
      wait(1s)
      expect tab.screen() == before
    }
  }
}
