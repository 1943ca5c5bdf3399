import test_tabs { css, wait }
import ../thumbs { numerals, open_underground, ropes_here, tap }

with test_tabs

test "a bounce doesn't reach what the first tap has covered or uncovered" {
  tab = open_underground()
  tab.double_click("Pick a rope")
  wait(1s)
  expect tab.count(css("dialog")) == 1 and ropes_here(tab) == []
  tab.double_click("Cancel")
  wait(1s)
  tap(tab, "Pick a rope")
  tab.double_click("Rig Blue 55 m")
  expect ropes_here(tab) == ["Blue 55 m"] and numerals(tab) == "0 0 0"
}

test "quick taps on two numerals both count, and so do quick key presses" {
  tab = open_underground()
  tab.click("Rig one anchor")
  tab.click("Rig one carabiner")
  for _ in 0..2 { tab.press_in("Rig one sling", "enter") }
  expect numerals(tab) == "1 2 1"
}
