import test_tabs { css, open_tab }
import ../thumbs { drop, key_in, tap }

with test_tabs

test "the figure follows the ropes and the allowance, and outlasts a reload" {
  tab = open_tab("/")
  tap(tab, "Unpack Red 80 m")
  expect drop(tab) == "52 m"
  tap(tab, "Pack a rope")
  key_in(tab, "120.5")
  tap(tab, "Purple")
  tap(tab, "Pack purple")
  tap(tab, "Allowance for knots 3 m")
  key_in(tab, "4.2")
  tap(tab, "Set")
  tab.reload()
  expect drop(tab) == "116.3 m"
  expect tab.texts(css(".packed li"))
    == ["Purple 120.5 m", "Blue 55 m", "Yellow 40 m", "Green 22 m"]
}

test "a rope of no length can't be packed, and a cancelled one is forgotten" {
  tab = open_tab("/")
  tap(tab, "Pack a rope")
  key_in(tab, "0.")
  expect tab.is_disabled("Pack orange")
  key_in(tab, "5")
  expect tab.is_enabled("Pack orange")
  tap(tab, "Cancel")
  tap(tab, "Pack a rope")
  expect tab.texts(css(".typed")) == ["– m"] and tab.count(css(".packed li")) == 4
}

test "hardware is counted in whole numbers" {
  tab = open_tab("/")
  tap(tab, "8 Slings")
  expect tab.is_disabled("Point") and tab.is_disabled("Set")
  key_in(tab, "19")
  tap(tab, "Erase")
  key_in(tab, "2")
  tap(tab, "Set")
  expect tab.texts(css(".numeral b")) == ["24", "12", "30"]
}

test "empty bags reach nowhere" {
  tab = open_tab("/")
  for name in ["Blue 55 m", "Green 22 m", "Red 80 m", "Yellow 40 m"] { tap(tab, "Unpack {name}") }
  expect tab.texts(css(".deepest p")) == ["0 m", "No rope in the bags"]
}

test "the cave's name is kept however its sheet is closed, unless it's blank" {
  tab = open_tab("/")
  tap(tab, "Rename the cave")
  tab.type("Cave", " Sima Honda ")
  tab.press("escape")
  tap(tab, "Rename the cave")
  tab.type("Cave", " ")
  tab.press("enter")
  expect tab.is_visible("Sima Honda, day 1")
}
