import test_tabs { css, open_tab, wait }
import ../testing/days { day_one }
import ../testing/phones { open_without_logbook }
import ../testing/thumbs { drop, hold, key_in, ledger_rows, numerals, open_closed, ropes_here, tap }

with test_tabs

test "the figure follows the ropes and the allowance, and outlasts a reload" {
  tab = open_tab("/")
  tap(tab, "Unpack Red 80 m")
  expect drop(tab) == "52 m"
  tap(tab, "Pack a rope")
  key_in(tab, "120.5")
  tap(tab, "Purple")
  tap(tab, "Pack purple")
  tap(tab, "Allowance for knots 3 m")
  key_in(tab, "4.2")
  tap(tab, "Set")
  tab.reload()
  expect drop(tab) == "116.3 m"
  expect tab.texts(css(".packed li"))
    == ["Purple 120.5 m", "Blue 55 m", "Yellow 40 m", "Green 22 m"]
}

test "a rope of no length can't be packed, and a cancelled one is forgotten" {
  tab = open_tab("/")
  tap(tab, "Pack a rope")
  key_in(tab, "0.")
  expect tab.is_disabled("Pack orange")
  key_in(tab, "5")
  expect tab.is_enabled("Pack orange")
  tap(tab, "Cancel")
  tap(tab, "Pack a rope")
  expect tab.texts(css(".typed")) == ["– m"] and tab.count(css(".packed li")) == 4
}

test "hardware is counted in whole numbers" {
  tab = open_tab("/")
  tap(tab, "8 Slings")
  expect tab.is_disabled("Point") and tab.is_disabled("Set")
  key_in(tab, "19")
  tap(tab, "Erase")
  tab.press(".")
  key_in(tab, "2")
  tap(tab, "Set")
  expect tab.texts(css(".numeral b")) == ["24", "12", "30"]
}

test "empty bags reach nowhere" {
  tab = open_tab("/")
  for name in ["Blue 55 m", "Green 22 m", "Red 80 m", "Yellow 40 m"] { tap(tab, "Unpack {name}") }
  expect tab.texts(css(".deepest p")) == ["0 m", "No rope in the bags"]
}

test "the cave's name is kept however its sheet is closed, unless it's blank" {
  tab = open_tab("/")
  tap(tab, "Rename the cave")
  tab.type("Cave", " Sima Honda ")
  tab.press("escape")
  tap(tab, "Rename the cave")
  tab.type("Cave", " ")
  tab.press("enter")
  expect tab.is_visible("Sima Honda, day 1")
}

test "the next team starts with the bags that came out, and finds the rest where it was left" {
  tab = open_closed()
  hold(tab, "Pack for day 2")
  expect tab.texts(css(".packed li")) == ["Blue 55 m", "Red 50 m", "Yellow 40 m", "Green 22 m"]
  expect tab.count(css(".hanging")) == 3 and tab.bounding_box(css("#top-bar")).y == 0.0
  tap(tab, "21 Anchors")
  key_in(tab, "30")
  tap(tab, "Set")
  hold(tab, "Go underground")
  expect ropes_here(tab) == ["Red 30 m"] and numerals(tab) == "2 0 2"
  expect tab.is_visible("Rub point at the lip")
  tap(tab, "Bags")
  expect ledger_rows(tab)[..2] == ["Rope, m 167 30 0 197", "Anchors 30 2 0 32"]
}

test "another cave keeps only the bags" {
  tab = open_closed()
  hold(tab, "Pack for day 2")
  hold(tab, "Start another cave")
  expect tab.is_visible("A new cave, day 1")
  hold(tab, "Go underground")
  expect tab.is_disabled("Pitch below")
  tap(tab, "Bags")
  expect ledger_rows(tab)[..2] == ["Rope, m 167 0 0 167", "Anchors 21 0 0 21"]
}

test "a number can be typed on a real keyboard" {
  tab = open_tab("/")
  tap(tab, "Allowance for knots 3 m")
  for key in ["9", "backspace", "4", "x", ".", "5", "enter"] { tab.press(key) }
  expect drop(tab) == "75.5 m"
}

test "a decimal comma is a point, and resetting the zoom isn't a zero" {
  tab = open_tab("/")
  tap(tab, "Pack a rope")
  for key in ["2", "ctrl+0", ",", "5"] { tab.press(key) }
  expect tab.texts(css(".typed")) == ["2.5 m"]
}

test "no shortcut types on a keypad, and no key puts a point in a count" {
  tab = open_tab("/")
  tap(tab, "8 Slings")
  for key in ["4", ".", ","] { tab.press(key) }
  for modifier in ["ctrl", "alt", "meta"] {
    for digit in 0..=9 { tab.press("{modifier}+{digit}") }
  }

  expect tab.texts(css(".typed")) == ["4"]
}

test "on day 2, the list of what's in the cave shows above the button, and says that it goes on" {
  set_time_limit(2m)
  tab = open_closed()
  hold(tab, "Pack for day 2")
  bar = tab.bounding_box(css(".pinned"))
  for target in [css(".topo li:first-child h3"), css(".more-below")] {
    box = tab.bounding_box(target)
    expect box.y + box.height <= bar.y
  }

  expect bar.y + bar.height == 780.0
  tab.scroll_by(css(".deepest"), 0.0, 2000.0)
  wait(1s)
  expect not tab.bounding_box(css(".topo")).overlaps(tab.bounding_box(css(".pinned")))
  expect tab.bounding_box(css(".more-below")).y == tab.bounding_box(css(".last-part")).y
}

test "More below lies over none of the words beside the sketch" {
  tab = open_without_logbook(day_one().after(:next_day))
  for (width, height) in [(390, 780), (320, 568), (360, 700), (600, 900)] {
    tab.resize(width, height)
    sign = tab.bounding_box(css(".more-below"))
    expect tab.bounding_boxes(css(".hanging")).all(words => sign.x + sign.width <= words.x)
  }
}

test "on the narrowest phone, no word of the allowance's label is broken" {
  tab = open_tab("/")
  tap(tab, "Allowance for knots 3 m")
  key_in(tab, each("3", "999.9"))
  tap(tab, "Set")

  // A line is about 20 pixels high, and "Allowance" over "for knots" takes two.
  tab.resize(320, 568)
  expect tab.bounding_box(css(".setting span", text: "Allowance for knots")).height < 45.0
  expect not tab.overflows_horizontally(css("html, .setting"))
}

test "a new rope takes the first colour that's free, or white, and a full keypad takes no more" {
  set_time_limit(2m)
  tab = open_tab("/")
  tap(tab, "Unpack Red 80 m")
  for colour in ["red", "orange", "purple", "white", "black", "white"] {
    tap(tab, "Pack a rope")
    key_in(tab, "10")
    tap(tab, "Pack {colour}")
  }

  tap(tab, "Pack a rope")
  key_in(tab, "1234.56")
  expect tab.texts(css(".typed")) == ["123.5 m"] and tab.count(css(".alarm")) == 0
  tap(tab, "Pack white")
  expect tab.texts(css(".deepest p")) == ["120.5 m", "White 123.5 m, less 3 m for knots"]
}
