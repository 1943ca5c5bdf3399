import test_tabs { BrowserTab, css, open_tab, wait }
import ../thumbs { drop, key_in, open_underground, rig_rope, ropes_here, tap }

with test_tabs

const warning = "A quick second tap was ignored"

fn key(label: Str) -> Text { css(".keys button", text: label) }

fn typed(tab: BrowserTab) -> Text { tab.texts(css(".typed")).join(" ") }

fn tap_twice(tab: BrowserTab, label: Str, apart: Duration) {
  tab.tap(key(label))
  wait(apart)
  tab.tap(key(label))
}

test "a cut of 22 m that's typed too quickly says so, and can be finished" {
  tab = open_underground()
  rig_rope(tab, "Red 80 m")
  tap(tab, "Cut Red 80 m")
  wait(1s)
  keys = tab.bounding_boxes(css(".keys button"))
  tap_twice(tab, "2", 170ms)
  expect typed(tab) == "2 m" and tab.texts(css("dialog .alarm")) == [warning]
  expect tab.bounding_boxes(css(".keys button")) == keys
  wait(1s)
  expect tab.is_visible(warning)
  key_in(tab, "2")
  expect typed(tab) == "22 m" and not tab.is_visible(warning)
  expect tab.bounding_boxes(css(".keys button")) == keys
  tap(tab, "Note the cut")
  expect ropes_here(tab) == ["Red 58 m"] and drop(tab) == "52 m"
  tap(tab, "Bags")
  expect tab.is_visible("Red 22 m")
}

test "the warning fits the smallest phone, and is forgotten with its keypad" {
  tab = open_underground()
  tab.resize(320, 568)
  tap(tab, "Depth?")
  wait(1s)
  tap_twice(tab, "5", 170ms)
  expect typed(tab) == "5 m" and tab.is_visible(warning)
  expect tab.bounding_boxes(css("dialog :is(button, .alarm)"))
    .all(box => box.y >= 0.0 and box.y + box.height <= 568.0)
  tap(tab, "Cancel")
  tap(tab, "Depth?")
  expect not tab.is_visible(warning)
  tap_twice(tab, "5", 300ms)
  expect typed(tab) == "55 m" and not tab.is_visible(warning)
}
