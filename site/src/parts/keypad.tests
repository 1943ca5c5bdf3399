import random
import test_tabs { BrowserTab, css, open_tab, wait }
import ../rules/entry
import ../testing/thumbs { drop, key_in, open_underground, rig_rope, ropes_here, tap, touch }

with test_tabs

const warning = "A quick second tap was ignored"

fn key(label: Str) -> Text { css(".keys button", text: label) }

fn typed(tab: BrowserTab) -> Text { tab.texts(css(".typed")).join(" ") }

fn tap_twice(tab: BrowserTab, label: Str, apart: Duration) {
  tab.tap(key(label))
  wait(apart)
  tab.tap(key(label))
}

test "a cut of 22 m that's typed too quickly says so, and can be finished" {
  tab = open_underground()
  rig_rope(tab, "Red 80 m")
  tap(tab, "Cut Red 80 m")
  wait(1s)
  keys = tab.bounding_boxes(css(".keys button"))
  tap_twice(tab, "2", 170ms)
  expect typed(tab) == "2 m" and tab.texts(css("dialog .alarm")) == [warning]
  expect tab.bounding_boxes(css(".keys button")) == keys
  wait(1s)
  expect tab.is_visible(warning)
  key_in(tab, "2")
  expect typed(tab) == "22 m" and not tab.is_visible(warning)
  expect tab.bounding_boxes(css(".keys button")) == keys
  tap(tab, "Note the cut")
  expect ropes_here(tab) == ["Red 58 m"] and drop(tab) == "52 m"
  tap(tab, "Bags")
  expect tab.is_visible("Red 22 m")
}

test "the warning fits the smallest phone, and is forgotten with its keypad" {
  tab = open_underground()
  tab.resize(320, 568)
  tap(tab, "Depth?")
  wait(1s)
  tap_twice(tab, "5", 170ms)
  expect typed(tab) == "5 m" and tab.is_visible(warning)
  expect tab.bounding_boxes(css("dialog :is(button, .alarm)"))
    .all(box => box.y >= 0.0 and box.y + box.height <= 568.0)
  tap(tab, "Cancel")
  tap(tab, "Depth?")
  expect not tab.is_visible(warning)
  tap_twice(tab, "5", 300ms)
  expect typed(tab) == "55 m" and not tab.is_visible(warning)
}

fn open_keypad(opener: Str) -> BrowserTab {
  is_underground = opener == "Depth?" or opener == "Cut Red 80 m"
  tab = if is_underground { open_underground() } else { open_tab("/") }
  if is_underground { rig_rope(tab, "Red 80 m") }
  tab.resize(320, 568)
  tap(tab, opener)
  wait(1s)
  tab
}

fn number(tab: BrowserTab) -> Text { typed(tab).replace(" m", "").replace("–", "") }

test "on every keypad, each tap on a key is either typed or warned of, and no key moves" {
  set_time_limit(5m)
  opener = each("Pack a rope", "Allowance for knots 3 m", "8 Slings", "Depth?", "Cut Red 80 m")
  tab = open_keypad(opener)
  buttons = tab.bounding_boxes(css(".keys button, .across:last-child > button:is(dialog *)"))
  expect buttons.size == 14 and buttons.all(box => box.y >= 0.0 and box.y + box.height <= 568.0)
  names = ["1", "2", "3", "4", "5", "6", "7", "8", "9", ".", "0", "Backspace"]
  var dice = random.new(u64(opener.size)), at = 0, ignored = 0
  for _ in 0..24 {
    // It's the same key, or any, and by an edge that's within a thumb of the next key.
    if dice.below(2) == 0 { at = dice.below(names.size) }
    if names[at] == "." and tab.is_disabled("Point") { continue }
    before = number(tab)
    wait([0ms, 100ms, 250ms][dice.below(3)])
    touch(tab, buttons[at].x + 20.0, buttons[at].y + [8.0, 48.0][dice.below(2)])
    is_warned = tab.is_visible(warning)
    expect number(tab) == if is_warned { before } else { entry.with_key(before, names[at]) }
    expect tab.bounding_boxes(css(".keys button")) == buttons[..12]
    if is_warned { ignored += 1 }
  }

  expect 0 < ignored < 16
}

// Within half a second, Stet drops this tap by itself, before the key hears of it.
test "a second tap on what opened a keypad is warned of, if a key has come under it" {
  tab = open_tab("/")
  tab.resize(390, 780)
  tab.set_reduced_motion(true)
  opener = tab.bounding_box("Allowance for knots 3 m")
  (x, y) = (opener.x + 120.0, opener.y + 15.0)
  touch(tab, x, y)
  wait(each(90ms, 300ms))
  touch(tab, x, y)
  expect number(tab) == "" and tab.is_visible(warning)
  tab.press("4")
  expect number(tab) == "4" and not tab.is_visible(warning)
}

test "a bounce on a key after Unlock is warned of, and the lift isn't" {
  tab = open_keypad("Depth?")
  zero = tab.bounding_box(key("0"))
  tab.hide()
  tab.show()
  (x, y) = (zero.x + 40.0, zero.y + 48.0)
  touch(tab, x, y, time: 900ms)
  expect number(tab) == "" and not tab.is_visible(warning)
  wait(90ms)
  touch(tab, x, y)
  expect number(tab) == "" and tab.is_visible(warning)
}

test "a tap between the keys, or on one that's disabled, isn't warned of" {
  tab = open_keypad("8 Slings")
  point = tab.bounding_box("Point")
  for x in [point.x + 20.0, point.x + point.width + 4.0] {
    tab.point_at(css(".keys"), x - point.x, 220.0)
    tab.pointer_down()
    tab.pointer_up()
    expect number(tab) == "" and not tab.is_visible(warning)
  }
}
