// Taps, bounces, and the lift after a hold. hold.tests has holds that are let go or interrupted,
// and keypad.tests has the warning of a tap that was ignored. site/test/mouse.mjs and reader.mjs
// press as a mouse's other buttons and a screen reader do.
import random
import test_tabs { BrowserTab, css, open_tab, wait }
import ../rules/tally { Tally }
import ../testing/days { plain_day_one }
import ../testing/held { Held, open_at }
import ../testing/phones { open_tally, saved }
import ../testing/playing { continued }
import ../testing/thumbs {
  hold, in_bags, news, numerals, open_coming_out, open_underground, pitch_shown, ropes_here, tap,
  touch,
}

with test_tabs

test "only a touch that's both soon and near is a bounce" {
  first = Touch { x: 100.0, y: 100.0, ms: 1000.0 }
  expect Touch { x: 90.0, y: 120.0, ms: 1199.0 }.is_soon_and_near(first)
  expect not Touch { x: 100.0, y: 100.0, ms: 1200.0 }.is_soon_and_near(first)
  expect not Touch { x: 40.0, y: 100.0, ms: 1050.0 }.is_soon_and_near(first)
  expect not Touch { x: 100.0, y: 160.0, ms: 1050.0 }.is_soon_and_near(first)
}

test "a thumb that bounces counts once" {
  tab = open_underground()
  tab.double_click("Rig one anchor")
  expect numerals(tab) == "1 0 0"
}

test "a tap that's ignored doesn't make the next one a bounce" {
  tab = open_underground()
  for _ in 0..3 {
    tab.tap("Rig one anchor")
    wait(130ms)
  }

  expect numerals(tab) == "2 0 0"
}

test "a bounce doesn't reach what the first tap has covered or uncovered" {
  tab = open_underground()
  tab.double_click("Pick a rope")
  wait(1s)
  expect tab.count(css("dialog")) == 1 and ropes_here(tab) == []
  tab.double_click("Cancel")
  wait(1s)
  tap(tab, "Pick a rope")
  tab.double_click("Rig Blue 55 m")
  expect ropes_here(tab) == ["Blue 55 m"] and numerals(tab) == "0 0 0"
}

test "quick taps on two numerals both count, and so do quick key presses" {
  tab = open_underground()
  tab.click("Rig one anchor")
  tab.click("Rig one carabiner")
  for _ in 0..2 { tab.press_in("Rig one sling", "enter") }
  expect numerals(tab) == "1 2 1"
}

test "a tap's bounce doesn't begin a hold on what the tap has uncovered" {
  tab = open_tally(continued(Tally(plain_day_one()), [
    :next_day, :go_down, :visit(1), :rig_as_before(1), :visit(0),
  ]))
  box = tab.bounding_box("Down to P2")
  (x, y) = (box.x + 20.0, box.y + 20.0)
  touch(tab, x, y)
  wait(90ms)
  touch(tab, x, y, time: 900ms)
  expect pitch_shown(tab) == "P2"
  wait(250ms)
  touch(tab, x, y, time: 900ms)
  expect pitch_shown(tab) == "P3"
}

test "lifting the thumb from a hold doesn't tap the button that has taken its place" {
  tab = open_coming_out()
  tab.finger_down("Bag the rest", 20.0, 20.0)
  wait(750ms)
  tab.finger_up()
  wait(1s)
  expect (pitch_shown(tab), numerals(tab)) == ("P3", "0 0 0")
  tab.tap("Up to P2")
  expect pitch_shown(tab) == "P2"
}

test "a long hold on Undo takes back one step, and its lift doesn't tap the padlock" {
  tab = open_underground()
  for button in ["Head out", "Close the trip"] { hold(tab, button) }
  tab.finger_down("Undo", each(10.0, 80.0), 20.0)
  wait(each(750ms, 3s))
  tab.finger_up()
  wait(1s)
  expect news(tab) == "Undid: Trip closed" and not tab.is_visible("Unlock")
}

test "a thumb that bounces as it lifts from a hold doesn't tap the next button either" {
  tab = open_coming_out()
  tab.finger_down("Bag the rest", 20.0, 20.0)
  wait(750ms)
  tab.finger_up()
  wait(50ms)
  tab.tap("Up to P2")
  expect pitch_shown(tab) == "P3"
}

test "whatever a hold uncovers, and however late the thumb lifts, a bounce there does nothing" {
  set_time_limit(5m)
  tab = open_underground()
  tab.resize(360, 640)
  tap(tab, "Rig one anchor")
  hold(tab, "Next pitch")
  tap(tab, "Pitch above")
  before = tab.screen()
  for button in ["Lost or wrong?", "Down to P2"] {
    for time in [750ms, 3s] {
      beneath = tab.bounding_box(button)
      tap(tab, "Lock")
      unlock = tab.bounding_box("Unlock")
      (x, y) = (beneath.x + 20.0, max(beneath.y, unlock.y) + 20.0)
      tab.finger_down("Unlock", x - unlock.x, y - unlock.y)
      wait(time)
      tab.finger_up()
      wait(50ms)
      tab.finger_down(button, x - beneath.x, y - beneath.y)
      tab.finger_up()
      wait(1s)
      expect tab.screen() == before
    }
  }
}

fn hold_and_bounce(tab: BrowserTab, x: F64, y: F64) {
  touch(tab, x, y, time: 900ms)
  wait(90ms)
  touch(tab, x, y)
}

fn at_bare_p2() -> Tally {
  continued(Tally(plain_day_one()), [:next_day, :go_down, :visit(1)])
}

test "a bounce after Rig as before rigs nothing more, and a tap half a second later does" {
  (width, height, x, y) = each((320, 568, 211.0, 280.0), (390, 780, 257.0, 370.0))
  tab = open_tally(at_bare_p2())
  tab.resize(width, height)
  hold_and_bounce(tab, x, y)
  wait(1s)
  expect (ropes_here(tab), numerals(tab), in_bags(tab)) == (["Blue 55 m"], "3 2 0", "20 6 30")
  expect news(tab) == "P2 rigged as before" and tab.count(css("dialog")) == 0
  tap(tab, "Undo")
  expect ropes_here(tab) == [] and numerals(tab) == "0 0 0"

  hold_and_bounce(tab, x, y)
  wait(370ms)
  tab.tap("Rig one carabiner")
  expect numerals(tab) == "3 2 1"
}

test "a bounce after Go underground leaves her at the pitch" {
  tab = open_tab("/")
  tab.resize(390, 780)
  hold_and_bounce(tab, 301.0, 744.0)
  wait(1s)
  expect tab.texts(css("[aria-selected=true]")) == ["Pitch"]
  expect (pitch_shown(tab), numerals(tab), ropes_here(tab)) == ("P1", "0 0 0", [])
}

type Percent = Int where 0 <= it <= 100
type Gap = Int where 0 <= it < 200

data SecondTouch {
  across: Percent,
  down: Percent,
  is_lift_late: Bool,
  gap_ms: Gap,
  does_rest: Bool,
}

// A button's corners are rounded, so the very corner of its box isn't on it.
fn along(size: F64, part: Percent) -> F64 { 5.0 + (size - 10.0) * F64(part) / 100.0 }

fn expect_only_the_hold_counts(held: Held, is_small: Bool, second: SecondTouch) {
  tab = open_at(held, is_small: is_small)
  box = tab.bounding_box(held.label)
  (x, y) = (along(box.width, second.across), along(box.height, second.down))
  before = tab.screen()
  tab.finger_down(held.label, x, y)
  wait(750ms)
  after = (tab.screen(), saved(tab))
  expect after.0 != before

  if second.is_lift_late { wait(1s) }
  tab.finger_up()
  wait(Duration.from_ms(second.gap_ms))
  touch(tab, box.x + x, box.y + y, time: if second.does_rest { 900ms } else { 40ms })
  wait(250ms)
  expect (tab.screen(), saved(tab)) == after
}

test "after any held button, neither the lift nor a bounce changes anything" {
  set_time_limit(10m)
  (held, is_small) = (each(Held.all), each(true, false))

  // The first lands within the fifth of a second but lifts after it. The second lasts for a hold.
  second = each(
    SecondTouch { across: 30, down: 100, is_lift_late: false, gap_ms: 190, does_rest: false },
    SecondTouch { across: 70, down: 50, is_lift_late: true, gap_ms: 90, does_rest: true },
  )
  expect_only_the_hold_counts(held, is_small, second)
}

// A run takes over two seconds in Chromium, so this draws its own few cases.
test "nor does a bounce at any point or time" {
  set_time_limit(10m)
  (held, is_small) = (each(Held.all), each(true, false))
  var dice = random.new(u64(Int(held) * 2 + if is_small { 1 } else { 0 }))
  second = SecondTouch {
    across: dice.below(101),
    down: dice.below(101),
    is_lift_late: dice.below(2) == 0,
    gap_ms: dice.below(200),
    does_rest: dice.below(2) == 0,
  }

  expect_only_the_hold_counts(held, is_small, second)
}

test "a second finger on the glass doesn't hide the thumb's lift" {
  tab = open_at(:go_down)
  tab.finger_down("Go underground", 70.0, 28.0)
  wait(900ms)
  tab.finger_down(css(".deepest"), 20.0, 20.0, finger: 2)
  tab.finger_up(finger: 2)
  tab.finger_up()
  wait(90ms)
  touch(tab, 301.0, 744.0)
  expect tab.texts(css("[aria-selected=true]")) == ["Pitch"]
}
