import test_tabs { BoundingBox, BrowserTab, css, wait }
import ../rules/sample
import ../rules/step { Step }
import ../rules/trip { Trip }
import ../testing/days { day_one }
import ../testing/drawn { HungRope, Rigged }
import ../testing/phones { open_without_logbook }
import ../testing/playing { played }
import ../testing/thumbs { describe, hold, open_coming_out, tap }

with test_tabs

fn is_within(inner: BoundingBox, outer: BoundingBox) -> Bool {
  outer.x <= inner.x
    and inner.x + inner.width <= outer.x + outer.width
    and outer.y <= inner.y
    and inner.y + inner.height <= outer.y + outer.height
}

fn shows_whole(tab: BrowserTab, inner: Str, outer: Str) -> Bool {
  tab.bounding_boxes(css(inner)).all(box => is_within(box, tab.bounding_box(css(outer))))
}

fn expect_counts_in_sight(tab: BrowserTab, height: F64) {
  tabs = tab.bounding_box(css(".panes"))
  expect tab.bounding_box(css("#top-bar")).y >= 0.0 and tabs.y + tabs.height <= height
  expect shows_whole(tab, ".tally button, .actions button", ".pane")
  expect not tab.bounding_box(css(".actions")).overlaps(tabs)
}

fn thirty_pitches() -> Trip {
  var trip = sample.trip().after(:pack_hardware(:anchor, 30)).after(:go_down)
  for pitch in 0..30 {
    if pitch > 0 { expect trip.apply(:add_pitch) }
    expect trip.apply(:move_item(:anchor, :bags, :rigged(pitch)))
  }

  trip
}

test "coming out of 30 pitches, the counts are in sight, and the strip follows her" {
  set_time_limit(2m)
  tab = open_without_logbook(thirty_pitches())
  tab.resize(360, 700)
  describe(tab, "", note: "Loose flake on the left of the second rebelay, so keep well right")
  hold(tab, "Head out")
  expect_counts_in_sight(tab, 700.0)
  expect shows_whole(tab, ".note, .no-rope", ".details")
  expect shows_whole(tab, ".way-out [aria-current]", ".pane")
  for pitch in ["P15", "P1", "P29"] {
    for button in ["Cave", "Go to {pitch}"] { tap(tab, button) }
    expect shows_whole(tab, ".way-out [aria-current]", ".pane")
  }

  tap(tab, "Pitch above", times: 10)
  expect shows_whole(tab, ".way-out [aria-current]", ".pane")
  expect not tab.overflows_horizontally(css("html, .pane"))
}

test "the smallest phone shows a note, a rope and the counts at once" {
  set_time_limit(2m)
  tab = open_coming_out()
  tab.resize(320, 568)
  describe(tab, "The Spout", note: "Rub point at the lip")
  expect_counts_in_sight(tab, 568.0)
  expect shows_whole(tab, ".note, .rope-row", ".details")
}

test "it shows a reminder, both ways to rig a rope and the counts at once, even if rope is lacking" {
  set_time_limit(2m)
  packing: List<Step> = each([], [:unpack_rope(2), :pack_hardware(:anchor, 2)])
  tab = open_without_logbook(played(day_one(), [:next_day] + packing + [:go_down, :visit(1)]))
  tab.resize(320, 568)
  expect_counts_in_sight(tab, 568.0)
  expect tab.count(css(".reminder, .ways-to-rig button")) == 3
  expect shows_whole(tab, ".reminder, .ways-to-rig button", ".details")
  expect tab.bounding_boxes(css(".ways-to-rig button")).all(box => box.height >= 48.0)
  expect not tab.overflows_horizontally(css("html, .details, .ways-to-rig button"))
}

test "going down or coming out, a long note and many ropes scroll, and the counts stay put" {
  set_time_limit(2m)
  ropes = List.filled(5, HungRope { colour: :yellow, length: 20.5 })
  tab = open_without_logbook(Rigged { ropes, depth: 200.0 }.trip())
  (width, height) = each((320, 568), (360, 700))
  tab.resize(width, height)
  describe(tab, "", note: "Loose flake. ".repeat(20))
  if each(false, true) { hold(tab, "Head out") }
  expect_counts_in_sight(tab, F64(height))
  tab.scroll_by(css(".details"), 0.0, 1000.0)
  wait(1s)
  expect shows_whole(tab, ".rope-row:last-child", ".details")
  expect_counts_in_sight(tab, F64(height))
}
