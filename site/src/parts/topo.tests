import test_tabs { BrowserTab, css }
import ../rules/length { in_metres }
import ../testing/drawn { Rigged }
import ../testing/phones { open_without_logbook }
import ../testing/thumbs {
  describe, hold, numerals, open_coming_out, open_underground, rig_rope, set_depth, tap,
}

with test_tabs

test "the cave is drawn with each rope on its own pitch" {
  tab = open_coming_out()
  describe(tab, "The Kettle", note: "Wet in rain")
  set_depth(tab, "48")
  tap(tab, "Leave one anchor")
  tap(tab, "Bag one carabiner")
  tap(tab, "Cave")
  expect tab.texts(css(".hanging")) == [
    "P1 Red 30 m 2 anchors, 3 carabiners",
    "P2 No rope 1 sling",
    "P3 The Kettle (48 m) Blue 55 m 4 anchors, 2 slings Wet in rain",
  ]
  expect tab.count(css(".topo .line")) == 2
  expect tab.attribute(css(".topo li:nth-child(1) .line"), "stroke") == "#ff6b5e"
  expect tab.attribute(css(".topo li:nth-child(3) .line"), "stroke") == "#62b0ff"
  tap(tab, "Go to P1")
  expect numerals(tab) == "2 0 3"
}

// These are in hundredths of the height of a pitch's row.
const floor = 93.0
const plainly = 20.0

data Span { top: F64, bottom: F64, paint: Text? }

fn ropes_drawn(tab: BrowserTab, pitch_number: Int) -> List<Span> {
  row = ".topo li:nth-child({pitch_number})"
  walls = tab.count(css("{row} .wall"))
  var spans = List<Span>()
  for number in 1..=tab.count(css("{row} .line")) {
    line = css("{row} .line:nth-of-type({walls + number})")
    points = tab.attribute(line, "points") else panic("it's a polyline")
    ys = points.split(' ').list().filter_map(point => point.cut(',').1?.to_float())
    spans.push(Span { top: ys[0], bottom: ys[ys.size - 1], paint: tab.attribute(line, "stroke") })
  }

  spans
}

test "wherever it's sketched, a second rope hangs below the first, and a short one stops short" {
  set_time_limit(2m)
  tab = open_underground()
  set_depth(tab, "60")
  rig_rope(tab, "Blue 55 m")
  for button in ["Pick another rope", "Rig Yellow 40 m"] { tap(tab, button) }
  hold(tab, "Next pitch")
  set_depth(tab, "19.1")
  rig_rope(tab, "Green 22 m")
  hold(tab, "Next pitch")
  rig_rope(tab, "Red 80 m")
  tap(tab, "Cave")
  expect_three_pitches(tab)

  tap(tab, "Pitch")
  for button in ["Head out", "Leave the rest"] { hold(tab, button) }
  for button in ["Up to P2", "Up to P1"] {
    tap(tab, button)
    hold(tab, "Leave the rest")
  }

  for button in ["Close the trip", "Pack for day 2"] {
    hold(tab, button)
    expect_three_pitches(tab)
  }
}

fn expect_three_pitches(tab: BrowserTab) {
  (first, second, third) = (ropes_drawn(tab, 1), ropes_drawn(tab, 2), ropes_drawn(tab, 3))
  expect first[1].top == first[0].bottom and first[1].bottom == floor
  expect second[0].bottom <= floor - plainly
  expect third[0].bottom == floor
}

test "any ropes are drawn end to end as listed, to the floor unless they're flagged" (
  rigged: Rigged,
) {
  set_time_limit(5m)
  tab = open_without_logbook(rigged.trip())
  tab.press_in("Cave", "enter")
  spans = ropes_drawn(tab, 1)
  expect spans.map(span => span.paint) == rigged.ropes.map(rope => some("{rope.colour.paint}"))
  expect tab.texts(css(".hanging .rope-tag"))
    == rigged.ropes.map(rope => "{rope.colour.label} {in_metres(rope.length)}")
  last = spans.last() else return
  for at in 1..spans.size { expect spans[at].top == spans[at - 1].bottom }
  expect tab.count(css(".topo .knot")) == spans.size - 1

  // A row is over 25 pixels taller for each rope that it lists, so this is 5 pixels or more.
  expect spans.all(span => span.bottom - span.top >= 20.0 / F64(spans.size))
  if tab.count(css(".hanging .alarm")) == 0 {
    expect last.bottom == floor
  } else {
    expect last.bottom <= floor - plainly
  }
}
