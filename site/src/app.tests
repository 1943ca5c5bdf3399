import test_tabs { css, open_tab }
import ./testing/phones { saved, set_saved }
import ./testing/thumbs {
  cut, drop, hold, numerals, open_coming_out, open_underground, rig_rope, ropes_here, tap,
}

with test_tabs

test "README.md's example trip gives just the figures and the summary that it shows" {
  set_time_limit(2m)
  tab = open_tab("/")
  expect drop(tab) == "77 m"
  hold(tab, "Go underground")
  rig_rope(tab, "Red 80 m")
  expect drop(tab) == "52 m"
  cut(tab, "Red 80 m", "60")
  expect ropes_here(tab) == ["Red 20 m"] and drop(tab) == "57 m"
  tap(tab, "Rig one anchor", times: 2)
  hold(tab, "Next pitch")
  rig_rope(tab, "Blue 55 m")
  tap(tab, "Rig one sling")
  for button in ["Head out", "Bag the rest"] { hold(tab, button) }
  tap(tab, "Up to P1")
  for button in ["Leave the rest", "Close the trip"] { hold(tab, button) }
  expect tab.is_visible("20 m of rope is hanging in the cave. There's none on P2.")
  for button in ["Save as a file", "Copy as text"] { tap(tab, button) }
  expect tab.copied() == tab.downloads()[0].text()
  expect tab.copied() == """
    Cold Kettle Pot, day 1

    Hanging in the cave
    P1: Red 20 m, 2 anchors
    P2: nothing
      Last rigged with Blue 55 m, 1 sling

    In the bags: Red 60 m, Blue 55 m, Yellow 40 m, Green 22 m, 22 anchors, 8 slings, 30 carabiners
    Written off: nothing
    Deepest drop from the bags: 57 m, allowing 3 m for knots
    """
}

test "the figure is the longest rope less the knots, and the ropes are drawn to scale" {
  tab = open_tab("/")
  expect tab.texts(css(".deepest p")) == ["77 m", "Red 80 m, less 3 m for knots"]
  expect tab.name_of(css(".deepest svg"))
    == "In the bags: Red 80 m, Blue 55 m, Yellow 40 m, Green 22 m"
  expect tab.attribute(css(".deepest g:nth-child(3) .knots"), "y2") == "50"
  expect tab.attribute(css(".deepest g:nth-child(3) .usable"), "y2") == "46.25"
}

test "a small phone shows a whole pitch at once, with the drop as its largest figure" {
  tab = open_coming_out()
  tab.resize(360, 640)
  actions = tab.bounding_box(css(".actions"))
  expect actions.y + actions.height <= tab.bounding_box(css(".panes")).y
  expect tab.bounding_boxes(css("button")).all(box => box.width >= 44.0 and box.height >= 44.0)
  largest = tab.bounding_box(css(".drop")).height
  expect tab.bounding_boxes(css(".numeral b")).all(box => box.height * 1.5 < largest)
  for pane in ["Bags", "Cave", "Pitch"] {
    tap(tab, pane)
    expect not tab.overflows_horizontally(css("html, .pane"))
  }
}

test "a saved rope whose pieces don't add up isn't believed" {
  tab = open_tab("/")
  tap(tab, "Unpack Red 80 m")
  honest = saved(tab) else panic("it was just saved")
  set_saved(tab, honest.replace(`[{"length":55`, `[{"length":95`))
  tab.reload()
  expect drop(tab) == "77 m" and tab.has_text(css(".alarm"), "couldn't be read")
  tap(tab, "Unpack Red 80 m")
  tab.reload()
  expect drop(tab) == "52 m" and tab.count(css(".alarm")) == 0
}

test "a saved summary with a rope that's uncounted, or on no pitch, isn't believed" {
  tab = open_underground()
  rig_rope(tab, "Red 80 m")
  for button in ["Head out", "Leave the rest", "Close the trip"] { hold(tab, button) }
  honest = saved(tab) else panic("it was just saved")
  for (place, alarms) in [(`{"rigged":0}`, 1), (`{"left":1}`, 1), (`{"left":0}`, 0)] {
    set_saved(tab, honest.replace(`{"left":0}`, place))
    tab.reload()
    expect tab.count(css(".alarm"), showing: "couldn't be read") == alarms
  }
}

test "the tally goes on when the phone's storage is full, and she's told" {
  tab = open_underground()
  tab.set_storage_full(true)
  tap(tab, "Rig one anchor", times: 2)
  expect numerals(tab) == "2 0 0"
  expect tab.has_text(css("body"), "couldn't be saved")
  tap(tab, "Undo")
  tab.set_storage_full(false)
  tap(tab, "Rig one sling")
  tab.reload()
  expect numerals(tab) == "1 1 0"
}

test "a pocketful of random taps doesn't break the page" {
  set_time_limit(120s)
  tab = open_coming_out()
  tab.run_random_steps(60)
  expect tab.count(css("main .drop")) == 1
}
