import test_tabs { BrowserTab, css, wait }
import ../testing/phones { saved }
import ../testing/thumbs { hold, news, open_closed, open_underground, rig_rope, tap }

with test_tabs

test "Undo and Redo have to be held while the trip is closed, and only then" {
  set_time_limit(2m)
  tab = open_closed()
  summary = tab.texts(css("main"))
  tap(tab, "Undo", times: 3)
  expect tab.texts(css("main")) == summary
  hold(tab, "Undo")
  expect tab.is_visible("Close the trip") and news(tab) == "Undid: Trip closed"
  tap(tab, "Redo")
  expect tab.texts(css("main")) == summary

  hold(tab, "Pack for day 2")
  for button in ["Undo", "Redo"] {
    tap(tab, button)
    expect tab.texts(css("main")) == summary
  }

  hold(tab, "Redo")
  expect tab.is_visible("Go underground") and news(tab) == "Day 2 begun"
}

test "on the summary, a keyboard is asked before Undo or Redo" {
  set_time_limit(2m)
  tab = open_closed()
  tab.press_in("Undo", "enter")
  expect tab.is_visible("Undo?")
  tap(tab, "Cancel")
  expect news(tab) == "Trip closed"
  tab.press_in("Undo", "enter")
  tap(tab, "Yes")
  expect news(tab) == "Undid: Trip closed"

  tab.press_in("Redo", "enter")
  hold(tab, "Reopen the count")
  for button in ["Undo", "Redo"] { tab.press_in(button, "enter") }
  expect tab.is_visible("Redo?") and news(tab) == "Undid: Count reopened"
  tap(tab, "Yes")
  expect news(tab) == "Count reopened"
}

test "however she came to the summary, no tap on any of its buttons changes the trip" {
  set_time_limit(5m)
  tab = open_underground()
  rig_rope(tab, "Red 80 m")
  for button in ["Head out", "Leave the rest", "Close the trip"] { hold(tab, button) }
  detours: List<List<Text>> = [
    [],
    ["Undo", "Redo"],
    ["Reopen the count", "Undo"],
    ["Pack for day 2", "Undo"],
  ]
  for button in each(detours) { hold(tab, button) }

  // In a window this tall, every button is in sight.
  tab.resize(390, 1600)
  closed = saved(tab)
  expect tab.is_visible("For tomorrow's team")
  tap_every_button(tab, closed)
  expect tab.copied() is not none and tab.downloads().size == 4
}

// The page, or the sheet that's uppermost.
fn layer(sheets: Int) -> Text { ".frame" + " dialog".repeat(sheets) }

// It goes into any sheet that a button opens. A question would mean that a tap began a large step.
fn tap_every_button(tab: BrowserTab, closed: Text?) {
  sheets = tab.count(css("dialog"))
  for button in tab.bounding_boxes(css("{layer(sheets)} button")) {
    for pause in [50ms, 1s] {
      if tab.count(css("dialog")) != sheets { break }
      corner = tab.bounding_box(css(layer(sheets)))
      tab.finger_down(css(layer(sheets)), button.x - corner.x + 20.0, button.y - corner.y + 20.0)
      tab.finger_up()
      wait(pause)
      expect saved(tab) == closed and tab.count(css("dialog:not(.panel)")) == 0
    }

    // Each sheet has a button that closes it.
    wait(1s)
    if tab.count(css("dialog")) > sheets { tap_every_button(tab, closed) }
  }

  expect tab.count(css("dialog")) == max(sheets - 1, 0)
}
