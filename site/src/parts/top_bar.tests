import test_tabs { css }
import ../thumbs { hold, news, open_closed, tap }

with test_tabs

test "Undo and Redo have to be held while the trip is closed, and only then" {
  set_time_limit(2m)
  tab = open_closed()
  summary = tab.texts(css("main"))
  tap(tab, "Undo", times: 3)
  expect tab.texts(css("main")) == summary
  hold(tab, "Undo")
  expect tab.is_visible("Close the trip") and news(tab) == "Undid: Trip closed"
  tap(tab, "Redo")
  expect tab.texts(css("main")) == summary

  hold(tab, "Pack for day 2")
  for button in ["Undo", "Redo"] {
    tap(tab, button)
    expect tab.texts(css("main")) == summary
  }

  hold(tab, "Redo")
  expect tab.is_visible("Go underground") and news(tab) == "Day 2 begun"
}

test "on the summary, a keyboard is asked before Undo or Redo" {
  set_time_limit(2m)
  tab = open_closed()
  tab.press_in("Undo", "enter")
  expect tab.is_visible("Undo?")
  tap(tab, "Cancel")
  expect news(tab) == "Trip closed"
  tab.press_in("Undo", "enter")
  tap(tab, "Yes")
  expect news(tab) == "Undid: Trip closed"

  tab.press_in("Redo", "enter")
  hold(tab, "Reopen the count")
  for button in ["Undo", "Redo"] { tab.press_in(button, "enter") }
  expect tab.is_visible("Redo?") and news(tab) == "Undid: Count reopened"
  tap(tab, "Yes")
  expect news(tab) == "Count reopened"
}
