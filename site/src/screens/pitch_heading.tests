import test_tabs { css }
import ../testing/thumbs { describe, hold, news, open_underground, set_depth, tap }

with test_tabs

test "with a depth, the ropes that won't reach it are marked" {
  tab = open_underground()
  set_depth(tab, "52")
  describe(tab, "The Spout")
  tap(tab, "Pick a rope")
  expect tab.texts(css("dialog small"))
    == ["reaches 77 m", "reaches 52 m", "15 m short", "33 m short"]
  tap(tab, "Cancel")
  tap(tab, css("button", text: "52 m"))
  tap(tab, "Don't know")
  expect tab.is_visible("Depth?") and tab.is_visible("The Spout")
}

test "a half-written note outlasts its sheet being knocked shut" {
  tab = open_underground()
  tap(tab, "P1: name and note")
  tab.type("Note for tomorrow's team", "Loose flake at")
  tab.press("escape")
  tap(tab, "P1: name and note")
  expect tab.value("Note for tomorrow's team") == "Loose flake at"
}

test "a half-written note outlasts the phone throwing the tab away" {
  tab = open_underground()
  tap(tab, "P1: name and note")
  tab.type("Note for tomorrow's team", "Loose flake at")
  tab.hide()
  tab.reload()
  tab.show()
  hold(tab, "Unlock")
  tap(tab, "P1: name and note")
  expect tab.value("Note for tomorrow's team") == "Loose flake at"
}

test "only looking at the note leaves nothing to undo" {
  tab = open_underground()
  tap(tab, "P1: name and note")
  tap(tab, "Done")
  expect news(tab) == "Went underground"
}
