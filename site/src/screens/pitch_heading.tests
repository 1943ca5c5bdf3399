import test_tabs { css }
import ../testing/days { day_one }
import ../testing/phones { open_without_logbook }
import ../testing/thumbs { describe, hold, news, open_underground, rig_rope, set_depth, tap }

with test_tabs

test "with a depth, the ropes that won't reach it are marked" {
  tab = open_underground()
  set_depth(tab, "52")
  describe(tab, "The Spout")
  tap(tab, "Pick a rope")
  expect tab.texts(css("dialog small"))
    == ["reaches 77 m", "reaches 52 m", "15 m short", "33 m short"]
  tap(tab, "Cancel")
  tap(tab, css("button", text: "52 m"))
  tap(tab, "Don't know")
  expect tab.is_visible("Depth?") and tab.is_visible("The Spout")
}

test "a half-written note outlasts its sheet being knocked shut" {
  tab = open_underground()
  tap(tab, "P1: name and note")
  tab.type("Note for tomorrow's team", "Loose flake at")
  tab.press("escape")
  tap(tab, "P1: name and note")
  expect tab.value("Note for tomorrow's team") == "Loose flake at"
}

test "a half-written note outlasts the phone throwing the tab away" {
  tab = open_underground()
  tap(tab, "P1: name and note")
  tab.type("Note for tomorrow's team", "Loose flake at")
  tab.hide()
  tab.reload()
  tab.show()
  hold(tab, "Unlock")
  tap(tab, "P1: name and note")
  expect tab.value("Note for tomorrow's team") == "Loose flake at"
}

test "only looking at the note leaves nothing to undo" {
  tab = open_underground()
  tap(tab, "P1: name and note")
  tap(tab, "Done")
  expect news(tab) == "Went underground"
}

test "the reminder is beside the sketch, and at the pitch until it has a rope" {
  as_on_day_one = "Last rigged with Blue 55 m, 3 anchors, 2 slings"
  tab = open_without_logbook(day_one())
  hold(tab, "Pack for day 2")
  expect tab.texts(css(".hanging"))[1] == "P2 (50 m) Nothing hanging {as_on_day_one}"
  hold(tab, "Go underground")
  expect tab.count(css(".reminder")) == 0
  tap(tab, "Down to P2")
  tab.resize(320, 568)
  expect tab.texts(css(".reminder")) == [as_on_day_one]
  (pick, details) = (tab.bounding_box("Pick a rope"), tab.bounding_box(css(".details")))
  expect pick.y + pick.height <= details.y + details.height
  rig_rope(tab, "Green 22 m")
  expect tab.count(css(".reminder")) == 0
  tap(tab, "Undo")
  expect tab.count(css(".reminder")) == 1
  hold(tab, "Head out")
  expect tab.count(css(".reminder")) == 0
}
