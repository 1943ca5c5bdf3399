import test_tabs { BrowserTab, css, open_tab, wait }
import ../rules/gear { PieceId }
import ../rules/tally { Tally }
import ../testing/days { day_one, day_one_text }
import ../testing/old_saves { closed_on_day_three, day_three_text }
import ../testing/phones { open_tally, set_saved }
import ../testing/playing { continued }
import ../testing/thumbs {
  cut, describe, hold, key_in, logbook_lines, logbook_text, news, rig_rope, set_depth, tap,
}

with test_tabs

const just_day_one: List<Text> = ["1 sling written off in all.", "Cold Kettle Pot, day 1"]

test "closing a trip enters its day, which can be read, copied and saved" {
  set_time_limit(2m)
  tab = open_tab("/")
  tap(tab, "Logbook")
  expect tab.has_text(css("dialog"), "There are no days yet.")
  tap(tab, "Close")
  hold(tab, "Go underground")
  expect not tab.is_visible("Logbook")
  describe(tab, "Entrance", note: "Rub at the lip")
  set_depth(tab, "28")
  rig_rope(tab, "Red 80 m")
  cut(tab, "Red 80 m", "48")
  tap(tab, "Rig one anchor", times: 4)
  tap(tab, "Rig one carabiner", times: 5)
  hold(tab, "Next pitch")
  set_depth(tab, "50")
  rig_rope(tab, "Blue 55 m")
  tap(tab, "Rig one anchor", times: 3)
  tap(tab, "Rig one sling", times: 2)
  hold(tab, "Head out")
  for button in ["Lost or wrong?", "Write off from P2: 1 sling"] { tap(tab, button) }
  hold(tab, "Bag the rest")
  tap(tab, "Up to P1")
  for button in ["Leave the rest", "Close the trip"] { hold(tab, button) }
  expect logbook_lines(tab) == just_day_one
  expect logbook_text(tab, "Cold Kettle Pot, day 1") == day_one_text
}

test "a day is shown as it was closed, whatever has been renamed or reset since" {
  set_time_limit(2m)
  tab = open_tally(Tally(day_one()))
  parts = ".headline, .hanging, .pile, .deepest p, .ledger tbody tr"
  as_closed = tab.texts(css(parts))
  hold(tab, "Pack for day 2")
  tap(tab, "Rename the cave")
  tab.type("Cave", "Sima Honda")
  for button in ["Done", "Allowance for knots 3 m"] { tap(tab, button) }
  key_in(tab, "9")
  tap(tab, "Set")
  hold(tab, "Go underground")
  describe(tab, "The Slot")
  hold(tab, "Head out")
  tap(tab, "Up to P1")
  for button in ["Bag the rest", "Close the trip"] { hold(tab, button) }
  tab.reload()
  expect logbook_lines(tab)[1..] == ["Sima Honda, day 2", "Cold Kettle Pot, day 1"]
  for button in ["Logbook", "Cold Kettle Pot, day 1", "Save as a file"] { tap(tab, button) }
  expect tab.texts(css("dialog :is({parts})")) == as_closed
  expect tab.downloads().map(file => (file.name, file.text()))
    == [("rigging-day-1.txt", day_one_text)]
  tab.press("escape")
  expect tab.count(css("dialog")) == 1
}

test "Undo and Redo keep the logbook in step, and it outlasts another cave" {
  set_time_limit(2m)
  tab = open_tally(Tally(day_one()))
  for button in ["Pack for day 2", "Undo", "Redo"] {
    hold(tab, button)
    expect logbook_lines(tab) == just_day_one
  }

  for button in ["Start another cave", "Go underground", "Head out", "Close the trip"] {
    hold(tab, button)
  }

  both: List<Text> = [just_day_one[0], "A new cave, day 1", just_day_one[1]]
  expect logbook_lines(tab) == both and tab.texts(css(".hanging")) == ["P1 Nothing hanging"]
  for _ in 0..3 { hold(tab, "Undo") }
  expect logbook_lines(tab) == just_day_one
  tap(tab, "Redo", times: 3)
  expect logbook_lines(tab) == both
  for button in ["Reopen the count", "Close the trip"] { hold(tab, button) }
  tab.reload()
  expect logbook_lines(tab) == both
}

test "a tally that was saved closed before there was a logbook is its first day" {
  tab = open_tab("/")
  set_saved(tab, closed_on_day_three)
  tab.reload()
  expect logbook_lines(tab) == ["1 sling written off in all.", "Cold Kettle Pot, day 3"]
  hold(tab, "Pack for day 4")
  expect logbook_text(tab, "Cold Kettle Pot, day 3") == day_three_text
}

fn expect_foot_in_sight(tab: BrowserTab, last_button: Str) {
  foot = tab.bounding_box(last_button)
  expect foot.y + foot.height <= 568.0 and not tab.overflows_horizontally(css("html, dialog"))
  expect tab.bounding_boxes(css("dialog button")).all(box => box.height >= 48.0)
}

test "a long logbook fits the smallest phone, and its total takes in every day" {
  var tally = continued(Tally(day_one()), [:next_day, :name_cave("W".repeat(60))])
  for day in 0..12 {
    tally = continued(tally, [:go_down, :move_item(:anchor, :bags, :written_off), :head_out])
    if day < 2 {
      tally = continued(tally, [:move_line(PieceId { rope: 3, piece: 0 }, :written_off)])
    }

    tally = continued(tally, [:move_rest(0, :left(0)), :close, :next_day])
  }

  tab = open_tally(tally)
  tab.resize(320, 568)
  tap(tab, "Logbook")
  expect tab.texts(css(".in-all")) == ["62 m of rope, 12 anchors and 1 sling written off in all."]
  expect_foot_in_sight(tab, "Close")
  tap(tab, "Cold Kettle Pot, day 1")
  expect_foot_in_sight(tab, "Back to the logbook")
}

test "on the smallest phone, a day says that it goes on below its sketch, until its end" {
  tab = open_tally(Tally(day_one()))
  tab.resize(320, 568)
  for button in ["Logbook", "Cold Kettle Pot, day 1"] { tap(tab, button) }
  wait(1s)
  sign = css("dialog .more-below")
  (shown, sketch) = (tab.bounding_box(sign), tab.bounding_box(css("dialog .topo")))
  expect tab.texts(sign) == ["More below"] and shown.y >= sketch.y + sketch.height
  expect shown.y + shown.height == tab.bounding_box(css("dialog dialog .foot")).y
  tab.scroll_by(css("dialog .headline"), 0.0, 2000.0)
  wait(1s)
  expect tab.bounding_box(sign).y == tab.bounding_box(css("dialog .last-part")).y
}

test "each move of a rope is named, and one that's bagged again isn't written off in the logbook" {
  tab = open_tab("/")
  tap(tab, "Rename the cave")
  tab.type("Cave", "Sima Honda")
  tap(tab, "Done")
  hold(tab, "Go underground")
  rig_rope(tab, "Red 80 m")
  tap(tab, "Cave")
  expect tab.texts(css(".pane > h2")) == ["Sima Honda, day 1"]
  tap(tab, "Pitch")
  hold(tab, "Head out")
  tap(tab, "Leave Red 80 m")
  expect news(tab) == "Red rope staying on P1"
  tap(tab, "Staying: Red 80 m")
  expect news(tab) == "Red rope on P1"
  for button in ["Red 80 m", "Write it off"] { tap(tab, button) }
  expect news(tab) == "Red rope written off"
  for button in ["Bags", "Red 80 m", "Put it back in the bags", "Pitch"] { tap(tab, button) }
  expect news(tab) == "Red rope in the bags"
  hold(tab, "Close the trip")
  expect logbook_lines(tab) == ["Nothing has been written off.", "Sima Honda, day 1"]
}
