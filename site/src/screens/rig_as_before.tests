import test_tabs { BrowserTab, css, open_tab, wait }
import ../rules/step { Step }
import ../rules/tally { Tally }
import ../testing/days { day_one, day_one_text }
import ../testing/phones { open_tally, saved }
import ../testing/playing { continued }
import ../testing/thumbs {
  cut, drop, handed_over, hold, in_bags, key_in, ledger_rows, logbook_text, news, numerals,
  offer_text, open_underground, pitch_shown, rig_rope, ropes_here, tap,
}

with test_tabs

const as_before = "Rig as before"

fn open_at_p2(packing: [Step] = []) -> BrowserTab {
  tab = open_tally(continued(Tally(day_one()), [:next_day] + packing))
  expect not tab.is_visible(as_before)
  hold(tab, "Go underground")
  expect not tab.is_visible(as_before)
  tap(tab, "Down to P2")
  tab
}

fn expect_as_on_day_one(tab: BrowserTab) {
  expect pitch_shown(tab) == "P2" and ropes_here(tab) == ["Blue 55 m"]
  expect (numerals(tab), in_bags(tab)) == ("3 2 0", "17 5 25")
  expect tab.count(css(".reminder")) == 0 and not tab.is_visible(as_before)
}

fn expect_bare(tab: BrowserTab) {
  expect pitch_shown(tab) == "P2" and ropes_here(tab) == []
  expect (numerals(tab), in_bags(tab), drop(tab)) == ("0 0 0", "20 7 25", "52 m")
  expect tab.count(css(".reminder")) == 1 and tab.is_enabled(as_before)
}

test "a hold rigs what the reminder names, and a tap doesn't" {
  tab = open_at_p2()
  tap(tab, as_before)
  wait(1s)
  expect_bare(tab)
  hold(tab, as_before)
  expect_as_on_day_one(tab)
  expect (news(tab), drop(tab)) == ("P2 rigged as before", "45 m")
  tap(tab, "Bags")
  expect ledger_rows(tab)[0] == "Rope, m 110 87 0 197"
}

test "one Undo takes back the hold, and Redo outlasts a reload" {
  tab = open_at_p2()
  before = saved(tab)
  hold(tab, as_before)
  tap(tab, "Undo")
  expect_bare(tab)
  expect news(tab) == "Undid: P2 rigged as before" and saved(tab) == before
  tap(tab, "Redo")
  tab.reload()
  hold(tab, "Unlock")
  expect_as_on_day_one(tab)
  expect drop(tab) == "45 m"
}

test "hardware that's on the pitch counts, any extra stays, and Undo leaves it all there" {
  tab = open_at_p2()
  tap(tab, "Rig one anchor")
  tap(tab, "Rig one sling", times: 3)
  tap(tab, "Rig one carabiner")
  hold(tab, as_before)
  expect ropes_here(tab) == ["Blue 55 m"] and (numerals(tab), in_bags(tab)) == ("3 3 1", "17 4 24")
  tap(tab, "Undo")
  expect ropes_here(tab) == [] and (numerals(tab), in_bags(tab)) == ("1 3 1", "19 4 24")
}

test "a rope that's rigged as before is flagged if it's short" {
  tab = open_at_p2()
  for button in ["Bags", "Allowance for knots 3 m"] { tap(tab, button) }
  key_in(tab, "6")
  for button in ["Set", "Pitch"] { tap(tab, button) }
  hold(tab, as_before)
  expect_as_on_day_one(tab)
  expect tab.texts(css(".alarm")) == ["The rope may be 1 m short."] and drop(tab) == "42 m"
}

test "it can be changed afterwards, isn't offered on the way out, and leaves day 1 as it was" {
  set_time_limit(2m)
  tab = open_at_p2()
  hold(tab, as_before)
  tap(tab, "Take back one sling")
  for button in ["Head out", "Bag the rest"] { hold(tab, button) }
  expect not tab.is_visible(as_before)
  tap(tab, "Up to P1")
  for button in ["Leave the rest", "Close the trip"] { hold(tab, button) }
  expect tab.is_visible("Last rigged with Blue 55 m, 3 anchors, 1 sling")
  expect not tab.is_visible(as_before)
  expect logbook_text(tab, "Cold Kettle Pot, day 1") == day_one_text
}

test "a phone that took over rigs both ropes, and just one of two that are alike" {
  set_time_limit(2m)
  first = open_tab("/")
  hold(first, "Go underground")
  expect not first.is_visible(as_before)
  rig_rope(first, "Yellow 40 m")
  for button in ["Pick another rope", "Rig Green 22 m"] { tap(first, button) }
  tap(first, "Rig one anchor", times: 2)
  for button in ["Head out", "Bag the rest", "Close the trip"] { hold(first, button) }

  second = open_tab("/", browser: "second")
  offer_text(second, handed_over(first))
  hold(second, "Take it over")
  tap(second, "Pack a rope")
  key_in(second, "22")
  for button in ["Green", "Pack green"] { tap(second, button) }
  for button in ["Go underground", as_before] { hold(second, button) }
  expect ropes_here(second) == ["Yellow 40 m", "Green 22 m"]
  expect (numerals(second), in_bags(second)) == ("2 0 0", "22 8 30")
  tap(second, "Pick another rope")
  expect second.texts(css("dialog .rope-tag")) == ["Red 80 m", "Blue 55 m", "Green 22 m"]
}

test "it isn't offered beside the sketch underground" {
  tab = open_at_p2()
  tap(tab, "Cave")
  expect tab.has_text(css(".topo"), "Last rigged with") and not tab.is_visible(as_before)
}

test "if the bags lack any of it, the button says what, and can't be held until they have it" {
  tab = open_at_p2([:pack_hardware(:anchor, 3)])
  tap(tab, "Pitch above")
  for button in ["Rig one anchor", "Pick another rope", "Rig Blue 55 m", "Down to P2"] {
    tap(tab, button)
  }

  refused = css(".ways-to-rig button:disabled")
  expect tab.texts(refused) == ["{as_before} Bags lack Blue 55 m, 1 anchor"]
  tab.finger_down(css(".ways-to-rig"), 300.0, 20.0)
  wait(1s)
  tab.finger_up()
  expect ropes_here(tab) == [] and numerals(tab) == "0 0 0"
  for button in ["Undo", "Down to P2"] { tap(tab, button) }
  expect tab.texts(refused) == ["{as_before} Bags lack 1 anchor"]
  for button in ["Undo", "Down to P2"] { tap(tab, button) }
  hold(tab, as_before)
  expect (numerals(tab), in_bags(tab)) == ("3 2 0", "0 5 25")
}

type Stray = bounce | slip | drag | lock | put_away | another_pitch | keyboard

test "no stray touch rigs a pitch as before" {
  set_time_limit(5m)
  tab = open_at_p2()
  stray = each(Stray.all)
  if stray is not :bounce | :keyboard { tab.finger_down(as_before, 40.0, 45.0) }
  match stray {
    :bounce => tab.double_click(as_before)
    :slip => tab.finger_move(as_before, -40.0, 45.0)
    :drag => tab.finger_move(as_before, 40.0, 5.0)
    :lock => tab.press_in("Lock", "enter")
    :put_away => tab.hide()
    :another_pitch => for button in ["Pitch above", "Pitch below"] { tab.press_in(button, "enter") }
    :keyboard => tab.press_in(as_before, "enter")
  }

  wait(1s)
  tab.show()
  expect news(tab) == "Went underground"
}

test "a thumb that stays down and then lifts taps nothing that has come under it" {
  set_time_limit(2m)
  tab = open_at_p2()
  tab.resize(320, 568)
  tab.finger_down(as_before, each(20.0, 130.0), each(5.0, 40.0))
  wait(3s)
  tab.finger_up()
  wait(1s)
  expect_as_on_day_one(tab)
  expect tab.count(css("dialog")) == 0
  tap(tab, "Undo")
  expect_bare(tab)
}

test "of two ropes that are alike, the button names just the one that the bags lack" {
  set_time_limit(2m)
  tab = open_underground()
  rig_rope(tab, "Yellow 40 m")
  cut(tab, "Yellow 40 m", "20")
  for button in ["Pick another rope", "Rig Yellow 20 m"] { tap(tab, button) }
  tap(tab, "Rig one sling", times: 2)
  for button in ["Head out", "Bag the rest", "Close the trip", "Pack for day 2"] {
    hold(tab, button)
  }

  for button in [css(".packed li:last-child button"), "8 Slings"] { tap(tab, button) }
  key_in(tab, "1")
  tap(tab, "Set")
  hold(tab, "Go underground")
  expect tab.texts(css(".reminder")) == ["Last rigged with Yellow 20 m, Yellow 20 m, 2 slings"]
  expect tab.texts(css(".ways-to-rig button:disabled"))
    == ["{as_before} Bags lack Yellow 20 m, 1 sling"]
}
