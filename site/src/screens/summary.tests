import test_tabs { BrowserTab, css }
import ../testing/thumbs {
  cut, drop, hold, ledger_rows, open_closed, open_underground, open_with_offcuts, rig_rope,
  set_depth, tap,
}

with test_tabs

test "the summary says what's hanging where, on the screen and as text" {
  tab = open_closed()
  expect tab.texts(css(".headline"))
    == ["30 m of rope is hanging in the cave. There's none on P2, P3."]
  expect tab.texts(css(".hanging")) == [
    "P1 The Spout Red 30 m 2 anchors, 2 carabiners Rub point at the lip",
    "P2 No rope 1 sling",
    "P3 Nothing hanging Last rigged with Blue 55 m, 4 anchors, 2 slings, 1 carabiner",
  ]
  expect tab.texts(css(".pile")) == [
    "Back in the bags Blue 55 m Red 50 m Yellow 40 m Green 22 m 21 anchors, 7 slings, 28 carabiners",
    "Written off 1 anchor",
  ]
  expect ledger_rows(tab)
    == ["Rope, m 167 30 0 197", "Anchors 21 2 1 24", "Slings 7 1 0 8", "Carabiners 28 2 0 30"]

  expected = """
    Cold Kettle Pot, day 1

    Hanging in the cave
    P1 The Spout: Red 30 m, 2 anchors, 2 carabiners
      Note: Rub point at the lip
    P2: no rope, 1 sling
    P3: nothing
      Last rigged with Blue 55 m, 4 anchors, 2 slings, 1 carabiner

    In the bags: Blue 55 m, Red 50 m, Yellow 40 m, Green 22 m, 21 anchors, 7 slings, 28 carabiners
    Written off: 1 anchor
    Deepest drop from the bags: 52 m, allowing 3 m for knots
    """
  tap(tab, "Save as a file")
  tap(tab, "Copy as text")
  expect tab.copied() == expected and tab.downloads()[0].text() == expected
}

test "a closed count can be reopened and changed" {
  tab = open_closed()
  hold(tab, "Reopen the count")
  tap(tab, "Staying: Red 30 m")
  tap(tab, "Bag Red 30 m")
  hold(tab, "Close the trip")
  expect tab.is_visible("No rope is hanging in the cave.")
}

test "a trip that rigs nothing can still be closed" {
  tab = open_underground()
  hold(tab, "Head out")
  hold(tab, "Close the trip")
  expect tab.texts(css(".hanging")) == ["P1 Nothing hanging"] and drop(tab) == "77 m"
  expect tab.texts(css(".pile"))[1] == "Written off Nothing"
}

test "a rope that's cut too short for its pitch is flagged there, and in the summary" {
  tab = open_underground()
  set_depth(tab, "30")
  rig_rope(tab, "Yellow 40 m")
  expect tab.count(css(".alarm")) == 0
  cut(tab, "Yellow 40 m", "9")
  expect tab.texts(css(".alarm")) == ["The rope may be 2 m short."]
  for button in ["Head out", "Leave the rest", "Close the trip"] { hold(tab, button) }
  expect tab.texts(css(".hanging")) == ["P1 (30 m) Yellow 31 m The rope may be 2 m short."]
  tap(tab, "Copy as text")
  expect tab.copied()?.contains("P1 (30 m): Yellow 31 m\n  The rope may be 2 m short.\n") == true
}

test "the summary misses no second rope, offcut or rope that's written off, and nor does day 3" {
  tab = open_with_offcuts()
  for button in ["Bags", "Blue 12 m", "Write it off", "Pitch"] { tap(tab, button) }
  leave_both_pitches(tab)
  hanging: List<Text> = ["P1 Blue 25 m Green 22 m", "P2 Blue 18 m"]
  expect tab.texts(css(".headline")) == ["65 m of rope is hanging in the cave."]
  expect tab.texts(css(".hanging")) == hanging
  expect tab.texts(css(".pile"))[1] == "Written off Blue 12 m"
  tap(tab, "Copy as text")
  expect tab.copied() == """
    Cold Kettle Pot, day 1

    Hanging in the cave
    P1: Blue 25 m, Green 22 m
    P2: Blue 18 m

    In the bags: Red 80 m, Yellow 40 m, 24 anchors, 8 slings, 30 carabiners
    Written off: Blue 12 m
    Deepest drop from the bags: 77 m, allowing 3 m for knots
    """

  for button in ["Pack for day 2", "Go underground"] { hold(tab, button) }
  leave_both_pitches(tab)
  hold(tab, "Pack for day 3")
  expect tab.texts(css(".hanging")) == hanging
}

fn leave_both_pitches(tab: BrowserTab) {
  for button in ["Head out", "Leave the rest"] { hold(tab, button) }
  tap(tab, "Up to P1")
  for button in ["Leave the rest", "Close the trip"] { hold(tab, button) }
}

test "the headline warns of even one pitch with no rope" {
  tab = open_with_offcuts()
  for button in ["Head out", "Bag the rest"] { hold(tab, button) }
  tap(tab, "Up to P1")
  for button in ["Leave the rest", "Close the trip"] { hold(tab, button) }
  expect tab.texts(css(".headline")) == ["47 m of rope is hanging in the cave. There's none on P2."]
}

test "the next day's summary still warns of a last pitch that was stripped" {
  tab = open_with_offcuts()
  for button in ["Head out", "Bag the rest"] { hold(tab, button) }
  tap(tab, "Up to P1")
  for button in ["Leave the rest", "Close the trip"] { hold(tab, button) }
  for button in ["Pack for day 2", "Go underground", "Head out"] { hold(tab, button) }
  for button in ["Cave", "Go to P1"] { tap(tab, button) }
  for button in ["Leave the rest", "Close the trip"] { hold(tab, button) }
  expect tab.texts(css(".headline")) == ["47 m of rope is hanging in the cave. There's none on P2."]
}
