import test_tabs { css }
import ../thumbs {
  cut, drop, hold, ledger_rows, open_closed, open_underground, rig_rope, set_depth, tap,
}

with test_tabs

test "the summary says what's hanging where, on the screen and as text" {
  tab = open_closed()
  expect tab.texts(css(".headline"))
    == ["30 m of rope is hanging in the cave. There's none on P2, P3."]
  expect tab.texts(css(".hanging")) == [
    "P1 The Spout Red 30 m 2 anchors, 2 carabiners Rub point at the lip",
    "P2 No rope 1 sling",
    "P3 Nothing hanging",
  ]
  expect tab.texts(css(".pile")) == [
    "Back in the bags Blue 55 m Red 50 m Yellow 40 m Green 22 m 21 anchors, 7 slings, 28 carabiners",
    "Written off 1 anchor",
  ]
  expect ledger_rows(tab)
    == ["Rope, m 167 30 0 197", "Anchors 21 2 1 24", "Slings 7 1 0 8", "Carabiners 28 2 0 30"]

  expected = """
    Cold Kettle Pot, day 1

    Hanging in the cave
    P1 The Spout: Red 30 m, 2 anchors, 2 carabiners
      Note: Rub point at the lip
    P2: no rope, 1 sling
    P3: nothing

    In the bags: Blue 55 m, Red 50 m, Yellow 40 m, Green 22 m, 21 anchors, 7 slings, 28 carabiners
    Written off: 1 anchor
    Deepest drop from the bags: 52 m, allowing 3 m for knots
    """
  tap(tab, "Save as a file")
  tap(tab, "Copy as text")
  expect tab.copied() == expected and tab.downloads()[0].text() == expected
}

test "a closed count can be reopened and changed" {
  tab = open_closed()
  hold(tab, "Reopen the count")
  tap(tab, "Staying: Red 30 m")
  tap(tab, "Bag Red 30 m")
  hold(tab, "Close the trip")
  expect tab.is_visible("No rope is hanging in the cave.")
}

test "a trip that rigs nothing can still be closed" {
  tab = open_underground()
  hold(tab, "Head out")
  hold(tab, "Close the trip")
  expect tab.texts(css(".hanging")) == ["P1 Nothing hanging"] and drop(tab) == "77 m"
  expect tab.texts(css(".pile"))[1] == "Written off Nothing"
}

test "a rope that's cut too short for its pitch is flagged there, and in the summary" {
  tab = open_underground()
  set_depth(tab, "30")
  rig_rope(tab, "Yellow 40 m")
  expect tab.count(css(".alarm")) == 0
  cut(tab, "Yellow 40 m", "9")
  expect tab.texts(css(".alarm")) == ["The rope may be 2 m short."]
  for button in ["Head out", "Leave the rest", "Close the trip"] { hold(tab, button) }
  expect tab.texts(css(".hanging")) == ["P1 (30 m) Yellow 31 m The rope may be 2 m short."]
  tap(tab, "Copy as text")
  expect tab.copied()?.contains("P1 (30 m): Yellow 31 m\n  The rope may be 2 m short.\n") == true
}
