import test_tabs { css }
import ../thumbs { describe, numerals, open_coming_out, set_depth, tap }

with test_tabs

test "the cave is drawn with each rope on its own pitch" {
  tab = open_coming_out()
  describe(tab, "The Kettle", note: "Wet in rain")
  set_depth(tab, "48")
  tap(tab, "Leave one anchor")
  tap(tab, "Bag one carabiner")
  tap(tab, "Cave")
  expect tab.texts(css(".hanging")) == [
    "P1 Red 30 m 2 anchors, 3 carabiners",
    "P2 No rope 1 sling",
    "P3 The Kettle (48 m) Blue 55 m 4 anchors, 2 slings Wet in rain",
  ]
  expect tab.count(css(".topo .line")) == 2
  expect tab.attribute(css(".topo li:nth-child(1) .line"), "stroke") == "#ff6b5e"
  expect tab.attribute(css(".topo li:nth-child(3) .line"), "stroke") == "#62b0ff"
  tap(tab, "Go to P1")
  expect numerals(tab) == "2 0 3"
}
