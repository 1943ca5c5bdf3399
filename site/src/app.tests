import test_tabs { css, open_tab }

with test_tabs

test "the figure is the longest rope less the knots, and the ropes are drawn to scale" {
  tab = open_tab("/")
  expect tab.texts(css(".deepest p")) == ["77 m", "Red 80 m, less 3 m for knots"]
  expect tab.name_of(css(".deepest svg"))
    == "In the bags: Red 80 m, Blue 55 m, Yellow 40 m, Green 22 m"
  expect tab.attribute(css(".deepest g:nth-child(3) .knots"), "y2") == "50"
  expect tab.attribute(css(".deepest g:nth-child(3) .usable"), "y2") == "46.25"
}
