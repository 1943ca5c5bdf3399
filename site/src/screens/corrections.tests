import test_tabs { css }
import ../testing/thumbs { hold, in_bags, numerals, open_coming_out, open_underground, tap }

with test_tabs

test "a carabiner that was written off can be found again" {
  tab = open_underground()
  tap(tab, "Lost or wrong?")
  expect tab.texts(css("dialog h3")) == ["Write off from the bags"]
  tap(tab, "Write off from the bags: 1 carabiner")
  expect in_bags(tab) == "24 8 29"
  tap(tab, "Lost or wrong?")
  tap(tab, "Found again, and bagged: 1 carabiner")
  expect in_bags(tab) == "24 8 30"
}

test "hardware that was left or bagged by mistake goes back to be counted" {
  tab = open_coming_out()
  tap(tab, "Leave one sling")
  tap(tab, "Bag one anchor")
  for correction in ["Not staying after all: 1 sling", "From the bags on to P3: 1 anchor"] {
    tap(tab, "Lost or wrong?")
    tap(tab, correction)
  }

  expect numerals(tab) == "4 2 1"
}

test "turning back down still shows the gear that was marked as staying" {
  tab = open_coming_out()
  tap(tab, "Bag one anchor")
  hold(tab, "Leave the rest")
  tap(tab, "Lost or wrong?")
  tap(tab, "Back to rigging")
  expect (numerals(tab), in_bags(tab)) == ("3 2 1", "19 5 26")
  tap(tab, "Take back one sling")
  expect (numerals(tab), in_bags(tab)) == ("3 1 1", "19 6 26")
}
