import test_tabs { css }
import ../thumbs { drop, key_in, ledger_rows, open_coming_out, open_underground, tap }

with test_tabs

test "the ledger shows where everything is" {
  tab = open_coming_out()
  tap(tab, "Lost or wrong?")
  tap(tab, "Write off from P3: 1 anchor")
  tap(tab, "Lost or wrong?")
  tap(tab, "Write off from the bags: 1 carabiner")
  tap(tab, "Bags")
  expect ledger_rows(tab)
    == ["Rope, m 112 85 0 197", "Anchors 18 5 1 24", "Slings 5 3 0 8", "Carabiners 25 4 1 30"]
}

test "a damaged end is cut off and written off, and the cut can be undone once it's bagged again" {
  tab = open_underground()
  tap(tab, "Bags")
  tap(tab, "Red 80 m")
  tap(tab, "Cut a length off")
  key_in(tab, "2.5")
  tap(tab, "Note the cut")
  tap(tab, "Red 2.5 m")
  tap(tab, "Write it off")
  expect drop(tab) == "74.5 m" and ledger_rows(tab)[0] == "Rope, m 194.5 0 2.5 197"
  expect tab.texts(css(".rope", showing: "Red"))
    == ["Red 77.5 m reaches 74.5 m", "Red 2.5 m written off"]
  tap(tab, "Red 2.5 m")
  tap(tab, "Put it back in the bags")
  tap(tab, "Red 2.5 m")
  tap(tab, "Undo the last cut")
  expect drop(tab) == "77 m" and ledger_rows(tab)[0] == "Rope, m 197 0 0 197"
}
