import test_tabs { css, open_tab }
import ../testing/thumbs {
  cut, drop, hold, key_in, ledger_rows, open_coming_out, open_underground, rig_rope, tap,
}

with test_tabs

test "the ledger shows where everything is" {
  tab = open_coming_out()
  tap(tab, "Lost or wrong?")
  tap(tab, "Write off from P3: 1 anchor")
  tap(tab, "Lost or wrong?")
  tap(tab, "Write off from the bags: 1 carabiner")
  tap(tab, "Bags")
  expect ledger_rows(tab)
    == ["Rope, m 112 85 0 197", "Anchors 18 5 1 24", "Slings 5 3 0 8", "Carabiners 25 4 1 30"]
}

test "a damaged end is cut off and written off, and the cut can be undone once it's bagged again" {
  tab = open_underground()
  tap(tab, "Bags")
  tap(tab, "Red 80 m")
  tap(tab, "Cut a length off")
  key_in(tab, "2.5")
  tap(tab, "Note the cut")
  tap(tab, "Red 2.5 m")
  tap(tab, "Write it off")
  expect drop(tab) == "74.5 m" and ledger_rows(tab)[0] == "Rope, m 194.5 0 2.5 197"
  expect tab.texts(css(".rope", showing: "Red"))
    == ["Red 77.5 m reaches 74.5 m", "Red 2.5 m written off"]
  tap(tab, "Red 2.5 m")
  tap(tab, "Put it back in the bags")
  tap(tab, "Red 2.5 m")
  tap(tab, "Undo the last cut")
  expect drop(tab) == "77 m" and ledger_rows(tab)[0] == "Rope, m 197 0 0 197"
}

test "a cut can't be undone on to a piece that's written off, until that's bagged again" {
  tab = open_underground()
  rig_rope(tab, "Red 80 m")
  cut(tab, "Red 80 m", "60")
  for button in ["Red 20 m", "Write it off", "Bags"] { tap(tab, button) }
  for piece in ["Red 60 m", "Red 20 m"] {
    tap(tab, piece)
    expect tab.is_disabled("Undo the last cut")
    expect tab.texts(css(".outcome")) == ["The 20 m piece is written off. Bag it first."]
    tap(tab, "Close")
  }

  expect drop(tab) == "57 m" and ledger_rows(tab)[0] == "Rope, m 177 0 20 197"
  for button in ["Red 20 m", "Put it back in the bags", "Red 60 m", "Undo the last cut"] {
    tap(tab, button)
  }

  expect tab.texts(css(".rope", showing: "Red")) == ["Red 80 m reaches 77 m"]
  expect drop(tab) == "77 m"
}

test "a cut can be undone while another piece of that rope is written off" {
  tab = open_underground()
  for button in ["Bags", "Red 80 m", "Cut a length off"] { tap(tab, button) }
  key_in(tab, "10")
  for button in ["Note the cut", "Red 10 m", "Write it off"] { tap(tab, button) }
  for button in ["Red 70 m", "Cut a length off"] { tap(tab, button) }
  key_in(tab, "30")
  for button in ["Note the cut", "Red 30 m", "Undo the last cut"] { tap(tab, button) }
  expect tab.texts(css(".rope", showing: "Red"))
    == ["Red 70 m reaches 67 m", "Red 10 m written off"]
  expect drop(tab) == "67 m" and ledger_rows(tab)[0] == "Rope, m 187 0 10 197"
}

test "with the last rope rigged, the figure, the list to pick from and the bags each say so" {
  tab = open_tab("/")
  for name in ["Red 80 m", "Blue 55 m", "Yellow 40 m"] { tap(tab, "Unpack {name}") }
  hold(tab, "Go underground")
  rig_rope(tab, "Green 22 m")
  expect tab.texts(css(".deepest p")) == ["0 m", "No rope in the bags"]
  tap(tab, "Pick another rope")
  expect tab.is_visible("There's no rope left in the bags.")
  for button in ["Cancel", "Bags"] { tap(tab, button) }
  expect tab.is_visible("There's none left.")
}
