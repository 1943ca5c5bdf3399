import ./ledger { Balance }

pub fn some_gear() -> Gear {
  var gear = Gear { ropes: [Rope(:blue, 45.0), Rope(:red, 60.0), Rope(:green, 18.0)] }
  gear.pack(:anchor, 6)
  gear.pack(:sling, 2)
  gear
}

test "the ropes in a place are listed longest first" {
  var gear = some_gear()
  gear.ropes[1].cut(0, 21.5)
  gear.ropes[2].move(0, :rigged(0))
  expect gear.lines_at(:bags).map(line => "{line.colour.name} {line.length}")
    == ["blue 45.0", "red 38.5", "red 21.5"]
}

test "emptying one place leaves the others alone" {
  var gear = some_gear()
  gear.move_item(:anchor, :bags, :rigged(0))
  gear.move_item(:anchor, :bags, :rigged(1))
  gear.ropes[0].move(0, :rigged(1))
  gear.move_all(:rigged(1), :left(1))
  expect gear.has_nothing_at(:rigged(1)) and gear.count(:anchor, :rigged(0)) == 1
  expect gear.count(:anchor, :left(1)) == 1 and gear.lines_at(:left(1)).size == 1
}

test "the ledger counts gear that's rigged or left as on the pitches" {
  var gear = some_gear()
  gear.move_item(:anchor, :bags, :rigged(0))
  gear.move_item(:anchor, :bags, :left(1))
  gear.move_item(:anchor, :bags, :written_off)
  gear.ropes[1].move(0, :left(1))
  gear.ropes[1].cut(0, 2.5)
  gear.ropes[1].move(1, :written_off)
  expect ledger.of_hardware(gear, :anchor)
    == Balance { went_down: 6, in_bags: 3, on_pitches: 2, written_off: 1 }
  expect ledger.of_rope(gear)
    == Balance { went_down: 123.0, in_bags: 63.0, on_pitches: 57.5, written_off: 2.5 }
}
