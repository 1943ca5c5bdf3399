import ./rope { Rope }

test "the deepest drop comes from the longest single piece in the bags" {
  var gear = Gear { ropes: [Rope(:blue, 45.0), Rope(:red, 60.0), Rope(:green, 18.0)] }
  expect deepest_drop(gear, 3.0) == 57.0
  gear.ropes[1].cut(0, 20.0)
  expect deepest_drop(gear, 3.0) == 42.0
  gear.ropes[0].move(0, :rigged(0))
  expect deepest_drop(gear, 2.5) == 37.5
  gear.ropes[1].move(0, :written_off)
  expect deepest_drop(gear, 0.0) == 20.0
}

test "there's no drop with empty bags, or with a rope that would be all knots" {
  expect deepest_drop(Gear {}, 3.0) == 0.0
  expect deepest_drop(Gear { ropes: [Rope(:red, 3.0)] }, 3.0) == 0.0
  expect deepest_drop(Gear { ropes: [Rope(:red, 2.0)] }, 3.0) == 0.0
}
