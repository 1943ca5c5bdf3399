import ./rope { Rope }

test "the deepest drop comes from the longest single piece in the bags" {
  var gear = Gear { ropes: [Rope(:blue, 45.0), Rope(:red, 60.0), Rope(:green, 18.0)] }
  expect deepest_drop(gear, 3.0) == 57.0
  gear.ropes[1].cut(0, 20.0)
  expect deepest_drop(gear, 3.0) == 42.0
  gear.ropes[0].move(0, :rigged(0))
  expect deepest_drop(gear, 2.5) == 37.5
  gear.ropes[1].move(0, :written_off)
  expect deepest_drop(gear, 0.0) == 20.0
}

test "there's no drop with empty bags, or with a rope that would be all knots" {
  expect deepest_drop(Gear {}, 3.0) == 0.0
  expect deepest_drop(Gear { ropes: [Rope(:red, 3.0)] }, 3.0) == 0.0
  expect deepest_drop(Gear { ropes: [Rope(:red, 2.0)] }, 3.0) == 0.0
}

test "each rope on a pitch needs its own knots" {
  gear = Gear { ropes: [Rope(:red, 20.0, place: :rigged(0)), Rope(:blue, 10.0, place: :left(0))] }
  expect shortfall(gear, 0, 24.0, 3.0) is none and shortfall(gear, 0, 24.5, 3.0) == 0.5
  expect shortfall(gear, 1, 24.5, 3.0) is none
}

test "a scrap that would be all knots takes nothing from the rope above it" {
  gear = Gear { ropes: [Rope(:red, 20.0, place: :rigged(0)), Rope(:blue, 1.0, place: :rigged(0))] }
  expect reach_on(gear, 0, 3.0) == 17.0
}
