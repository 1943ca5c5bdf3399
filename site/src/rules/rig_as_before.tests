import ../testing/days { day_one }
import ../testing/playing { played }
import ./report
import ./step { Step }
import ./trip { Trip }
import ./words

const p2_as_before = Step.rig_as_before(1)

fn day_two(packing: [Step] = []) -> Trip { played(day_one(), [:next_day] + packing + [:go_down]) }

fn line_for_p2(trip: Trip) -> Text? {
  report.text(trip).lines().first_where(line => line.starts_with("P2"))
}

test "only a pitch with a reminder can be rigged as before, and only going down" {
  trip = day_two()
  expect [0, 1, 2].map(pitch => trip.allows(:rig_as_before(pitch))) == [false, true, false]
  expect words.caption(trip, p2_as_before) == "P2 rigged as before"
  rigged = played(trip, [p2_as_before])
  expect line_for_p2(rigged) == "P2 (50 m): Blue 55 m, 3 anchors, 2 slings"
  for other in [rigged, day_one(), day_one().after(:next_day), trip.after(:head_out)] {
    expect not other.allows(p2_as_before)
  }
}

test "hardware that's marked as staying counts towards the reminder's" {
  steps: List<Step> = [
    :move_item(:anchor, :bags, :rigged(1)),
    :head_out,
    :move_rest(1, :left(1)),
    :rig_more,
    p2_as_before,
  ]
  trip = played(day_two([:pack_hardware(:anchor, 3)]), steps)
  expect line_for_p2(trip) == "P2 (50 m): Blue 55 m, 3 anchors, 2 slings"
  expect trip.gear.count(:anchor, :left(1)) == 1 and trip.gear.count(:anchor, :bags) == 0
}

test "nothing is rigged as before unless the bags hold all of it" {
  blue = PieceId { rope: 2, piece: 0 }
  for trip in [
    day_two([:pack_hardware(:sling, 1)]),
    day_two([:unpack_rope(2), :pack_rope(:blue, 55.1), :pack_rope(:red, 55.0)]),
    played(day_two(), [:move_line(blue, :rigged(0))]),
    played(day_two(), [:move_line(blue, :written_off)]),
    played(day_two(), [:cut(blue, 1.0)]),
  ] {
    expect not trip.allows(p2_as_before) and trip.after(p2_as_before) == trip
  }
}

test "an offcut will do, and a rope that's named twice takes two" {
  (blue, offcut) = (PieceId { rope: 2, piece: 0 }, PieceId { rope: 2, piece: 1 })
  halves = played(day_two(), [
    :cut(blue, 27.5),
    :move_line(blue, :rigged(1)),
    :move_line(offcut, :rigged(1)),
  ])
  trip = played(halves, [:head_out, :move_rest(1, :bags), :rig_more])
  expect line_for_p2(played(trip, [p2_as_before])) == "P2 (50 m): Blue 27.5 m, Blue 27.5 m"
  expect not played(trip, [:move_line(offcut, :written_off)]).allows(p2_as_before)
}
