import ./gear { PieceId }
import ./sample

// A stray tap is noticed by its caption, so a wrong one would hide it.
test "each step of a trip is named for what it did" {
  blue = PieceId { rope: 1, piece: 0 }
  captions: List<(Step, Text)> = [
    (:name_cave("Sima Honda"), "Cave renamed"),
    (:pack_rope(:white, 12.5), "White 12.5 m packed"),
    (:unpack_rope(2), "Yellow rope unpacked"),
    (:pack_hardware(:sling, 5), "5 slings packed"),
    (:set_allowance(2.0), "2 m allowed for knots"),
    (:go_down, "Went underground"),
    (:move_item(:anchor, :bags, :rigged(0)), "+1 anchor on P1"),
    (:move_item(:sling, :bags, :written_off), "+1 sling written off"),
    (:add_pitch, "P2 begun"),
    (:move_line(blue, :rigged(1)), "Blue rope on P2"),
    (:cut(blue, 20.0), "20 m cut off the blue"),
    (:undo_cut(1), "Blue rope's cut undone"),
    (:describe_pitch(1, Pitch { depth: 9.0 }), "P2's details changed"),
    (:head_out, "Headed out"),
    (:rig_more, "Went back to rigging"),
    (:head_out, "Headed out"),
    (:move_rest(1, :left(1)), "Rest of P2 staying"),
    (:visit(0), "At P1"),
    (:move_rest(0, :bags), "Rest of P1 in the bags"),
    (:close, "Trip closed"),
    (:reopen, "Count reopened"),
    (:close, "Trip closed"),
    (:next_day, "Day 2 begun"),
    (:change_cave, "Another cave begun"),
  ]
  var trip = sample.trip()
  for (step, expected) in captions {
    expect caption(trip, step) == expected
    expect trip.apply(step)
  }
}

expect undoing_cut(Rope(:red, 80.0)) is none
