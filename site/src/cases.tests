// The day that the tests of the logbook and the handover start from.
import ./rules/gear { PieceId }
import ./rules/sample
import ./rules/step { Pitch, Step }
import ./rules/trip { Trip }

pub const day_one_text = """
  Cold Kettle Pot, day 1

  Hanging in the cave
  P1 Entrance (28 m): Red 32 m, 4 anchors, 5 carabiners
    Note: Rub at the lip
  P2 (50 m): nothing
    Last rigged with Blue 55 m, 3 anchors, 2 slings

  In the bags: Blue 55 m, Red 48 m, Yellow 40 m, Green 22 m, 20 anchors, 7 slings, 25 carabiners
  Written off: 1 sling
  Deepest drop from the bags: 52 m, allowing 3 m for knots
  """

pub fn played(start: Trip, steps: [Step]) -> Trip {
  var trip = start
  for step in steps { expect trip.apply(step) }

  trip
}

pub fn day_one(note: Str = "Rub at the lip") -> Trip {
  red = PieceId { rope: 0, piece: 0 }
  var steps: List<Step> = [
    :go_down,
    :describe_pitch(0, Pitch { name: "Entrance", depth: 28.0, note }),
    :move_line(red, :rigged(0)),
    :cut(red, 48.0),
    :add_pitch,
    :describe_pitch(1, Pitch { depth: 50.0 }),
    :move_line(PieceId { rope: 1, piece: 0 }, :rigged(1)),
  ]
  steps.grow_by(4, :move_item(:anchor, :bags, :rigged(0)))
  steps.grow_by(5, :move_item(:carabiner, :bags, :rigged(0)))
  steps.grow_by(3, :move_item(:anchor, :bags, :rigged(1)))
  steps.grow_by(2, :move_item(:sling, :bags, :rigged(1)))
  steps.extend([:head_out, :move_item(:sling, :rigged(1), :written_off), :move_rest(1, :bags)])
  steps.extend([:move_rest(0, :left(0)), :close])
  played(sample.trip(), steps)
}
