// Two closed days for a test to start from. A new test should use `day_one`.
import ../rules/gear { PieceId }
import ../rules/handover
import ../rules/step { Pitch, Step }
import ../rules/tally { Tally }
import ../rules/trip { Trip }
import ./playing { sample_after }

// It has a name, depths, a note, a cut, a sling that's written off and a pitch that was stripped.
pub fn day_one(note: Str = "Rub at the lip") -> Trip {
  red = PieceId { rope: 0, piece: 0 }
  var steps: List<Step> = [
    :go_down,
    :describe_pitch(0, Pitch { name: "Entrance", depth: 28.0, note }),
    :move_line(red, :rigged(0)),
    :cut(red, 48.0),
    :add_pitch,
    :describe_pitch(1, Pitch { depth: 50.0 }),
    :move_line(PieceId { rope: 1, piece: 0 }, :rigged(1)),
  ]
  steps.grow_by(4, :move_item(:anchor, :bags, :rigged(0)))
  steps.grow_by(5, :move_item(:carabiner, :bags, :rigged(0)))
  steps.grow_by(3, :move_item(:anchor, :bags, :rigged(1)))
  steps.grow_by(2, :move_item(:sling, :bags, :rigged(1)))
  steps.extend([:head_out, :move_item(:sling, :rigged(1), :written_off), :move_rest(1, :bags)])
  steps.extend([:move_rest(0, :left(0)), :close])
  sample_after(steps)
}

pub const day_one_text = """
  Cold Kettle Pot, day 1

  Hanging in the cave
  P1 Entrance (28 m): Red 32 m, 4 anchors, 5 carabiners
    Note: Rub at the lip
  P2 (50 m): nothing
    Last rigged with Blue 55 m, 3 anchors, 2 slings

  In the bags: Blue 55 m, Red 48 m, Yellow 40 m, Green 22 m, 20 anchors, 7 slings, 25 carabiners
  Written off: 1 sling
  Deepest drop from the bags: 52 m, allowing 3 m for knots
  """

pub fn day_one_handover() -> Text { handover.write(Tally(day_one()).days()) }

// P1 keeps Red 80 m and an anchor. P2 had Blue 55 m, 3 anchors and 2 slings, and was stripped.
// Use this where a test touches fixed points of the screen, since it has no name, depth or note to
// move the buttons.
pub fn plain_day_one() -> Trip {
  var steps: List<Step> = [
    :go_down,
    :move_line(PieceId { rope: 0, piece: 0 }, :rigged(0)),
    :move_item(:anchor, :bags, :rigged(0)),
    :add_pitch,
    :move_line(PieceId { rope: 1, piece: 0 }, :rigged(1)),
  ]
  steps.grow_by(3, :move_item(:anchor, :bags, :rigged(1)))
  steps.grow_by(2, :move_item(:sling, :bags, :rigged(1)))
  steps.extend([:head_out, :move_rest(1, :bags), :move_rest(0, :left(0)), :close])
  sample_after(steps)
}
