// Trips that are made from plain values, so that a page test can draw them at random.
import ../rules/gear { PieceId }
import ../rules/length { Allowance, Length }
import ../rules/rope { Colour }
import ../rules/step { Pitch, Step }
import ../rules/trip { Trip }
import ./playing { played }

pub data HungRope { colour: Colour, length: Length, is_staying: Bool = false }

// What's on P1. The bags hold just the spare rope.
pub data Rigged {
  ropes: List<HungRope>,
  depth: Length?,
  allowance: Allowance = 3.0,
  spare: Length = 10.0,
}

// It ends going down, after turning back, since only then can a rope be marked as staying.
pub fn Rigged.trip(self) -> Trip {
  var steps = @ropes.map(rope => Step.pack_rope(rope.colour, rope.length))
  steps.extend([:pack_rope(:white, @spare), :go_down, :head_out])
  for at, rope in @ropes {
    id = PieceId { rope: at, piece: 0 }
    steps.push(:move_line(id, :rigged(0)))
    if rope.is_staying { steps.push(:move_line(id, :left(0))) }
  }

  steps.extend([:rig_more, :describe_pitch(0, Pitch { depth: @depth })])
  played(Trip("A drawn cave", @allowance), steps)
}
