// The largest figure on the screen: the deepest single drop that can still be rigged.
import ../claims/stocktake { tenths_hung }
import ./gear { Gear }
import ./length { Allowance, Length, Metres }

// How far down one piece of rope reaches once its knots are tied.
pub fn reach(length: Length, allowance: Allowance) -> Metres {
  if length > allowance { length - allowance } else { 0.0 }
}

pub fn deepest_drop(gear: Gear, allowance: Allowance) -> Metres {
  claim never panics
  claim result >= 0.0

  // No rope in the bags reaches further.
  claim every rope in gear.ropes {
    every piece in rope.pieces { piece.place != :bags or piece.length - allowance <= result }
  }

  // She's never promised a drop unless one piece in the bags covers both it and her knots.
  claim result == 0.0 or any rope in gear.ropes {
    any piece in rope.pieces { piece.place == :bags and piece.length >= result + allowance }
  }

  var deepest: Metres = 0.0
  for rope in gear.ropes {
    for piece in rope.pieces {
      if piece.place == :bags { deepest = max(deepest, reach(piece.length, allowance)) }
    }
  }

  deepest
}

// The ropes on a pitch hang end to end, and each needs its own knots.
pub fn reach_on(gear: Gear, pitch: Size, allowance: Allowance) -> Metres {
  claim result.units == tenths_hung(gear, pitch, allowance)

  Metres.units(gear.lines_on(pitch).sum(line => reach(line.length, allowance).units))
}

// How far the ropes on a pitch stop above its floor. It's none if they reach, or if there are none.
pub fn shortfall(gear: Gear, pitch: Size, depth: Length, allowance: Allowance) -> Metres? {
  reached = reach_on(gear, pitch, allowance)
  if reached >= depth or gear.lines_on(pitch).is_empty() { none } else { depth - reached }
}
