// How the claims look at the gear. These read each item and each piece for themselves, and mustn't
// share a helper with the code, or one slip would change both.
import ../rules/gear { Gear, Item, Kind, Line, PieceId }
import ../rules/length { Allowance, Length }
import ../rules/place { Place }
import ../rules/rigging { Strand }
import ../rules/rope { Colour, Piece, Rope }

// All that a team can tell about a thing by looking at it.
pub type Thing = hardware(kind: Kind) | rope(colour: Colour, length: Length)

pub spec fn number_at(gear: Gear, thing: Thing, place: Place) -> Int {
  items_at(gear.items, thing, place) + ropes_at(gear.ropes, thing, place)
}

pub spec fn items_at(items: [Item], thing: Thing, place: Place) -> Int {
  items.count(item => thing == :hardware(item.kind) and item.place == place)
}

pub spec fn ropes_at(ropes: [Rope], thing: Thing, place: Place) -> Int {
  ropes.sum(rope => pieces_at(rope, thing, place))
}

pub spec fn pieces_at(rope: Rope, thing: Thing, place: Place) -> Int {
  rope.pieces.count(piece => thing == :rope(rope.colour, piece.length) and piece.place == place)
}

pub spec fn hardware_where(gear: Gear, kind: Kind, is_there: fn(Place) -> Bool) -> Int {
  gear.items.count(item => item.kind == kind and is_there(item.place))
}

pub spec fn tenths_where(gear: Gear, is_there: fn(Place) -> Bool) -> Int {
  gear.ropes.sum(rope => rope.pieces.sum(piece => if is_there(piece.place) {
    piece.length.units
  } else {
    0
  }))
}

// What's left of the rope in a place, once each piece has had its knots tied.
pub spec fn tenths_past_knots(gear: Gear, place: Place, allowance: Allowance) -> Int {
  gear.ropes.sum(rope => rope.pieces.sum(piece => if piece.place == place {
    max(piece.length.units - allowance.units, 0)
  } else {
    0
  }))
}

pub spec fn tenths_hung(gear: Gear, pitch: Size, allowance: Allowance) -> Int {
  tenths_past_knots(gear, :rigged(pitch), allowance)
    + tenths_past_knots(gear, :left(pitch), allowance)
}

pub spec fn listed_past_knots(lines: [Line], allowance: Allowance) -> Int {
  lines.sum(line => max(line.length.units - allowance.units, 0))
}

pub spec fn has_rope(gear: Gear, place: Place) -> Bool {
  any rope in gear.ropes {
    any piece in rope.pieces { piece.place == place }
  }
}

// Whether a pitch has rope, whether or not that's been marked as staying.
pub spec fn is_roped(gear: Gear, pitch: Size) -> Bool {
  has_rope(gear, :rigged(pitch)) or has_rope(gear, :left(pitch))
}

pub spec fn piece_of(gear: Gear, id: PieceId) -> Piece? {
  (try gear.ropes.get(id.rope)).pieces.get(id.piece)
}

// Whether there's such a piece, with just this colour, length and place.
pub spec fn is_real(gear: Gear, line: Line) -> Bool {
  piece_of(gear, line.id) is some(piece)
    and line.colour == gear.ropes[line.id.rope].colour
    and line.length == piece.length
    and line.place == piece.place
}

pub spec fn times_listed(lines: [Line], id: PieceId) -> Int { lines.count(line => line.id == id) }

pub spec fn times_named(strands: [Strand], thing: Thing) -> Int {
  strands.count(strand => thing == :rope(strand.colour, strand.length))
}

pub spec fn is_empty(gear: Gear, place: Place) -> Bool {
  (every item in gear.items { item.place != place }) and every rope in gear.ropes {
    every piece in rope.pieces { piece.place != place }
  }
}

// Whether each thing is in the bags, written off, or marked as staying.
pub spec fn is_accounted_for(gear: Gear) -> Bool {
  (every item in gear.items { item.place is :bags | :written_off | :left(_) })
    and every rope in gear.ropes {
      every piece in rope.pieces { piece.place is :bags | :written_off | :left(_) }
    }
}

pub proof fn an_empty_place_has_none(gear: Gear, thing: Thing, place: Place) {
  require is_empty(gear, place)
  claim items_at(gear.items, thing, place) == 0 and ropes_at(gear.ropes, thing, place) == 0
}
