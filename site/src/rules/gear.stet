// All the rope and hardware on a trip, and where each piece of it is.
import json { Json }
import ../claims/stocktake {
  Thing, hardware_where, has_rope, is_real, is_roped, listed_past_knots, piece_of, ropes_at,
  tenths_hung, tenths_past_knots, tenths_where, times_listed,
}
import ./length { Allowance, Length, Metres }
import ./place { Place, Zone }
import ./rope { Colour, Piece, Rope, rope_name }

pub table Kind | one: Str    | many: Str    | title: Str {
  anchor       | "anchor"    | "anchors"    | "Anchors"
  sling        | "sling"     | "slings"     | "Slings"
  carabiner    | "carabiner" | "carabiners" | "Carabiners"
}

pub Kind is Json

pub data Item { kind: Kind, place: Place }
pub Item is Json

pub data PieceId { rope: Size, piece: Size }

// A piece of rope as the page lists it.
pub data Line { key id: PieceId, colour: Colour, length: Length, place: Place }

pub fn Line.name(self) -> Text { rope_name(@colour, @length) }

pub data Gear { ropes: List<Rope> = [], items: List<Item> = [] }
pub Gear is Json

pub fn Gear.count(self, kind: Kind, place: Place) -> Size {
  claim result == hardware_where(self, kind, other => other == place)

  @items.count(item => item.kind == kind and item.place == place)
}

pub fn Gear.count_in(self, kind: Kind, zone: Zone) -> Size {
  @items.count(item => item.kind == kind and item.place.zone() == zone)
}

pub fn Gear.total(self, kind: Kind) -> Size { @items.count(item => item.kind == kind) }

pub fn Gear.metres_in(self, zone: Zone) -> Metres {
  Metres.units(@ropes.sum(rope => rope.tenths_in(zone)))
}

// This goes by the ropes' lengths as they were packed, and not by their pieces.
pub fn Gear.total_metres(self) -> Metres { Metres.units(@ropes.sum(rope => rope.length.units)) }

pub fn Gear.line(self, id: PieceId) -> Line? {
  rope = try @ropes.get(id.rope)
  piece = try rope.pieces.get(id.piece)
  Line { id, colour: rope.colour, length: piece.length, place: piece.place }
}

// The pieces of rope in one place, longest first.
pub fn Gear.lines_at(self, place: Place) -> List<Line> {
  claim every line in result { is_real(self, line) }
  claim every id: PieceId {
    times_listed(result, id) == Int(piece_of(self, id)?.place == place)
  }

  claim every at in 1..result.size { result[at - 1].length >= result[at].length }
  claim result.is_empty() == not has_rope(self, place)
  claim every allowance: Allowance {
    listed_past_knots(result, allowance) == tenths_past_knots(self, place, allowance)
  }

  var lines = List<Line>()
  for rope_at, rope in @ropes {
    for piece_at, piece in rope.pieces {
      invariant every id: PieceId {
        is_done = id.rope < rope_at or (id.rope == rope_at and id.piece < piece_at)
        times_listed(lines, id) == Int(is_done and piece_of(self, id)?.place == place)
      }

      if piece.place != place { continue }
      id = PieceId { rope: rope_at, piece: piece_at }
      lines.push(Line { id, colour: rope.colour, length: piece.length, place })
    }
  }

  lines.sorted_by(line => -line.length.units)
}

// These two give all that's hanging on a pitch, whether or not it's been marked as staying.
pub fn Gear.lines_on(self, pitch: Size) -> List<Line> {
  claim every line in result { is_real(self, line) }
  claim every id: PieceId {
    place = piece_of(self, id)?.place
    times_listed(result, id) == Int(place == :rigged(pitch) or place == :left(pitch))
  }

  claim result.is_empty() == not is_roped(self, pitch)
  claim every allowance: Allowance {
    listed_past_knots(result, allowance) == tenths_hung(self, pitch, allowance)
  }

  (@lines_at(:rigged(pitch)) + @lines_at(:left(pitch))).sorted_by(
    line => (line.id.rope, line.id.piece)
  )
}

pub fn Gear.count_on(self, kind: Kind, pitch: Size) -> Size {
  claim result
    == hardware_where(self, kind, place => place == :rigged(pitch) or place == :left(pitch))

  @items.count(item => item.kind == kind and item.place.pitch() == pitch)
}

fn Gear.is_all(self, holds: fn(Place) -> Bool) -> Bool {
  @items.all(item => holds(item.place))
    and @ropes.all(rope => rope.pieces.all(piece => holds(piece.place)))
}

pub fn Gear.has_nothing_at(self, place: Place) -> Bool {
  claim result == stocktake.is_empty(self, place)

  @is_all(other => other != place)
}

// Whether everything that was rigged has been bagged, written off or marked as left.
pub fn Gear.is_all_counted(self) -> Bool { @is_all(place => place is not :rigged(_)) }

// Whether a cave with this many pitches has a place for everything.
pub fn Gear.fits(self, pitch_count: Int) -> Bool { @is_all(place => place.is_among(pitch_count)) }

pub fn Gear.move_item(edit self, kind: Kind, from: Place, to: Place) {
  require @count(kind, from) > 0 and from != to
  claim @count(kind, from) == old @count(kind, from) - 1
  claim @count(kind, to) == old @count(kind, to) + 1
  claim every other: Kind { @total(other) == old @total(other) }

  at = @items.find(Item { kind, place: from }) else panic("it was counted there")
  @items[at].place = to
}

// A proof can't see through these loops, so all that's proved of "Bag the rest" and "Leave the
// rest" goes by these claims.
pub fn Gear.move_all(edit self, from: Place, to: Place) {
  // What was at `from` is now at `to`, and nothing else has changed.
  claim @items
    == (old @items).map(item => if item.place == from { Item { ..item, place: to } } else { item })
  claim @ropes.size == old @ropes.size
  claim every at, rope in old @ropes { @ropes[at].colour == rope.colour }
  claim every at, rope in old @ropes {
    @ropes[at].pieces == rope.pieces.map(piece => if piece.place == from {
      Piece { ..piece, place: to }
    } else {
      piece
    })
  }

  // Emptying a pitch hangs no more rope. That follows from the above, but
  // `each_metre_that_is_hung_comes_out_of_the_bags` isn't proved without it.
  claim from is :bags | :written_off
    or tenths_where(self, place => place is :rigged(_) | :left(_))
      <= tenths_where(old self, place => place is :rigged(_) | :left(_))

  for edit item in @items {
    if item.place == from { item.place = to }
  }

  for edit rope in @ropes { rope.move_all(from, to) }
}

// Makes the bags hold just this many, and leaves alone any that are in the cave.
pub fn Gear.pack(edit self, kind: Kind, count: Size) {
  bagged = Item { kind, place: :bags }
  @items.retain(item => item != bagged)
  @items.grow_by(count, bagged)
}

pub fn Gear.only_bags(self) -> Gear {
  claim result.fits(0)

  Gear {
    ropes: @ropes.filter(rope => rope.is_bagged()),
    items: @items.filter(item => item.place == :bags),
  }
}

// What the next day's team starts with, which is everything that wasn't written off. A proof can't
// see through these loops, so `each_thing_is_where_it_was_left` goes by these claims.
pub fn Gear.next_morning(self) -> Gear {
  // Each piece of hardware that's kept goes where `Place.next_morning` says.
  claim result.items
    == @items.filter_map(item => Item { ..item, place: try item.place.next_morning() })

  // The bags have the same ropes, and those that were written off are gone.
  claim every thing: Thing {
    ropes_at(result.ropes, thing, :bags) == ropes_at(@ropes, thing, :bags)
      and ropes_at(result.ropes, thing, :written_off) == 0
  }

  // Each pitch has the same ropes, and none is marked as staying any more.
  claim every thing: Thing {
    every pitch: Size {
      hanging = ropes_at(@ropes, thing, :rigged(pitch)) + ropes_at(@ropes, thing, :left(pitch))
      ropes_at(result.ropes, thing, :rigged(pitch)) == hanging
        and ropes_at(result.ropes, thing, :left(pitch)) == 0
    }
  }

  // These follow from the first claim, but without them `Trip.apply` isn't proved to hang only what
  // comes out of the bags.
  claim every kind: Kind { result.count_in(kind, :bags) == @count_in(kind, :bags) }
  claim every kind: Kind { result.count_in(kind, :pitches) == @count_in(kind, :pitches) }

  var items = List<Item>()
  for item in @items {
    if item.place.next_morning() is some(place) { items.push(Item { ..item, place }) }
  }

  var ropes = List<Rope>()
  for rope in @ropes { ropes.append(rope.next_morning()) }

  Gear { ropes, items }
}
