// "Rig as before": what the bags lack of a pitch's last rigging, and putting that back if they lack
// nothing. `Trip.allows` says when it's offered, and screens/pitch_ropes.stet has its button.
import ../claims/stocktake { Thing, piece_of, ropes_at, tenths_where, times_named }
import ./gear { Gear, Item, Kind, PieceId }
import ./place { Place }
import ./rigging as last_rigging { Rigging, Strand }
import ./rope { Piece, Rope }

// What the bags would need as well, to rig a pitch with no rope like that again.
pub fn lacking(rigging: Rigging, gear: Gear, pitch: Size) -> Rigging {
  claim every thing: Thing {
    times_named(result.ropes, thing)
      == max(times_named(rigging.ropes, thing) - ropes_at(gear.ropes, thing, :bags), 0)
  }

  claim every kind: Kind {
    result.count(kind)
      == max(rigging.count(kind) - gear.count_on(kind, pitch) - gear.count(kind, :bags), 0)
  }

  claim result.ropes.is_empty() == every thing: Thing {
    times_named(rigging.ropes, thing) <= ropes_at(gear.ropes, thing, :bags)
  }

  var ropes = List<Strand>()
  for at, strand in rigging.ropes {
    invariant every thing: Thing {
      times_named(ropes, thing)
        == max(times_named(rigging.ropes[..at], thing) - ropes_at(gear.ropes, thing, :bags), 0)
    }

    // A rope that's named twice takes two.
    if rigging.ropes[..at].count(other => other == strand) >= count_in_bags(strand, gear) {
      ropes.push(strand)
    }
  }

  // For the last claim: if any rope is lacking, the first of them is a thing that the bags are
  // short of. The prover doesn't find that example for itself.
  prove if ropes.first() is some(first) {
    times_named(ropes, :rope(first.colour, first.length)) > 0
  }

  Rigging {
    ropes,
    anchors: hardware_lacking(rigging, :anchor, gear, pitch),
    slings: hardware_lacking(rigging, :sling, gear, pitch),
    carabiners: hardware_lacking(rigging, :carabiner, gear, pitch),
  }
}

fn hardware_lacking(rigging: Rigging, kind: Kind, gear: Gear, pitch: Size) -> Size {
  max(rigging.count(kind) - gear.count_on(kind, pitch) - gear.count(kind, :bags), 0)
}

fn count_in_bags(strand: Strand, gear: Gear) -> Int {
  gear.ropes.sum(rope => rope.pieces.count(piece => is_bagged_as(strand, rope, piece)))
}

fn find_in_bags(strand: Strand, gear: Gear) -> PieceId? {
  claim (result is none) == (ropes_at(gear.ropes, :rope(strand.colour, strand.length), :bags) == 0)
  claim if result is some(id) {
    piece_of(gear, id) is some(piece)
      and (gear.ropes[id.rope].colour, piece.length, piece.place)
        == (strand.colour, strand.length, Place.bags)
  }

  for rope_at, rope in gear.ropes {
    for piece_at, piece in rope.pieces {
      if is_bagged_as(strand, rope, piece) { return PieceId { rope: rope_at, piece: piece_at } }
    }
  }

  none
}

fn is_bagged_as(strand: Strand, rope: Rope, piece: Piece) -> Bool {
  piece.place == :bags and rope.colour == strand.colour and piece.length == strand.length
}

// Rigs each of the ropes, and makes each kind of hardware up to its number.
pub fn put_back(edit gear: Gear, pitch: Size, rigging: Rigging) {
  require lacking(rigging, gear, pitch).is_empty()
  claim never panics

  rig_ropes(edit gear, pitch, rigging.ropes)
  make_up(edit gear, pitch, :anchor, rigging.anchors)
  make_up(edit gear, pitch, :sling, rigging.slings)
  make_up(edit gear, pitch, :carabiner, rigging.carabiners)
}

// A proof can't see through a loop, so this and `make_up` each claim all that the proofs about a
// whole trip need: just what moved, and that every total is as it was.
fn rig_ropes(edit gear: Gear, pitch: Size, strands: [Strand]) {
  proved require every thing: Thing {
    times_named(strands, thing) <= ropes_at(gear.ropes, thing, :bags)
  }

  spec before = old gear
  claim never panics
  claim gear.items == before.items and ropes_were_rigged(before, gear, pitch)
  claim every thing: Thing {
    every place: Place {
      ropes_at(gear.ropes, thing, place)
        == ropes_at(before.ropes, thing, place) + gain(place, pitch, times_named(strands, thing))
    }
  }

  for at, strand in strands {
    invariant gear.items == before.items and ropes_were_rigged(before, gear, pitch)
    invariant every thing: Thing {
      every place: Place {
        ropes_at(gear.ropes, thing, place)
          == ropes_at(before.ropes, thing, place)
            + gain(place, pitch, times_named(strands[..at], thing))
      }
    }

    // This rope is named once more than it's been rigged, so the bags still have one.
    spec wanted = Thing.rope(strand.colour, strand.length)
    prove times_named(strands[..at], wanted) < times_named(strands, wanted)
    id = find_in_bags(strand, gear) else panic("no rope is lacking")
    gear.ropes[id.rope].move(id.piece, :rigged(pitch))
  }
}

fn make_up(edit gear: Gear, pitch: Size, kind: Kind, number: Size) {
  require number <= gear.count_on(kind, pitch) + gear.count(kind, :bags)
  spec before = old gear
  spec added = max(number - before.count_on(kind, pitch), 0)
  claim gear.ropes == before.ropes and items_were_rigged(before, gear, pitch)
  claim every other: Kind {
    counts_follow(before, gear, pitch, other, if other == kind { added } else { 0 })
  }

  for count in 0..max(number - gear.count_on(kind, pitch), 0) {
    invariant gear.ropes == before.ropes and items_were_rigged(before, gear, pitch)
    invariant every other: Kind {
      counts_follow(before, gear, pitch, other, if other == kind { count } else { 0 })
    }

    rig_one(edit gear, pitch, kind)
  }
}

fn rig_one(edit gear: Gear, pitch: Size, kind: Kind) {
  require gear.count(kind, :bags) > 0
  claim gear.ropes == old gear.ropes and items_were_rigged(old gear, gear, pitch)
  claim every other: Kind {
    counts_follow(old gear, gear, pitch, other, Int(other == kind))
  }

  gear.move_item(kind, :bags, :rigged(pitch))
}

// How a place's count changes when this many go from the bags on to a pitch.
spec fn gain(place: Place, pitch: Size, moved: Int) -> Int {
  if place == :rigged(pitch) { moved } else if place == :bags { -moved } else { 0 }
}

// These two say that nothing has changed, except that some of it went from the bags to the pitch.
spec fn ropes_were_rigged(before: Gear, after: Gear, pitch: Size) -> Bool {
  after.ropes.size == before.ropes.size
    and (every at, rope in before.ropes {
      now = after.ropes[at]
      now.colour == rope.colour
        and now.length == rope.length
        and now.pieces.size == rope.pieces.size
        and every piece_at, piece in rope.pieces {
          now.pieces[piece_at] == piece
            or (piece.place == :bags
              and now.pieces[piece_at] == Piece { ..piece, place: :rigged(pitch) })
        }
    })
    and after.total_metres() == before.total_metres()
    and tenths_where(after, place => place == :written_off)
      == tenths_where(before, place => place == :written_off)
    and tenths_where(after, place => place is :rigged(_) | :left(_))
        + tenths_where(after, place => place == :bags)
      == tenths_where(before, place => place is :rigged(_) | :left(_))
        + tenths_where(before, place => place == :bags)
}

spec fn items_were_rigged(before: Gear, after: Gear, pitch: Size) -> Bool {
  after.items.size == before.items.size and every at, item in before.items {
    after.items[at] == item
      or (item.place == :bags and after.items[at] == Item { ..item, place: :rigged(pitch) })
  }
}

// Each way of counting one kind shows that just this many went from the bags to the pitch.
spec fn counts_follow(before: Gear, after: Gear, pitch: Size, kind: Kind, moved: Int) -> Bool {
  after.total(kind) == before.total(kind)
    and after.count_on(kind, pitch) == before.count_on(kind, pitch) + moved
    and after.count_in(kind, :pitches) == before.count_in(kind, :pitches) + moved
    and after.count_in(kind, :bags) == before.count_in(kind, :bags) - moved
    and every place: Place {
      after.count(kind, place) == before.count(kind, place) + gain(place, pitch, moved)
    }
}
