// Takes what a reminder names out of the bags, and puts it on a pitch.
import ../claims/stocktake { Thing, ropes_at, tenths_where, times_named }
import ./gear { Gear, Item, Kind }
import ./place { Place }
import ./rigging { Rigging, Strand }
import ./rope { Piece }

// Rigs each of the ropes, and makes each kind of hardware up to its number.
pub fn put_back(edit gear: Gear, pitch: Size, rigging: Rigging) {
  require rigging.lacking(gear, pitch).is_empty()
  claim never panics

  rig_ropes(edit gear, pitch, rigging.ropes)
  make_up(edit gear, pitch, :anchor, rigging.anchors)
  make_up(edit gear, pitch, :sling, rigging.slings)
  make_up(edit gear, pitch, :carabiner, rigging.carabiners)
}

fn rig_ropes(edit gear: Gear, pitch: Size, strands: [Strand]) {
  proved require every thing: Thing {
    times_named(strands, thing) <= ropes_at(gear.ropes, thing, :bags)
  }

  spec before = old gear
  claim never panics
  claim gear.items == before.items and ropes_were_rigged(before, gear, pitch)
  claim every thing: Thing {
    every place: Place {
      ropes_at(gear.ropes, thing, place)
        == ropes_at(before.ropes, thing, place) + gain(place, pitch, times_named(strands, thing))
    }
  }

  for at, strand in strands {
    invariant gear.items == before.items and ropes_were_rigged(before, gear, pitch)
    invariant every thing: Thing {
      every place: Place {
        ropes_at(gear.ropes, thing, place)
          == ropes_at(before.ropes, thing, place)
            + gain(place, pitch, times_named(strands[..at], thing))
      }
    }

    spec wanted = Thing.rope(strand.colour, strand.length)
    prove times_named(strands[..at], wanted) < times_named(strands, wanted)
    id = strand.find_in_bags(gear) else panic("no rope is lacking")
    gear.ropes[id.rope].move(id.piece, :rigged(pitch))
  }
}

fn make_up(edit gear: Gear, pitch: Size, kind: Kind, number: Size) {
  require number <= gear.count_on(kind, pitch) + gear.count(kind, :bags)
  spec before = old gear
  spec added = max(number - before.count_on(kind, pitch), 0)
  claim gear.ropes == before.ropes and items_were_rigged(before, gear, pitch)
  claim every other: Kind {
    counts_follow(before, gear, pitch, other, if other == kind { added } else { 0 })
  }

  for count in 0..max(number - gear.count_on(kind, pitch), 0) {
    invariant gear.ropes == before.ropes and items_were_rigged(before, gear, pitch)
    invariant every other: Kind {
      counts_follow(before, gear, pitch, other, if other == kind { count } else { 0 })
    }

    rig_one(edit gear, pitch, kind)
  }
}

fn rig_one(edit gear: Gear, pitch: Size, kind: Kind) {
  require gear.count(kind, :bags) > 0
  claim gear.ropes == old gear.ropes and items_were_rigged(old gear, gear, pitch)
  claim every other: Kind {
    counts_follow(old gear, gear, pitch, other, Int(other == kind))
  }

  gear.move_item(kind, :bags, :rigged(pitch))
}

// How a place's count changes when this many go from the bags on to a pitch.
spec fn gain(place: Place, pitch: Size, moved: Int) -> Int {
  if place == :rigged(pitch) { moved } else if place == :bags { -moved } else { 0 }
}

// These two say that nothing has changed, except that some of it went from the bags to the pitch.
spec fn ropes_were_rigged(before: Gear, after: Gear, pitch: Size) -> Bool {
  after.ropes.size == before.ropes.size
    and (every at, rope in before.ropes {
      now = after.ropes[at]
      now.colour == rope.colour
        and now.length == rope.length
        and now.pieces.size == rope.pieces.size
        and every piece_at, piece in rope.pieces {
          now.pieces[piece_at] == piece
            or (piece.place == :bags
              and now.pieces[piece_at] == Piece { ..piece, place: :rigged(pitch) })
        }
    })
    and after.total_metres() == before.total_metres()
    and tenths_where(after, place => place == :written_off)
      == tenths_where(before, place => place == :written_off)
    and tenths_where(after, place => place is :rigged(_) | :left(_))
        + tenths_where(after, place => place == :bags)
      == tenths_where(before, place => place is :rigged(_) | :left(_))
        + tenths_where(before, place => place == :bags)
}

spec fn items_were_rigged(before: Gear, after: Gear, pitch: Size) -> Bool {
  after.items.size == before.items.size and every at, item in before.items {
    after.items[at] == item
      or (item.place == :bags and after.items[at] == Item { ..item, place: :rigged(pitch) })
  }
}

// Each way of counting one kind shows that just this many went from the bags to the pitch.
spec fn counts_follow(before: Gear, after: Gear, pitch: Size, kind: Kind, moved: Int) -> Bool {
  after.total(kind) == before.total(kind)
    and after.count_on(kind, pitch) == before.count_on(kind, pitch) + moved
    and after.count_in(kind, :pitches) == before.count_in(kind, :pitches) + moved
    and after.count_in(kind, :bags) == before.count_in(kind, :bags) - moved
    and every place: Place {
      after.count(kind, place) == before.count(kind, place) + gain(place, pitch, moved)
    }
}
