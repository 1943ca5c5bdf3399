// What a pitch took to rig. It's only a reminder, so it's kept apart from the gear and its totals.
import ../claims/stocktake { Thing, piece_of, ropes_at, times_named }
import ./gear { Gear, Kind, PieceId }
import ./length { Length }
import ./place { Place }
import ./rope { Colour, Piece, Rope }

pub data Strand { colour: Colour, length: Length }
pub data Rigging { ropes: List<Strand>, anchors: Size, slings: Size, carabiners: Size }

pub fn Rigging.count(self, kind: Kind) -> Size {
  match kind {
    :anchor => @anchors
    :sling => @slings
    :carabiner => @carabiners
  }
}

pub fn Rigging.is_empty(self) -> Bool {
  @ropes.is_empty() and @anchors == 0 and @slings == 0 and @carabiners == 0
}

// What's on a pitch now, or none if that doesn't include a rope.
pub fn on_pitch(gear: Gear, pitch: Size) -> Rigging? {
  lines = gear.lines_on(pitch)
  if lines.is_empty() { return none }

  Rigging {
    ropes: lines.map(line => Strand { colour: line.colour, length: line.length }),
    anchors: gear.count_on(:anchor, pitch),
    slings: gear.count_on(:sling, pitch),
    carabiners: gear.count_on(:carabiner, pitch),
  }
}

// What the bags would need as well, to rig a pitch with no rope like this again.
pub fn Rigging.lacking(self, gear: Gear, pitch: Size) -> Rigging {
  claim every thing: Thing {
    times_named(result.ropes, thing)
      == max(times_named(@ropes, thing) - ropes_at(gear.ropes, thing, :bags), 0)
  }

  claim every kind: Kind {
    result.count(kind)
      == max(@count(kind) - gear.count_on(kind, pitch) - gear.count(kind, :bags), 0)
  }

  claim result.ropes.is_empty() == every thing: Thing {
    times_named(@ropes, thing) <= ropes_at(gear.ropes, thing, :bags)
  }

  var ropes = List<Strand>()
  for at, strand in @ropes {
    invariant every thing: Thing {
      times_named(ropes, thing)
        == max(times_named(@ropes[..at], thing) - ropes_at(gear.ropes, thing, :bags), 0)
    }

    // A rope that's named twice takes two.
    if @ropes[..at].count(other => other == strand) >= strand.count_in_bags(gear) {
      ropes.push(strand)
    }
  }

  prove if ropes.first() is some(first) {
    times_named(ropes, :rope(first.colour, first.length)) > 0
  }

  Rigging {
    ropes,
    anchors: @hardware_lacking(:anchor, gear, pitch),
    slings: @hardware_lacking(:sling, gear, pitch),
    carabiners: @hardware_lacking(:carabiner, gear, pitch),
  }
}

fn Rigging.hardware_lacking(self, kind: Kind, gear: Gear, pitch: Size) -> Size {
  max(@count(kind) - gear.count_on(kind, pitch) - gear.count(kind, :bags), 0)
}

fn Strand.count_in_bags(self, gear: Gear) -> Int {
  gear.ropes.sum(rope => rope.pieces.count(piece => @is_bagged_as(rope, piece)))
}

pub fn Strand.find_in_bags(self, gear: Gear) -> PieceId? {
  claim (result is none) == (ropes_at(gear.ropes, :rope(@colour, @length), :bags) == 0)
  claim if result is some(id) {
    piece_of(gear, id) is some(piece)
      and (gear.ropes[id.rope].colour, piece.length, piece.place) == (@colour, @length, Place.bags)
  }

  for rope_at, rope in gear.ropes {
    for piece_at, piece in rope.pieces {
      if @is_bagged_as(rope, piece) { return PieceId { rope: rope_at, piece: piece_at } }
    }
  }

  none
}

fn Strand.is_bagged_as(self, rope: Rope, piece: Piece) -> Bool {
  piece.place == :bags and rope.colour == @colour and piece.length == @length
}
