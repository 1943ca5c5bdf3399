// One rope that went underground, and the pieces that it has been cut into. What's proved of a
// cut, and of undoing it, is in claims/cuts.stet.
import bytes { Bytes }
import json { Json }
import ../claims/stocktake { Thing, pieces_at, ropes_at }
import ./length { Length, Metres, in_metres }
import ./place { Place, Zone }

pub table Colour | label: Str | paint: Literal {
  red            | "Red"      | "#ff6b5e"
  orange         | "Orange"   | "#ff9f45"
  yellow         | "Yellow"   | "#f2e35c"
  green          | "Green"    | "#5fd68b"
  blue           | "Blue"     | "#62b0ff"
  purple         | "Purple"   | "#c49bff"
  white          | "White"    | "#f1efe8"
  black          | "Black"    | "#868c94"
}

pub Colour is Json

// A rigger knows a piece of rope by its colour and its length, as in "Blue 55 m".
pub fn rope_name(colour: Colour, length: Length) -> Text { "{colour.label} {in_metres(length)}" }

// `cut_from` is the position of the piece that this one was cut off. The first piece ignores it.
pub data Piece { length: Length, place: Place, cut_from: Size = 0 }
pub Piece is Json

pub type Rope {
  pub readonly colour: Colour,
  pub readonly length: Length,
  pub readonly pieces: List<Piece>,
}
  // However it's been cut, the pieces add up to the rope that was packed.
  claim @pieces.sum(piece => piece.length.units) == @length.units
  claim @pieces.size >= 1
  claim every at in 1..@pieces.size { @pieces[at].cut_from < at }

pub Rope is Json, Bytes

pub fn Rope.new(colour: Colour, length: Length, place: Place = :bags) -> Rope {
  Rope { colour, length, pieces: [Piece { length, place }] }
}

pub fn Rope.is_bagged(self) -> Bool { @pieces.all(piece => piece.place == :bags) }

pub fn Rope.move(edit self, at: Size, to: Place) {
  require at < @pieces.size

  @pieces[at].place = to
}

pub fn Rope.move_all(edit self, from: Place, to: Place) {
  // `Gear.move_all` leans on this, and claims it of each rope.
  claim @pieces == (old @pieces).map(piece => if piece.place == from {
    Piece { ..piece, place: to }
  } else {
    piece
  })

  for edit piece in @pieces {
    if piece.place == from { piece.place = to }
  }
}

// How much of this rope is in one zone, in tenths of a metre.
pub fn Rope.tenths_in(self, zone: Zone) -> Int {
  @pieces.sum(piece => if piece.place.zone() == zone { piece.length.units } else { 0 })
}

// A cut has to leave some rope on both sides of the knife.
pub fn Rope.can_cut(self, at: Size, offcut: Length) -> Bool {
  at < @pieces.size and offcut < @pieces[at].length and @pieces[at].place != :written_off
}

// The piece stays where it is, and what's cut off it goes into the bags.
pub fn Rope.cut(edit self, at: Size, offcut: Length) {
  require @can_cut(at, offcut)

  @pieces[at].length -= offcut
  @pieces.push(Piece { length: offcut, place: :bags, cut_from: at })
}

// The two pieces that a cut left, as they are now.
pub data Cut { kept: Piece, offcut: Piece }

pub fn Rope.last_cut(self) -> Cut? {
  if @pieces.size == 1 { return none }

  offcut = @pieces[@pieces.size - 1]
  Cut { kept: @pieces[offcut.cut_from], offcut }
}

// An offcut that's hanging, or written off, can't be taken back without changing that count too.
// And joining it to a piece that's written off would write off good rope.
pub fn Rope.can_undo_cut(self) -> Bool {
  @last_cut() is some(cut) and cut.offcut.place == :bags and cut.kept.place != :written_off
}

// Joins the latest offcut back on to the piece that it came from, wherever that is now.
pub fn Rope.undo_cut(edit self) {
  require @can_undo_cut()

  offcut = @pieces.remove(@pieces.size - 1)
  @pieces[offcut.cut_from].length += offcut.length
}

// To the next day's team, each piece that wasn't written off is a rope in its own right.
pub fn Rope.next_morning(self) -> List<Rope> {
  // `Gear.next_morning` adds these two claims up over all the ropes.
  claim every thing: Thing {
    ropes_at(result, thing, :bags) == pieces_at(self, thing, :bags)
      and ropes_at(result, thing, :written_off) == 0
  }

  claim every thing: Thing {
    every pitch: Size {
      hanging = pieces_at(self, thing, :rigged(pitch)) + pieces_at(self, thing, :left(pitch))
      ropes_at(result, thing, :rigged(pitch)) == hanging
        and ropes_at(result, thing, :left(pitch)) == 0
    }
  }

  // Two places become one on each pitch, and it takes the lemma below to add up their counts.
  spec ropes =
    @pieces.filter_map(piece => Rope(@colour, piece.length, try piece.place.next_morning()))
  prove every thing: Thing {
    every pitch: Size {
      ropes_at(ropes, thing, :rigged(pitch))
        == pieces_at(self, thing, :rigged(pitch)) + pieces_at(self, thing, :left(pitch))
    }
  } by {
    pieces_keep_their_pitch(@colour, @pieces, thing, pitch)
  }

  @pieces.filter_map(piece => Rope(@colour, piece.length, try piece.place.next_morning()))
}

proof fn pieces_keep_their_pitch(colour: Colour, pieces: [Piece], thing: Thing, pitch: Size) {
  spec ropes =
    pieces.filter_map(piece => Rope(colour, piece.length, try piece.place.next_morning()))
  claim ropes_at(ropes, thing, :rigged(pitch))
    == pieces.count(piece => thing == :rope(colour, piece.length) and piece.place == :rigged(pitch))
      + pieces.count(piece => thing == :rope(colour, piece.length) and piece.place == :left(pitch))
}
