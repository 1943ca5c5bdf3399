// Claims of what cutting a rope, and undoing the cut, do to a whole trip. The code is in
// rules/rope.stet.
import ../rules/gear { PieceId }
import ../rules/length { Length }
import ../rules/trip { Trip }
import ./stocktake { piece_of }

pub proof fn just_the_sensible_cuts_are_accepted(trip: Trip, id: PieceId, offcut: Length) {
  spec is_sensible =
    piece_of(trip.gear, id) is some(piece) and offcut < piece.length and piece.place != :written_off
  claim trip.allows(:cut(id, offcut)) == (is_sensible and trip.stage is :going_down | :coming_out)
}

pub proof fn a_cut_makes_two_pieces_that_equal_the_original(
  trip: Trip,
  id: PieceId,
  offcut: Length,
) {
  require trip.allows(:cut(id, offcut))

  spec before = trip.gear.ropes[id.rope]
  spec after = trip.after(:cut(id, offcut)).gear.ropes[id.rope]
  spec last = before.pieces.size
  claim after.colour == before.colour and after.pieces.size == last + 1
  claim after.pieces[id.piece].length + offcut == before.pieces[id.piece].length
  claim after.pieces[id.piece].place == before.pieces[id.piece].place
  claim after.pieces[last].length == offcut and after.pieces[last].place == :bags
  claim every other in 0..last {
    other == id.piece or after.pieces[other] == before.pieces[other]
  }
}

pub proof fn a_cut_touches_only_that_rope(trip: Trip, id: PieceId, offcut: Length) {
  spec after = trip.after(:cut(id, offcut)).gear
  claim after.items == trip.gear.items and after.ropes.size == trip.gear.ropes.size
  claim every other in 0..after.ropes.size {
    other == id.rope or after.ropes[other] == trip.gear.ropes[other]
  }
}

pub proof fn a_cut_can_be_undone_just_if_both_pieces_are_free(trip: Trip, rope: Size) {
  require rope < trip.gear.ropes.size

  spec pieces = trip.gear.ropes[rope].pieces
  spec offcut = pieces[pieces.size - 1]
  spec is_free =
    pieces.size > 1 and offcut.place == :bags and pieces[offcut.cut_from].place != :written_off
  claim trip.allows(:undo_cut(rope)) == (is_free and trip.stage is :going_down | :coming_out)
}

pub proof fn undoing_a_cut_at_once_restores_the_trip(trip: Trip, id: PieceId, offcut: Length) {
  require trip.allows(:cut(id, offcut))
  claim trip.after(:cut(id, offcut)).after(:undo_cut(id.rope)) == trip
}

// This holds however much has been counted since the cut.
pub proof fn undoing_a_cut_touches_only_that_rope(trip: Trip, rope: Size) {
  spec undone = trip.after(:undo_cut(rope))
  claim undone.gear.items == trip.gear.items and undone.pitches == trip.pitches
  claim undone.gear.ropes.size == trip.gear.ropes.size
  claim every other in 0..trip.gear.ropes.size {
    other == rope or undone.gear.ropes[other] == trip.gear.ropes[other]
  }
}

pub proof fn undoing_a_cut_joins_just_its_two_pieces(trip: Trip, rope: Size) {
  require trip.allows(:undo_cut(rope))

  spec before = trip.gear.ropes[rope]
  spec after = trip.after(:undo_cut(rope)).gear.ropes[rope]
  spec offcut = before.pieces[before.pieces.size - 1]
  spec joined = offcut.cut_from
  claim after.colour == before.colour and after.pieces.size == before.pieces.size - 1
  claim after.pieces[joined].length == before.pieces[joined].length + offcut.length
  claim after.pieces[joined].place == before.pieces[joined].place
  claim every other in 0..after.pieces.size {
    other == joined or after.pieces[other] == before.pieces[other]
  }
}

// Someone will trust their weight to a rope that the tally says is hanging.
pub proof fn undoing_a_cut_takes_no_rope_off_a_pitch(trip: Trip, rope: Size, id: PieceId) {
  claim if piece_of(trip.gear, id) is some(before) and before.place is :rigged(_) | :left(_) {
    piece_of(trip.after(:undo_cut(rope)).gear, id) is some(after)
      and after.place == before.place
      and after.length >= before.length
  }
}
