// Claims of which moves of gear are accepted, and just what each does. The code is in
// rules/trip.stet and rules/gear.stet.
import ../rules/gear { Item, Kind, PieceId }
import ../rules/place { Place }
import ../rules/rope { Piece }
import ../rules/step { Step }
import ../rules/trip { Trip }
import ./day_number { has_a_tomorrow }
import ./stocktake { Thing, number_at, piece_of, tenths_where }

pub proof fn a_rope_in_the_bags_can_be_rigged(trip: Trip, id: PieceId, pitch: Size) {
  require trip.stage is :going_down | :coming_out and pitch < trip.pitches.size
  require piece_of(trip.gear, id)?.place == :bags
  claim piece_of(trip.after(:move_line(id, :rigged(pitch))).gear, id)?.place == :rigged(pitch)
}

pub proof fn hardware_can_be_rigged_just_if_it_is_in_the_bags(trip: Trip, kind: Kind, pitch: Size) {
  require trip.stage is :going_down | :coming_out

  spec is_in_the_bags = any item in trip.gear.items { item.kind == kind and item.place == :bags }
  claim trip.allows(:move_item(kind, :bags, :rigged(pitch)))
    == (is_in_the_bags and pitch < trip.pitches.size)
}

// So the cave can go on for as long as the gear does.
pub proof fn a_rigged_pitch_can_be_followed_by_another(trip: Trip) {
  require trip.stage == :going_down
  require not stocktake.is_empty(trip.gear, :rigged(trip.pitches.size - 1))

  spec deeper = trip.after(:add_pitch)
  claim deeper.pitches.size == trip.pitches.size + 1 and deeper.at == trip.pitches.size
}

// So the way out can always be finished.
pub proof fn whatever_is_rigged_can_be_counted(trip: Trip, pitch: Size, to: Place) {
  require trip.stage == :coming_out and (to is :bags | :written_off or to == :left(pitch))
  claim every item in trip.gear.items {
    if item.place == :rigged(pitch) { trip.allows(:move_item(item.kind, item.place, to)) }
  }

  claim every id: PieceId {
    if piece_of(trip.gear, id)?.place == :rigged(pitch) { trip.allows(:move_line(id, to)) }
  }

  claim stocktake.is_empty(trip.gear, :rigged(pitch)) or trip.allows(:move_rest(pitch, to))
}

spec fn could_come_from(now: Place, before: Place) -> Bool {
  match now {
    :rigged(pitch) | :left(pitch) =>
      before == :bags or before == :rigged(pitch) or before == :left(pitch)
    :bags | :written_off => true
  }
}

// Nothing hops from one pitch to another, or is rigged while it's written off.
pub proof fn a_pitch_gets_gear_only_from_the_bags(trip: Trip, step: Step) {
  require trip.stage is :going_down | :coming_out

  spec after = trip.after(step).gear
  claim after.items.size == trip.gear.items.size
  claim every at, now in after.items {
    trip.gear.items.get(at) is some(before)
      and now.kind == before.kind
      and could_come_from(now.place, before.place)
  }

  claim every id: PieceId {
    if piece_of(after, id) is some(now) and now.place is :rigged(_) | :left(_) {
      piece_of(trip.gear, id) is some(before) and could_come_from(now.place, before.place)
    }
  }
}

// A hanging rope can also grow, when its cut is undone.
pub proof fn each_metre_that_is_hung_comes_out_of_the_bags(trip: Trip, step: Step) {
  require trip.stage is :going_down | :coming_out

  spec after = trip.after(step).gear
  spec hung = tenths_where(after, place => place is :rigged(_) | :left(_))
    - tenths_where(trip.gear, place => place is :rigged(_) | :left(_))
  spec taken =
    tenths_where(trip.gear, place => place == :bags) - tenths_where(after, place => place == :bags)
  claim hung <= 0 or hung == taken
}

// Rope is written off because it's lost or unsafe, so it mustn't come back as a side effect.
pub proof fn rope_stays_written_off_until_she_bags_it(trip: Trip, step: Step, id: PieceId) {
  require trip.stage is :going_down | :coming_out and step != :move_line(id, :bags)
  claim if piece_of(trip.gear, id) is some(before) and before.place == :written_off {
    piece_of(trip.after(step).gear, id) is some(after)
      and after.place == :written_off
      and after.length >= before.length
  }
}

// Nor may good rope be written off as a side effect, whether of undoing a cut or of any other step.
pub proof fn only_a_move_changes_how_much_rope_is_written_off(trip: Trip, step: Step) {
  require trip.stage is :going_down | :coming_out
    and step is not :move_line(_, _) | :move_rest(_, _)
  claim tenths_where(trip.after(step).gear, place => place == :written_off)
    == tenths_where(trip.gear, place => place == :written_off)
}

pub proof fn a_tap_moves_just_one(
  trip: Trip,
  kind: Kind,
  from: Place,
  to: Place,
  thing: Thing,
  place: Place,
) {
  require trip.allows(:move_item(kind, from, to))

  spec gained = if thing == :hardware(kind) { Int(place == to) - Int(place == from) } else { 0 }
  claim number_at(trip.after(:move_item(kind, from, to)).gear, thing, place)
    == number_at(trip.gear, thing, place) + gained
}

pub proof fn moving_a_rope_moves_just_that_piece(trip: Trip, id: PieceId, to: Place) {
  require trip.allows(:move_line(id, to))

  spec after = trip.after(:move_line(id, to)).gear
  claim piece_of(trip.gear, id) is some(piece)
    and piece_of(after, id) == Piece { ..piece, place: to }
  claim every other: PieceId {
    other == id or piece_of(after, other) == piece_of(trip.gear, other)
  }

  claim after.items == trip.gear.items
}

pub proof fn the_rest_is_just_what_is_uncounted_there(trip: Trip, pitch: Size, to: Place) {
  require trip.allows(:move_rest(pitch, to))

  spec after = trip.after(:move_rest(pitch, to)).gear
  claim every at, item in trip.gear.items {
    after.items.get(at)
      == if item.place == :rigged(pitch) { Item { ..item, place: to } } else { item }
  }

  claim every id: PieceId {
    if piece_of(trip.gear, id) is some(piece) {
      piece_of(after, id)
        == if piece.place == :rigged(pitch) { Piece { ..piece, place: to } } else { piece }
    }
  }
}

pub proof fn the_other_steps_move_nothing(trip: Trip, step: Step) {
  require step is not :pack_rope(_, _) | :unpack_rope(_) | :pack_hardware(_, _) | :change_cave
  require step is not :move_item(_, _, _) | :move_line(_, _) | :move_rest(_, _)
  require step is not :rig_as_before(_) | :cut(_, _) | :undo_cut(_) | :next_day
  claim trip.after(step).gear == trip.gear
}

pub fn no_step_panics(edit trip: Trip, step: Step) {
  proved require has_a_tomorrow(trip)
  claim never panics

  _ = trip.apply(step)
}
