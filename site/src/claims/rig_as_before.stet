// Claims of when a pitch can be rigged as before, and just what that does. The code is in
// rules/rig_as_before.stet.
import ../rules/gear { Gear, Kind, PieceId }
import ../rules/place { Place }
import ../rules/rigging as last_rigging { Rigging }
import ../rules/rope { Piece }
import ../rules/tally { Tally }
import ../rules/trip { Trip }
import ../rules/words
import ./stocktake { Thing, is_roped, number_at, piece_of, ropes_at, times_named }

spec fn number_named(rigging: Rigging, thing: Thing) -> Int {
  match thing {
    :hardware(:anchor) => rigging.anchors
    :hardware(:sling) => rigging.slings
    :hardware(:carabiner) => rigging.carabiners
    :rope(_, _) => times_named(rigging.ropes, thing)
  }
}

spec fn number_on(trip: Trip, thing: Thing, pitch: Size) -> Int {
  number_at(trip.gear, thing, :rigged(pitch)) + number_at(trip.gear, thing, :left(pitch))
}

spec fn is_offered(trip: Trip, pitch: Size) -> Bool {
  trip.stage == :going_down and pitch < trip.pitches.size and not is_roped(trip.gear, pitch)
}

pub proof fn it_is_allowed_just_if_the_bags_hold_the_rest(trip: Trip, pitch: Size) {
  claim trip.allows(:rig_as_before(pitch))
    == (is_offered(trip, pitch)
      and trip.last_rigging(pitch) is some(rigging)
      and every thing: Thing {
        number_named(rigging, thing)
          <= number_on(trip, thing, pitch) + number_at(trip.gear, thing, :bags)
      })

  // The claim counts by the stocktake and `lacking` by the gear's own counts, so show that they
  // agree.
  prove every thing: Thing { is_counted_alike(trip.gear, thing, pitch, :bags) } by {
    both_ways_of_counting_agree(trip.gear, thing, pitch, :bags)
  }

  // A refusal for lack of hardware names a kind, and the prover doesn't think to try it as a thing.
  prove every kind: Kind { is_counted_alike(trip.gear, :hardware(kind), pitch, :bags) }
}

pub proof fn a_refusal_always_has_a_reason(trip: Trip, pitch: Size) {
  require is_offered(trip, pitch) and trip.last_rigging(pitch) is not none
  claim trip.allows(:rig_as_before(pitch)) == (words.shortage(trip, pitch) is none)
}

pub proof fn each_thing_is_made_up_from_the_bags(
  trip: Trip,
  pitch: Size,
  rigging: Rigging,
  thing: Thing,
  place: Place,
) {
  require trip.allows(:rig_as_before(pitch)) and trip.last_rigging(pitch) == rigging

  spec moved = max(number_named(rigging, thing) - number_on(trip, thing, pitch), 0)
  claim number_at(trip.after(:rig_as_before(pitch)).gear, thing, place)
    == number_at(trip.gear, thing, place)
      + if place == :rigged(pitch) { moved } else if place == :bags { -moved } else { 0 }

  // `put_back` says what moved by the gear's own counts, so they have to agree before and after.
  both_ways_of_counting_agree(trip.gear, thing, pitch, place)
  both_ways_of_counting_agree(trip.after(:rig_as_before(pitch)).gear, thing, pitch, place)
}

// Someone may be hanging from what's on another pitch, and what's written off may be unsafe.
pub proof fn it_touches_only_what_is_in_the_bags(trip: Trip, pitch: Size, id: PieceId) {
  spec after = trip.after(:rig_as_before(pitch))
  claim after.at == trip.at and after.stage == trip.stage and after.pitches == trip.pitches
  claim every at, item in trip.gear.items {
    item.place == :bags or after.gear.items.get(at) == item
  }

  claim piece_of(after.gear, id) == piece_of(trip.gear, id)
    or (piece_of(trip.gear, id) is some(piece)
      and piece.place == :bags
      and piece_of(after.gear, id) == Piece { ..piece, place: :rigged(pitch) })
}

pub proof fn it_changes_no_day_in_the_logbook(tally: Tally, pitch: Size) {
  claim tally.after(:rig_as_before(pitch)).days() == tally.days()
}

// Whether the stocktake gives the same numbers for a thing as the counts that the code goes by.
spec fn is_counted_alike(gear: Gear, thing: Thing, pitch: Size, place: Place) -> Bool {
  hanging = number_at(gear, thing, :rigged(pitch)) + number_at(gear, thing, :left(pitch))
  match thing {
    :hardware(kind) => number_at(gear, thing, place) == gear.count(kind, place)
      and hanging == gear.count_on(kind, pitch)
    :rope(_, _) => number_at(gear, thing, place) == ropes_at(gear.ropes, thing, place)
      and (hanging == 0 or is_roped(gear, pitch))
  }
}

proof fn both_ways_of_counting_agree(gear: Gear, thing: Thing, pitch: Size, place: Place) {
  claim is_counted_alike(gear, thing, pitch, place)
}
