// Claims that what went down is what was packed, and stays so for the whole trip. The code is in
// rules/trip.stet.
import ../rules/gear { Kind }
import ../rules/length { Length }
import ../rules/rope { Colour }
import ../rules/step { PackedCount, Step }
import ../rules/trip { Trip }
import ./stocktake { Thing, number_at }

pub proof fn packing_a_rope_adds_just_that(
  trip: Trip,
  colour: Colour,
  length: Length,
  thing: Thing,
) {
  require trip.stage == :packing
  claim number_at(trip.after(:pack_rope(colour, length)).gear, thing, :bags)
    == number_at(trip.gear, thing, :bags) + Int(thing == :rope(colour, length))
}

pub proof fn unpacking_a_rope_removes_just_that(trip: Trip, at: Size, thing: Thing) {
  require trip.stage == :packing and at < trip.gear.ropes.size
  require trip.gear.ropes[at].pieces[0].place == :bags

  spec rope = trip.gear.ropes[at]
  claim number_at(trip.after(:unpack_rope(at)).gear, thing, :bags)
    == number_at(trip.gear, thing, :bags) - Int(thing == :rope(rope.colour, rope.length))
}

pub proof fn packing_hardware_sets_just_that_count(
  trip: Trip,
  kind: Kind,
  count: PackedCount,
  thing: Thing,
) {
  require trip.stage == :packing
  claim number_at(trip.after(:pack_hardware(kind, count)).gear, thing, :bags)
    == if thing == :hardware(kind) { count } else { number_at(trip.gear, thing, :bags) }
}

// `Trip.apply` holds the totals only outside the packing, so there mustn't be a short cut back
// there.
pub proof fn only_a_closed_trip_goes_back_to_packing(trip: Trip, step: Step) {
  require trip.stage != :packing and (trip.stage != :closed or step != :next_day)
  claim trip.after(step).stage != :packing
}

pub proof fn the_same_ropes_come_out(trip: Trip, step: Step) {
  require trip.stage is :going_down | :coming_out

  spec after = trip.after(step).gear.ropes
  claim after.size == trip.gear.ropes.size
  claim every at, rope in trip.gear.ropes {
    after[at].colour == rope.colour and after[at].length == rope.length
  }
}
