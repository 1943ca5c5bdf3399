// Claims of what tomorrow's team can rely on, from the closing summary until they're underground.
// The code is in rules/trip.stet, and each `next_morning` that it leads to.
import ../rules/gear { Item }
import ../rules/place { Place }
import ../rules/step { Step }
import ../rules/trip { Trip }
import ./day_number { has_a_tomorrow }
import ./stocktake { Thing, items_at, number_at }

pub proof fn the_next_day_is_in_the_same_cave(trip: Trip) {
  require trip.stage == :closed and has_a_tomorrow(trip)

  spec morning = trip.after(:next_day)
  claim morning.stage == :packing and morning.day == trip.day + 1
  claim morning.cave == trip.cave and morning.pitches == trip.pitches
}

pub proof fn each_thing_is_where_it_was_left(trip: Trip, thing: Thing, pitch: Size) {
  require trip.stage == :closed and has_a_tomorrow(trip)

  spec morning = trip.after(:next_day).gear
  claim number_at(morning, thing, :rigged(pitch)) == number_at(trip.gear, thing, :left(pitch))
  claim number_at(morning, thing, :bags) == number_at(trip.gear, thing, :bags)
  claim number_at(morning, thing, :left(pitch)) == 0
  claim number_at(morning, thing, :written_off) == 0

  items_keep_their_place(trip.gear.items, thing, pitch)
  stocktake.an_empty_place_has_none(trip.gear, thing, :rigged(pitch))
}

pub proof fn packing_changes_only_the_bags(trip: Trip, step: Step, thing: Thing, place: Place) {
  require trip.stage == :packing and step != :change_cave and place != :bags
  claim number_at(trip.after(step).gear, thing, place) == number_at(trip.gear, thing, place)
}

pub proof fn another_cave_keeps_just_the_bags(trip: Trip, thing: Thing, place: Place) {
  require trip.stage == :packing
  claim number_at(trip.after(:change_cave).gear, thing, place)
    == if place == :bags { number_at(trip.gear, thing, :bags) } else { 0 }
}

proof fn items_keep_their_place(items: [Item], thing: Thing, pitch: Size) {
  spec kept = items.filter_map(item => Item { ..item, place: try item.place.next_morning() })
  claim items_at(kept, thing, :bags) == items_at(items, thing, :bags)
  claim items_at(kept, thing, :rigged(pitch))
    == items_at(items, thing, :rigged(pitch)) + items_at(items, thing, :left(pitch))
}
