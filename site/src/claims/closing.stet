// Claims of when a trip can close, and what its summary can rely on. The code is in
// rules/trip.stet.
import ../rules/step { Pitch, Step }
import ../rules/trip { Trip }
import ./day_number { has_a_tomorrow }
import ./stocktake

pub proof fn a_closed_trip_has_nothing_uncounted(trip: Trip) {
  require trip.stage == :closed
  claim stocktake.is_accounted_for(trip.gear)
}

pub proof fn a_counted_trip_can_close(trip: Trip) {
  require trip.stage == :coming_out and stocktake.is_accounted_for(trip.gear)
  claim trip.after(:close).stage == :closed
}

// The page offers to close only when it has no pitch to send her to, so the two have to agree.
pub proof fn the_way_out_ends_when_all_is_counted(trip: Trip) {
  claim (trip.next_to_count() is none) == stocktake.is_accounted_for(trip.gear)
}

pub proof fn nothing_hangs_below_the_last_pitch(trip: Trip, pitch: Size) {
  require pitch >= trip.pitches.size
  claim stocktake.is_empty(trip.gear, :rigged(pitch))
    and stocktake.is_empty(trip.gear, :left(pitch))
}

// The summary may already have been handed on, so its gear changes only if the count is reopened.
pub proof fn a_closed_trip_keeps_its_gear(trip: Trip, step: Step) {
  require trip.stage == :closed and step != :next_day
  claim trip.after(step).gear == trip.gear
}

pub proof fn the_way_out_starts_at_the_deepest_pitch(trip: Trip) {
  require trip.stage == :going_down

  spec turned = trip.after(:head_out)
  claim turned.stage == :coming_out and turned.at == turned.pitches.size - 1
}

pub proof fn a_pitch_takes_the_details_that_she_gives_it(trip: Trip, pitch: Size, details: Pitch) {
  require pitch < trip.pitches.size
  claim trip.after(:describe_pitch(pitch, details)).pitches.get(pitch) == details
}

// A note may be the only warning of a loose block, and heading out does drop a blank pitch.
pub proof fn a_pitch_keeps_its_details(trip: Trip, step: Step, pitch: Size) {
  require pitch < trip.pitches.size and trip.pitches[pitch] != Pitch {}
  require step != :change_cave and not (step is :describe_pitch(at, _) and at == pitch)
  require has_a_tomorrow(trip)
  claim trip.after(step).pitches.get(pitch) == trip.pitches[pitch]
}

// Once she has started out, each pitch is part of the cave for good. If a bare one went missing, a
// later summary would read as if the cave were rigged to the bottom.
pub fn a_known_pitch_is_never_forgotten(edit trip: Trip, steps: [Step]) {
  require trip.stage != :going_down and not steps.has(:change_cave)
  claim trip.pitches.size >= old trip.pitches.size

  for step in steps {
    invariant trip.pitches.size - Int(trip.is_last_pitch_new) >= old trip.pitches.size

    _ = trip.apply(step)
  }
}
