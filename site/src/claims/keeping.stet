// Claims of what the logbook keeps, on this phone and on the one that takes over. The code is in
// rules/tally.stet and rules/logbook.stet.
import ../rules/handover { Handover }
import ../rules/logbook { Logbook }
import ../rules/step { Step }
import ../rules/tally { Tally }
import ../rules/trip { Trip }
import ./day_number { has_a_tomorrow }
import ./overnight
import ./stocktake { Thing, number_at }

// So all that's proved of a trip's steps holds of the steps that the page takes.
pub proof fn a_step_is_taken_unless_it_would_change_a_closed_day(tally: Tally, step: Step) {
  require has_a_tomorrow(tally.trip())

  spec is_barred = tally.trip().stage == :closed and step is not :reopen | :next_day
  claim tally.after(step).trip() == if is_barred { tally.trip() } else { tally.trip().after(step) }
}

pub proof fn closing_enters_the_day(tally: Tally) {
  require tally.trip().allows(:close)
  claim tally.after(:close).days() == tally.days() + [Frozen.of(tally.trip().after(:close))]
}

pub proof fn reopening_takes_out_just_that_day(tally: Tally) {
  require tally.trip().stage == :closed
  claim tally.after(:reopen).days() + [Frozen.of(tally.trip())] == tally.days()
}

pub proof fn no_other_step_changes_the_logbook(tally: Tally, step: Step) {
  require step is not :close | :reopen or not tally.trip().allows(step)
  require has_a_tomorrow(tally.trip())
  claim tally.after(step).days() == tally.days()
}

// However many days follow, and however they're packed, rigged, counted and counted again.
pub fn an_earlier_day_never_changes(edit tally: Tally, steps: [Step], at: Size) {
  require tally.trip().stage != :closed and at < tally.days().size
  spec day = old tally.days()[at]
  claim tally.days().get(at) == day

  for step in steps {
    invariant tally.earlier.days.get(at) == day

    tally = tally.after(step)
  }
}

pub proof fn taking_over_brings_just_their_days(mine: Tally, handover: Handover) {
  claim mine.after_taking(handover).days() == handover.logbook.days
}

pub proof fn taking_over_goes_on_from_their_latest_day(mine: Tally, handover: Handover) {
  spec closed = handover.logbook.days[handover.logbook.days.size - 1].value

  spec morning = mine.after_taking(handover).trip()
  claim morning.stage == :packing and morning.day == closed.day + 1 and morning.cave == closed.cave
  claim morning.pitches == closed.pitches and morning.riggings == closed.riggings
  claim morning.allowance == mine.trip().allowance
}

pub proof fn taking_over_loses_and_invents_no_gear(
  mine: Tally,
  handover: Handover,
  thing: Thing,
  pitch: Size,
) {
  spec closed = handover.logbook.days[handover.logbook.days.size - 1].value

  spec morning = mine.after_taking(handover).trip().gear
  claim number_at(morning, thing, :rigged(pitch)) == number_at(closed.gear, thing, :left(pitch))
  claim number_at(morning, thing, :bags) == number_at(closed.gear, thing, :bags)
  claim number_at(morning, thing, :left(pitch)) == 0
  claim number_at(morning, thing, :written_off) == 0

  overnight.each_thing_is_where_it_was_left(closed, thing, pitch)
}

pub proof fn a_packed_logbook_reads_back(days: List<Frozen<Trip>>) {
  require every day in days { day.stage == :closed }
  claim logbook.unpack(Logbook(days).packed) is some(book) and book.days == days
}
