// All that a phone keeps: today's trip, and the days before it. They're saved as one value, so that
// a crash or a full phone can't keep a change to one and lose the change to the other.
import format
import json { Json }
import ./handover { Handover }
import ./logbook { Logbook }
import ./step { Step }
import ./trip { Trip }

// The trip is written flat, which is how it was saved before there was a logbook.
pub data Tally { today: format.Flat<Trip>, earlier: Logbook = Logbook([]) }
pub Tally is Json

pub fn Tally.new(take trip: Trip) -> Tally { Tally { today: format.Flat(trip) } }

pub fn Tally.trip(self) -> read Trip { @today.value }

// The whole logbook, oldest first. Today is in it for just as long as it's closed.
pub fn Tally.days(self) -> List<Frozen<Trip>> {
  if @trip().stage == :closed { @earlier.days + [Frozen.of(@trip())] } else { @earlier.days }
}

pub fn Tally.after(take self, step: Step) -> Tally {
  trip = @trip()
  today = format.Flat(trip.after(step))
  if trip.stage != :closed { return Tally { ..self, today } }

  match step {
    :reopen => Tally { ..self, today }
    :next_day => Tally { today, earlier: Logbook(@days()) }
    else => self
  }
}

// The morning after the handover's latest day, with this phone's own allowance for knots.
pub fn Tally.after_taking(self, handover: Handover) -> Tally {
  morning = handover.latest().after(:next_day).after(:set_allowance(@trip().allowance))
  Tally { today: format.Flat(morning), earlier: handover.logbook }
}
