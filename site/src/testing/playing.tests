// Plays steps on a trip or a tally, without a page. The test fails if a step is refused.
import ../rules/sample
import ../rules/step { Step }
import ../rules/tally { Tally }
import ../rules/trip { Trip }

pub fn played(start: Trip, steps: [Step]) -> Trip {
  var trip = start
  for step in steps { expect trip.apply(step) }

  trip
}

pub fn sample_after(steps: [Step]) -> Trip { played(sample.trip(), steps) }

// This keeps the logbook too, which a trip alone doesn't have.
pub fn continued(start: Tally, steps: [Step]) -> Tally {
  var tally = start
  for step in steps {
    expect tally.trip().allows(step)
    tally = tally.after(step)
  }

  tally
}
