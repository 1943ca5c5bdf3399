// Claims that the allowance for knots is still her own, or the deepest drop would be untrue. It's
// set in rules/trip.stet, and taken off a rope in rules/reach.stet.
import ../rules/step { Step }
import ../rules/trip { Trip }
import ./day_number { has_a_tomorrow }

pub proof fn the_allowance_is_the_one_that_she_last_set(trip: Trip, step: Step) {
  require has_a_tomorrow(trip)
  claim trip.after(step).allowance
    == if step is :set_allowance(allowance) { allowance } else { trip.allowance }
}
