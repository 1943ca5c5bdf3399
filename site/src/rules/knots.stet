// The deepest drop is true only if the allowance is still her own. Nothing here runs in the page.
import ./step { Step }
import ./trip { Trip }

pub proof fn the_allowance_is_the_one_that_she_last_set(trip: Trip, step: Step) {
  require trip.day < Int.max_value()
  claim trip.after(step).allowance
    == if step is :set_allowance(allowance) { allowance } else { trip.allowance }
}
