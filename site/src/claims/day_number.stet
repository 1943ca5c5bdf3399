// The one case that the claims about a trip's steps leave out.
import ../rules/trip { Trip }

// Starting the next day adds one to the day's number, which would crash at the largest Int. So a
// claim that takes in that step has to require this. No real expedition comes near it, and a
// handover that does is refused.
pub spec fn has_a_tomorrow(trip: Trip) -> Bool { trip.day < Int.max_value() }
