// What cutting a rope, and undoing the cut, do to a whole trip. Nothing here runs in the page.
import ./gear { PieceId }
import ./length { Length }
import ./trip { Trip }

pub proof fn undoing_a_cut_at_once_restores_the_trip(trip: Trip, id: PieceId, offcut: Length) {
  require trip.allows(:cut(id, offcut))
  claim trip.after(:cut(id, offcut)).after(:undo_cut(id.rope)) == trip
}

// This holds however much has been counted since the cut.
pub proof fn undoing_a_cut_touches_only_that_rope(trip: Trip, rope: Size) {
  spec undone = trip.after(:undo_cut(rope))
  claim undone.gear.items == trip.gear.items and undone.pitches == trip.pitches
  claim undone.gear.ropes.size == trip.gear.ropes.size
  claim every other in 0..trip.gear.ropes.size {
    other == rope or undone.gear.ropes[other] == trip.gear.ropes[other]
  }
}
