// How the claims look at the gear. These read each item and each piece for themselves, and mustn't
// share a helper with the code, or one slip would change both. Nothing here runs in the page.
import ./gear { Gear }
import ./place { Place }

pub spec fn is_empty(gear: Gear, place: Place) -> Bool {
  (every item in gear.items { item.place != place }) and every rope in gear.ropes {
    every piece in rope.pieces { piece.place != place }
  }
}

// Whether each thing is in the bags, written off, or marked as staying.
pub spec fn is_accounted_for(gear: Gear) -> Bool {
  (every item in gear.items { item.place is :bags | :written_off | :left(_) })
    and every rope in gear.ropes {
      every piece in rope.pieces { piece.place is :bags | :written_off | :left(_) }
    }
}
