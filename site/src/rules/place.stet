// Each piece of gear is in exactly one place, so moving it can't lose it or count it twice.
import json { Json }

// A pitch is known by its position, from 0 at the entrance. Gear on it is `rigged` until it's
// counted on the way out, and `left` once it's been marked as staying there.
pub type Place = bags | rigged(pitch: Size) | left(pitch: Size) | written_off
pub Place is Json

// The three headings that have to add up to what went underground.
pub type Zone = bags | pitches | written_off

pub fn Place.zone(self) -> Zone {
  match self {
    :bags => :bags
    :rigged(_) | :left(_) => :pitches
    :written_off => :written_off
  }
}

pub fn Place.pitch(self) -> Size? {
  match self {
    :rigged(pitch) | :left(pitch) => pitch
    :bags | :written_off => none
  }
}

pub fn Place.is_among(self, pitch_count: Int) -> Bool {
  pitch = @pitch() else return true
  pitch < pitch_count
}

// Gear that was left in place has to be counted again by the next team to come out past it.
pub fn Place.next_morning(self) -> Place? {
  match self {
    :bags => :bags
    :rigged(pitch) | :left(pitch) => :rigged(pitch)
    :written_off => none
  }
}
