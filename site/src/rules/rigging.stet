// What a pitch took to rig. It's only a reminder, so it's kept apart from the gear and its totals.
import ./gear { Gear, Kind }
import ./length { Length }
import ./rope { Colour }

pub data Strand { colour: Colour, length: Length }
pub data Rigging { ropes: List<Strand>, anchors: Size, slings: Size, carabiners: Size }

pub fn Rigging.count(self, kind: Kind) -> Size {
  match kind {
    :anchor => @anchors
    :sling => @slings
    :carabiner => @carabiners
  }
}

// What's on a pitch now, or none if that doesn't include a rope.
pub fn on_pitch(gear: Gear, pitch: Size) -> Rigging? {
  lines = gear.lines_on(pitch)
  if lines.is_empty() { return none }

  Rigging {
    ropes: lines.map(line => Strand { colour: line.colour, length: line.length }),
    anchors: gear.count_on(:anchor, pitch),
    slings: gear.count_on(:sling, pitch),
    carabiners: gear.count_on(:carabiner, pitch),
  }
}
