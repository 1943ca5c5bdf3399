// What a pitch remembers, and shows as "Last rigged with". It's only a reminder, so it's kept apart
// from the gear and its totals. rig_as_before.stet puts it back.
import ./gear { Gear, Kind }
import ./length { Length }
import ./rope { Colour }

pub data Strand { colour: Colour, length: Length }
pub data Rigging { ropes: List<Strand>, anchors: Size, slings: Size, carabiners: Size }

pub fn Rigging.count(self, kind: Kind) -> Size {
  match kind {
    :anchor => @anchors
    :sling => @slings
    :carabiner => @carabiners
  }
}

pub fn Rigging.is_empty(self) -> Bool {
  @ropes.is_empty() and @anchors == 0 and @slings == 0 and @carabiners == 0
}

// What's on a pitch now, or none if that doesn't include a rope.
pub fn on_pitch(gear: Gear, pitch: Size) -> Rigging? {
  lines = gear.lines_on(pitch)
  if lines.is_empty() { return none }

  Rigging {
    ropes: lines.map(line => Strand { colour: line.colour, length: line.length }),
    anchors: gear.count_on(:anchor, pitch),
    slings: gear.count_on(:sling, pitch),
    carabiners: gear.count_on(:carabiner, pitch),
  }
}
