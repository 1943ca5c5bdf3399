// The closing summary as plain text, for people to read.
import ./gear { Gear }
import ./length { in_metres }
import ./logbook
import ./place { Place }
import ./reach
import ./trip { Trip }
import ./words

pub fn text(trip: Trip) -> Text {
  gear = trip.gear
  var lines: List<Text> = [words.day_title(trip), "", "Hanging in the cave"]
  for pitch, details in trip.pitches {
    lines.push("{words.pitch_title(pitch, details)}: {hanging(gear, pitch)}")
    if words.reminder(trip, pitch) is some(reminder) { lines.push("  {reminder}") }
    if words.warning(trip, pitch) is some(warning) { lines.push("  {warning}") }
    if not details.note.is_empty() { lines.push("  Note: {details.note.replace("\n", "\n  ")}") }
  }

  drop = in_metres(reach.deepest_drop(gear, trip.allowance))
  lines.push("")
  lines.push("In the bags: {contents(gear, :bags)}")
  lines.push("Written off: {contents(gear, :written_off)}")
  lines.push("Deepest drop from the bags: {drop}, allowing {in_metres(trip.allowance)} for knots")
  lines.join("\n")
}

// Tomorrow's team has to be told of a pitch with no rope, even if it has hardware.
fn hanging(gear: Gear, pitch: Size) -> Text {
  ropes = gear.lines_on(pitch).map(line => line.name())
  hardware = words.hardware(kind => gear.count_on(kind, pitch))
  if ropes.is_empty() and not hardware.is_empty() { return "no rope, {list_or_nothing(hardware)}" }
  list_or_nothing(ropes + hardware)
}

fn contents(gear: Gear, place: Place) -> Text {
  ropes = gear.lines_at(place).map(line => line.name())
  list_or_nothing(ropes + words.hardware(kind => gear.count(kind, place)))
}

fn list_or_nothing(things: [Text]) -> Text {
  if things.is_empty() { "nothing" } else { things.join(", ") }
}

// The first thing that tomorrow's team will ask.
pub fn headline(trip: Trip) -> Text {
  var bare = List<Text>()
  for pitch in 0..trip.pitches.size {
    if trip.gear.lines_on(pitch).is_empty() { bare.push(words.pitch_number(pitch)) }
  }

  if bare.size == trip.pitches.size { return "No rope is hanging in the cave." }
  total = "{in_metres(trip.gear.metres_in(:pitches))} of rope is hanging in the cave."
  if bare.is_empty() { total } else { "{total} There's none on {bare.join(", ")}." }
}

// Gives "40 m of rope, 1 anchor and 2 slings written off in all."
pub fn written_off_in_all(days: [Frozen<Trip>]) -> Text {
  var things = words.hardware(kind => logbook.hardware_written_off(days, kind))
  rope = logbook.rope_written_off(days)
  if rope > 0.0 { things.insert(0, "{in_metres(rope)} of rope") }
  last = things.pop() else return "Nothing has been written off."
  all = if things.is_empty() { last } else { "{things.join(", ")} and {last}" }
  "{all} written off in all."
}
