// How the page names places and steps.
import ./gear { Kind }
import ./length { in_metres }
import ./place { Place }
import ./rig_as_before
import ./rigging as last_rigging { Rigging }
import ./rope { Cut, Rope, rope_name }
import ./step { Pitch, Step }
import ./trip { Trip }

pub fn day_title(trip: Trip) -> Text { "{trip.cave}, day {trip.day}" }

pub fn pitch_number(pitch: Size) -> Text { "P{pitch + 1}" }

pub fn whereabouts(place: Place) -> Text {
  match place {
    :bags => "in the bags"
    :rigged(pitch) => "on {pitch_number(pitch)}"
    :left(pitch) => "staying on {pitch_number(pitch)}"
    :written_off => "written off"
  }
}

// Says what a step does, given the trip as it was just before.
pub fn caption(trip: Trip, step: Step) -> Text {
  require trip.allows(step)

  ropes = trip.gear.ropes
  match step {
    :name_cave(_) => "Cave renamed"
    :pack_rope(colour, length) => "{rope_name(colour, length)} packed"
    :unpack_rope(rope) => "{ropes[rope].colour.label} rope unpacked"
    :pack_hardware(kind, count) => "{count.with_noun(kind.one, kind.many)} packed"
    :set_allowance(allowance) => "{in_metres(allowance)} allowed for knots"
    :change_cave => "Another cave begun"
    :go_down => "Went underground"
    :move_item(kind, _, to) => "+1 {kind.one} {whereabouts(to)}"
    :move_line(id, to) => "{ropes[id.rope].colour.label} rope {whereabouts(to)}"
    :rig_as_before(pitch) => "{pitch_number(pitch)} rigged as before"
    :cut(id, offcut) => "{in_metres(offcut)} cut off the {ropes[id.rope].colour.name}"
    :undo_cut(rope) => "{ropes[rope].colour.label} rope's cut undone"
    :add_pitch => "{pitch_number(trip.pitches.size)} begun"
    :visit(pitch) => "At {pitch_number(pitch)}"
    :describe_pitch(pitch, _) => "{pitch_number(pitch)}'s details changed"
    :head_out => "Headed out"
    :rig_more => "Went back to rigging"
    :move_rest(pitch, :left(_)) => "Rest of {pitch_number(pitch)} staying"
    :move_rest(pitch, to) => "Rest of {pitch_number(pitch)} {whereabouts(to)}"
    :close => "Trip closed"
    :reopen => "Count reopened"
    :next_day => "Day {trip.day + 1} begun"
  }
}

// Gives "P2 The Spout (24 m)", or as much of that as is known.
pub fn pitch_title(pitch: Size, details: Pitch) -> Text {
  var title = pitch_number(pitch)
  if not details.name.is_empty() { title.add(" {details.name}") }
  if details.depth is some(depth) { title.add(" ({in_metres(depth)})") }
  title
}

// Lists counts such as "2 anchors", and leaves out the kinds that there are none of.
pub fn hardware(count: fn(Kind) -> Size) -> List<Text> {
  Kind.all.filter(kind => count(kind) > 0).map(kind => count(kind).with_noun(kind.one, kind.many))
}

pub fn reminder(trip: Trip, pitch: Size) -> Text? {
  "Last rigged with {ropes_and_hardware(try trip.reminder(pitch))}"
}

// Why a pitch with a reminder can't be rigged as before.
pub fn shortage(trip: Trip, pitch: Size) -> Text? {
  lacking = rig_as_before.lacking(try trip.reminder(pitch), trip.gear, pitch)
  if lacking.is_empty() { none } else { "Bags lack {ropes_and_hardware(lacking)}" }
}

fn ropes_and_hardware(rigging: Rigging) -> Text {
  ropes = rigging.ropes.map(rope => rope_name(rope.colour, rope.length))
  (ropes + hardware(kind => rigging.count(kind))).join(", ")
}

// It says "may", since a pitch's depth is often a guess.
pub fn warning(trip: Trip, pitch: Size) -> Text? {
  short = try trip.shortfall(pitch)
  "The rope may be {in_metres(short)} short."
}

// What undoing a rope's last cut would do, or why it can't be done. It's none if there's no cut.
pub fn undoing_cut(rope: Rope) -> Text? {
  Cut { kept, offcut } = try rope.last_cut()
  if rope.can_undo_cut() {
    both = "{in_metres(kept.length)} and {in_metres(offcut.length)}"
    joined = in_metres(kept.length + offcut.length)
    return "{both} become one {joined} rope, {whereabouts(kept.place)}."
  }

  about_kept = "{in_metres(kept.length)} piece is {whereabouts(kept.place)}"
  about_offcut = "{in_metres(offcut.length)} offcut is {whereabouts(offcut.place)}"
  match (kept.place, offcut.place) {
    (:written_off, :bags) => "The {about_kept}. Bag it first."
    (:written_off, _) => "The {about_kept}, and the {about_offcut}. Bag both first."
    else => "The {about_offcut}. Bag it first."
  }
}
