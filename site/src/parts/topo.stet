// A rigging topo: the cave seen from the side, with what's hanging beside each pitch.
import ../rules/gear { Line }
import ../rules/sketch { Point, hang }
import ../rules/step { Pitch }
import ../rules/trip { Trip }
import ../rules/words
import ./rope_tag { RopeTag }
import ./unbroken { Unbroken }

// `beside` draws anything else that belongs in a pitch's row.
pub view Topo(trip: Trip, beside: view(Size) = view(_) {}) {
  <ol class="topo">
    for pitch, details in trip.pitches key pitch {
      lines = trip.gear.lines_on(pitch)
      hardware = words.hardware(kind => trip.gear.count_on(kind, pitch))
      <li style.min-height="{row_pixels(details)}px">
        <Shaft
          pitch={pitch}
          lines={lines}
          foot={sketch.rope_foot(trip, pitch)}
          has_hardware={not hardware.is_empty()}
        />
        <div class="hanging">
          <h3><Unbroken text={words.pitch_title(pitch, details)}/></h3>
          for line in lines {
            <p><RopeTag colour={line.colour}>{line.name()}</RopeTag></p>
          }
          if lines.is_empty() {
            <p class="hint">
              if hardware.is_empty() { "Nothing hanging" } else { "No rope" }
            </p>
          }
          if words.warning(trip, pitch) is some(warning) {
            <p class="alarm"><Unbroken text={warning}/></p>
          }
          if not hardware.is_empty() { <p>{hardware.join(", ")}</p> }
          if words.reminder(trip, pitch) is some(reminder) {
            <p class="hint"><Unbroken text={reminder}/></p>
          }
          if not details.note.is_empty() { <p class="note">{details.note}</p> }
        </div>
        beside(pitch)
      </li>
    }
  </ol>
}

// A deeper pitch is drawn taller, though not to scale, since a short one needs room for its words.
fn row_pixels(details: Pitch) -> Int { 80 + min((details.depth?.units else 100) / 5, 160) }

view Shaft(pitch: Size, lines: [Line], foot: Int, has_hardware: Bool) {
  walls = sketch.walls(pitch)
  ends = sketch.rope_ends(lines, foot)

  <svg
    viewBox="0 0 100 100"
    preserveAspectRatio="none"
    aria-hidden="true"
    class.mirrored={pitch % 2 == 1}
  >
    <polygon class="air" points={path(walls.outer + walls.inner.reversed())}/>
    <polyline class="wall" points={path(walls.outer)}/>
    <polyline class="wall" points={path(walls.inner)}/>
    for at, line in lines {
      top = if at == 0 { "46,1 {hang.x},{hang.y}" } else { "{hang.x},{ends[at - 1]}" }
      <polyline class="line" stroke={line.colour.paint} points="{top} {hang.x},{ends[at]}"/>
    }
    // Without a mark between them, two ropes of one colour would look like one.
    for at in 1..lines.size {
      <line class="knot" x1={hang.x - 5} x2={hang.x + 5} y1={ends[at - 1]} y2={ends[at - 1]}/>
    }
    if has_hardware { <line class="bolt" x1="46" y1="1" x2="46" y2="1.01"/> }
  </svg>
}

fn path(points: [Point]) -> Text { points.map(point => "{point.x},{point.y}").join(" ") }
