import ../rules/gear { Line }
import ../rules/length { Allowance, figure, in_metres }
import ../rules/reach
import ../rules/trip { Trip }

// More ropes than this would run into the figure.
const max_ropes_drawn = 6

pub view DeepestDrop(trip: Trip) {
  live lines = trip.gear.lines_at(:bags)
  live drop = figure(reach.deepest_drop(trip.gear, trip.allowance))

  <section class="deepest">
    <h2 class="caption">"Deepest drop you can rig"</h2>
    <p class="drop" class.long={@drop.size > 4}>{@drop}<span>" m"</span></p>
    <p class="working">
      if @lines.first() is some(longest) {
        "{longest.name()}, less {in_metres(trip.allowance)} for knots"
      } else {
        "No rope in the bags"
      }
    </p>
    <HangingRopes lines={@lines} allowance={trip.allowance}/>
  </section>
}

// The ropes in the bags, hung side by side to scale. The faint end of each goes into its knots.
view HangingRopes(lines: [Line], allowance: Allowance) {
  longest = lines.first() else return
  scale = 100.0 / F64(longest.length.units)
  drawn = lines[..min(lines.size, max_ropes_drawn)]

  <svg
    viewBox="0 -3 54 106"
    role="img"
    aria-label="In the bags: {lines.map(line => line.name()).join(", ")}"
  >
    for at, line in drawn {
      x = 51 - 9 * at
      usable = reach.reach(line.length, allowance)
      <g stroke={line.colour.paint}>
        <line class="knots" x1={x} x2={x} y1="0" y2={F64(line.length.units) * scale}/>
        <line class="usable" x1={x} x2={x} y1="0" y2={F64(usable.units) * scale}/>
      </g>
    }
  </svg>
}
