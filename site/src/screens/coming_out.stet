// Coming out: everything on a pitch is counted back into the bags, or marked as staying.
import icons { Icon }
import ../parts/buttons { Button, StepButton }
import ../parts/hold { HoldStep }
import ../parts/rope_button { RopeButton }
import ../rules/gear { Kind, Line }
import ../rules/words { pitch_number }
import ../session
import ./corrections { Corrections }

pub view ComingOut(pitch: Size) {
  <div class="across tallies">
    for kind in Kind.all { <NumeralToCount kind={kind} pitch={pitch}/> }
  </div>
  <div class="actions">
    <Corrections pitch={pitch}/>
    if not session.trip.is_counted(pitch) {
      <HoldStep label="Leave the rest" step={:move_rest(pitch, :left(pitch))}/>
      <HoldStep label="Bag the rest" step={:move_rest(pitch, :bags)}/>
    } else if session.trip.next_to_count() is some(next) {
      <Button class="primary" on.tap={session.visit(next)}>
        if next < pitch {
          "Up to {pitch_number(next)}"
        } else {
          "{pitch_number(next)} isn't counted yet"
        }
      </Button>
    } else {
      <HoldStep label="Close the trip" step={:close} is_primary={true}/>
    }
  </div>
}

// The pitches in the order that she'll climb them, in one row that slides along with her.
pub view WayOut(pitch: Size) {
  task follow_her {
    restart on pitch

    await next_draw()
    Window.scroll_into_view("way-out-{pitch}")
  }

  <ol class="way-out" aria-label="The way out">
    for other in reverse 0..session.trip.pitches.size {
      <li
        id="way-out-{other}"
        aria-current={if other == pitch { "step" }}
        class.counted={session.trip.is_counted(other)}
      >
        {pitch_number(other)}
        if session.trip.is_counted(other) { <Icon name={icons.check}/> }
      </li>
    }
  </ol>
}

pub view RopesToCount(pitch: Size) {
  live lines = session.trip.gear.lines_on(pitch)

  <div class="group">
    for line in @lines { <RopeToCount line={line} pitch={pitch}/> }
    if @lines.is_empty() { <p class="no-rope">"No rope on this pitch"</p> }
  </div>
}

view RopeToCount(line: Line, pitch: Size) {
  <div class="rope-row">
    <RopeButton line={line}/>
    if line.place == :left(pitch) {
      <StepButton
        class="primary"
        aria-label="Staying: {line.name()}"
        step={:move_line(line.id, :rigged(pitch))}
      >
        <Icon name={icons.check}/>"Staying"
      </StepButton>
    } else {
      <StepButton aria-label="Leave {line.name()}" step={:move_line(line.id, :left(pitch))}>
        "Leave"
      </StepButton>
      <StepButton aria-label="Bag {line.name()}" step={:move_line(line.id, :bags)}>
        "Bag"
      </StepButton>
    }
  </div>
}

view NumeralToCount(kind: Kind, pitch: Size) {
  live to_count = session.trip.gear.count(kind, :rigged(pitch))
  live staying = session.trip.gear.count(kind, :left(pitch))

  <div
    class="tally"
    role="group"
    aria-label="{kind.title}: {@to_count} to count, {@staying} staying"
  >
    <StepButton
      class="numeral"
      aria-label="Bag one {kind.one}"
      step={:move_item(kind, :rigged(pitch), :bags)}
    >
      <span class="caption">{kind.title}</span>
      <b key={@to_count}>"{@to_count}"</b>
      <span class="does">
        if @to_count == 0 { "all counted" } else { "tap to bag" }
      </span>
      <small>"{@staying} staying"</small>
    </StepButton>
    <StepButton
      aria-label="Leave one {kind.one}"
      step={:move_item(kind, :rigged(pitch), :left(pitch))}
    >
      "Leave one"
    </StepButton>
  </div>
}
