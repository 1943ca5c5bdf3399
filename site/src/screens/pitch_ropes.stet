// Going down: the ropes on a pitch, and the choice of another from the bags.
import icons { Icon }
import ../parts/buttons { Button, StepButton }
import ../parts/cut_sheet { CutSheet }
import ../parts/hold { HoldStep }
import ../parts/rope_button { RopeButton }
import ../parts/rope_tag { RopeTag }
import ../parts/sheet { Sheet }
import ../parts/unbroken { Unbroken }
import ../rules/gear { Line }
import ../rules/length { in_metres }
import ../rules/reach { reach_on }
import ../rules/words { pitch_number }
import ../session

pub view PitchRopes(pitch: Size) {
  var is_picking = false
  live lines = session.trip.gear.lines_on(pitch)

  <div class="group">
    for at, line in @lines {
      <div class="rope-row">
        <RopeButton line={line}/>
        <CutButton line={line}/>
        if at == 0 {
          <Button aria-label="Pick another rope" on.tap={@is_picking = true}>
            <Icon name={icons.plus}/>
          </Button>
        }
      </div>
    }
    if @lines.is_empty() {
      <div class="across ways-to-rig">
        <Button on.tap={@is_picking = true}><Icon name={icons.plus}/>"Pick a rope"</Button>
        if session.trip.reminder(pitch) is not none { <RigAsBefore pitch={pitch}/> }
      </div>
    }
  </div>
  if @is_picking {
    <RopePicker pitch={pitch} on.close={@is_picking = false}/>
  }
}

view RigAsBefore(pitch: Size) {
  if words.shortage(session.trip, pitch) is some(shortage) {
    <button type="button" class="two-lines" disabled>
      <span>"Rig as before"</span>
      <small class="alarm"><Unbroken text={shortage}/></small>
    </button>
  } else {
    <HoldStep label="Rig as before" step={:rig_as_before(pitch)} is_primary={true}/>
  }
}

view CutButton(line: Line) {
  var is_cutting = false

  <Button aria-label="Cut {line.name()}" on.tap={@is_cutting = true}>
    <Icon name={icons.scissors}/>"Cut"
  </Button>
  if @is_cutting { <CutSheet line={line} on.close={@is_cutting = false}/> }
}

view RopePicker(pitch: Size, on.close) {
  live lines = session.trip.gear.lines_at(:bags)

  <Sheet title="Which rope is on {pitch_number(pitch)}?" on.close={on.close()}>
    for line in @lines {
      <StepButton
        class="rope"
        aria-label="Rig {line.name()}"
        step={:move_line(line.id, :rigged(pitch))}
        on.done={on.close()}
      >
        <RopeTag colour={line.colour}>{line.name()}</RopeTag>
        <IfRigged line={line} pitch={pitch}/>
      </StepButton>
    }
    if @lines.is_empty() { <p class="hint">"There's no rope left in the bags."</p> }
    <Button on.tap={on.close()}>"Cancel"</Button>
  </Sheet>
}

// How the pitch would stand once this rope was rigged, together with any that's there already.
view IfRigged(line: Line, pitch: Size) {
  live rigged = session.trip.after(:move_line(line.id, :rigged(pitch)))

  if @rigged.shortfall(pitch) is some(short) {
    <small class="alarm">"{in_metres(short)} short"</small>
  } else {
    <small>
      "reaches {in_metres(reach_on(@rigged.gear, pitch, @rigged.allowance))}"
      if @rigged.gear.lines_on(pitch).size > 1 { " in all" }
    </small>
  }
}
