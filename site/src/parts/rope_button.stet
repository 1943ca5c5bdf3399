import icons { Icon }
import ../rules/gear { Line }
import ../rules/words { whereabouts }
import ../session
import ./buttons { Button, StepButton }
import ./cut_sheet { CutSheet }
import ./rope_tag { RopeTag }
import ./sheet { Sheet }
import ./unbroken { Unbroken }

// A piece of rope, which opens a sheet of all that can be done with it.
pub view RopeButton(line: Line, detail: Str = "") {
  var is_choosing = false
  var is_cutting = false

  <Button class="rope" aria-label={line.name()} on.tap={@is_choosing = true}>
    <RopeTag colour={line.colour}><Unbroken text={line.name()}/></RopeTag>
    if detail.is_empty() { <Icon name={icons.ellipsis}/> } else { <small>{detail}</small> }
  </Button>
  if @is_choosing {
    <RopeSheet
      line={line}
      on.cut={(@is_choosing, @is_cutting) = (false, true)}
      on.close={@is_choosing = false}
    />
  }
  if @is_cutting { <CutSheet line={line} on.close={@is_cutting = false}/> }
}

view RopeSheet(line: Line, on.cut, on.close) {
  rope = session.trip.gear.ropes.get(line.id.rope) else return

  <Sheet title="{line.name()}, {whereabouts(line.place)}" on.close={on.close()}>
    if words.undoing_cut(rope) is some(outcome) {
      <StepButton step={:undo_cut(line.id.rope)} on.done={on.close()}>
        "Undo the last cut"
      </StepButton>
      <p class="outcome">{outcome}</p>
    }
    if line.place != :written_off {
      <StepButton step={:move_line(line.id, :written_off)} on.done={on.close()}>
        "Write it off"
      </StepButton>
      <Button on.tap={on.cut()}>"Cut a length off"</Button>
    }
    if line.place != :bags {
      <StepButton step={:move_line(line.id, :bags)} on.done={on.close()}>
        "Put it back in the bags"
      </StepButton>
    }
    <Button class="primary" on.tap={on.close()}>"Close"</Button>
  </Sheet>
}
