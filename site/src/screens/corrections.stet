// The rarer moves, which are kept away from the numerals so that a stray tap can't make one.
import ../parts/buttons { Button, StepButton }
import ../parts/sheet { Sheet }
import ../rules/gear { Kind }
import ../rules/place { Place }
import ../rules/words { pitch_number }
import ../session

pub view Corrections(pitch: Size) {
  var is_open = false

  <Button class="minor" on.tap={@is_open = true}>"Lost or wrong?"</Button>
  if @is_open {
    <CorrectionSheet pitch={pitch} on.close={@is_open = false}/>
  }
}

view CorrectionSheet(pitch: Size, on.close) {
  here = pitch_number(pitch)

  <Sheet title="Lost, damaged or miscounted" on.close={on.close()}>
    <Move title="Write off from the bags" from={:bags} to={:written_off} on.done={on.close()}/>
    <Move
      title="Write off from {here}"
      from={:rigged(pitch)}
      to={:written_off}
      on.done={on.close()}
    />
    <Move title="Found again, and bagged" from={:written_off} to={:bags} on.done={on.close()}/>
    <Move
      title="Not staying after all"
      from={:left(pitch)}
      to={:rigged(pitch)}
      on.done={on.close()}
    />
    if session.trip.stage == :coming_out {
      <Move
        title="From the bags on to {here}"
        from={:bags}
        to={:rigged(pitch)}
        on.done={on.close()}
      />
    }
    <p class="hint">"To write off a rope or undo its cut, tap the rope itself."</p>
    <div class="across">
      if session.trip.stage == :coming_out {
        <StepButton step={:rig_more}>"Back to rigging"</StepButton>
      }
      <Button class="primary" on.tap={on.close()}>"Close"</Button>
    </div>
  </Sheet>
}

// A button for each kind of hardware, or nothing if there's none to move.
view Move(title: Str, from: Place, to: Place, on.done) {
  if Kind.all.any(kind => session.trip.allows(:move_item(kind, from, to))) {
    <section class="group">
      <h3 class="caption">{title}</h3>
      <div class="across">
        for kind in Kind.all {
          <StepButton
            aria-label="{title}: 1 {kind.one}"
            step={:move_item(kind, from, to)}
            on.done={on.done()}
          >
            "1 {kind.one}"
          </StepButton>
        }
      </div>
    </section>
  }
}
