// Going down: gear goes from the bags on to a pitch.
import ../parts/buttons { Button, StepButton }
import ../parts/hold { HoldStep }
import ../rules/gear { Kind }
import ../rules/words { pitch_number }
import ../session
import ./corrections { Corrections }

pub view GoingDown(pitch: Size) {
  <div class="across tallies">
    for kind in Kind.all { <NumeralToRig kind={kind} pitch={pitch}/> }
  </div>
  <div class="actions">
    <Corrections pitch={pitch}/>
    <HoldStep label="Head out" step={:head_out}/>
    if pitch + 1 < session.trip.pitches.size {
      <Button class="primary" on.tap={session.visit(pitch + 1)}>
        "Down to {pitch_number(pitch + 1)}"
      </Button>
    } else {
      <HoldStep label="Next pitch" step={:add_pitch} is_primary={true}/>
    }
  </div>
}

view NumeralToRig(kind: Kind, pitch: Size) {
  live rigged = session.trip.gear.count(kind, :rigged(pitch))

  // Some may be marked as staying, if she has started out and then turned back down.
  live hanging = session.trip.gear.count_on(kind, pitch)
  live in_bags = session.trip.gear.count(kind, :bags)

  <div
    class="tally"
    role="group"
    aria-label="{kind.title}: {@hanging} here, {@in_bags} in the bags"
  >
    <StepButton
      class="numeral"
      aria-label="Rig one {kind.one}"
      step={:move_item(kind, :bags, :rigged(pitch))}
    >
      <span class="caption">{kind.title}</span>
      <b key={@hanging}>"{@hanging}"</b>
      <span class="does">
        if @in_bags == 0 { "run out" } else { "tap to rig" }
      </span>
      <small>"{@in_bags} in bags"</small>
    </StepButton>
    <StepButton
      aria-label="Take back one {kind.one}"
      step={:move_item(kind, if @rigged > 0 { :rigged(pitch) } else { :left(pitch) }, :bags)}
    >
      "−1"
    </StepButton>
  </div>
}
