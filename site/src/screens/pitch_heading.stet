import icons { Icon }
import ../parts/buttons { Button }
import ../rules/words { pitch_number }
import ../session

pub view PitchHeading(pitch: Size) {
  <div class="pitch-heading">
    <h2><b>{pitch_number(pitch)}</b></h2>
    <Button aria-label="Pitch above" disabled={pitch == 0} on.tap={session.visit(pitch - 1)}>
      <Icon name={icons.chevron_up}/>
    </Button>
    <Button
      aria-label="Pitch below"
      disabled={pitch + 1 == session.trip.pitches.size}
      on.tap={session.visit(pitch + 1)}
    >
      <Icon name={icons.chevron_down}/>
    </Button>
  </div>
}
