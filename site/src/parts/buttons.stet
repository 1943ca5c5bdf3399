// Buttons that resist stray taps.
import ../rules/step { Step }
import ../rules/taps { Tap }
import ../session

var last_tap: Tap? = none

// A thumb is still down when its hold ends, and lifting it mustn't tap whatever is under it by
// then.
var is_lifting = false

pub fn ignore_lift() { @is_lifting = true }

fn tap_of(event: PointerEvent) -> Tap {
  Tap { x: event.client_x, y: event.client_y, ms: event.time_stamp }
}

// A thumb can bounce after a hold, as it can after a tap.
fn note_lift(event: PointerEvent) {
  if @is_lifting { @last_tap = tap_of(event) }
}

fn accepts(event: PointerEvent) -> Bool {
  is_from_keyboard = event.click_count == 0
  if is_from_keyboard { return true }
  if replace(edit @is_lifting, false) { return false }

  tap = tap_of(event)
  if @last_tap is some(earlier) and tap.is_bounce_of(earlier) { return false }
  @last_tap = tap
  true
}

pub view Button(on.tap, children: view(), ...button) {
  <button
    type="button"
    on.pointerdown={@is_lifting = false}
    on.pointerup={note_lift(event)}
    on.click={if accepts(event) { on.tap() }}
    ...
  >
    children()
  </button>
}

// A button that takes one step, and is disabled whenever the rules would refuse it.
pub view StepButton(step: Step, on.done, children: view(), ...button) {
  fn take_step() {
    session.record(step)
    on.done()
  }

  <Button disabled={not session.trip.allows(step)} on.tap={take_step()} ...>children()</Button>
}
