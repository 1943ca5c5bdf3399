// Buttons that resist stray taps.
import ../rules/step { Step }
import ../session
import ./presses

pub view Button(on.tap, children: view(), ...button) {
  <button type="button" on.click={if presses.accept_tap(event) { on.tap() }} ...>
    children()
  </button>
}

// A button that takes one step, and is disabled whenever the rules would refuse it.
pub view StepButton(step: Step, on.done, children: view(), ...button) {
  fn take_step() {
    session.record(step)
    on.done()
  }

  <Button disabled={not session.trip.allows(step)} on.tap={take_step()} ...>children()</Button>
}
