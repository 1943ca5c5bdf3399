// A thumb is still down when its hold ends, and anything may have come under it by then: a tab, a
// sheet's backdrop, or the gap between two buttons. So presses are followed over the whole page.
import browser
import ../rules/taps { Tap }

// A screen reader's press is weightless. The lift and the bounce are those that follow a hold.
type Press = ordinary | weightless | lift | bounce

var latest = Press.weightless
var is_lifting = false
var lifts: List<Tap> = []
var last_tap: Tap? = none

pub fn ignore_lift() { (@is_lifting, @lifts) = (true, []) }

pub fn is_lift() -> Bool { @latest == :lift }

// Whether a click is from a keyboard or a screen reader.
pub fn cannot_hold(click: PointerEvent) -> Bool { click.click_count == 0 or @latest == :weightless }

pub fn note_tap(event: PointerEvent) { @last_tap = tap_of(event) }

pub fn is_bounce(event: PointerEvent) -> Bool {
  is_near_lift(event) or (@last_tap is some(earlier) and tap_of(event).is_bounce_of(earlier))
}

fn is_near_lift(event: PointerEvent) -> Bool {
  @lifts.any(earlier => tap_of(event).is_bounce_of(earlier))
}

fn tap_of(event: PointerEvent) -> Tap {
  Tap { x: event.client_x, y: event.client_y, ms: event.time_stamp }
}

pub view PressGuard(children: view()) {
  <div
    on.mount={listen()}
    on.pointerdown={note_landing(event)}
    on.pointerup={note_lift(event)}
    on.pointercancel={note_lift(event)}
  >
    children()
  </div>
}

// A hold's bounce is known by when it lands, however long it then stays down.
pub fn note_landing(event: PointerEvent) {
  if is_near_lift(event) { @latest = :bounce }
}

fn note_lift(event: PointerEvent) {
  if not @is_lifting { return }
  @lifts.push(tap_of(event))
  @latest = :lift
}

// These hear an event before any control does. They read no time, since a page test's clock doesn't
// reach the browser's own events.
fn listen() {
  window.on_pointerdown(event => begin_press(event), capture: true)
  window.on_mousedown(event => stop_if_stray(event), capture: true)
  window.on_click(event => stop_if_stray(event), capture: true)
}

fn begin_press(landing: browser.PointerEvent) {
  // Chromium passes a screen reader off as a mouse, but a real one's button has pressure.
  is_weightless = landing.pointer_type == "mouse" and landing.pressure == 0.0
  @latest = if is_weightless { :weightless } else { :ordinary }

  // A second finger can land while the first has yet to lift.
  if landing.is_primary { @is_lifting = false }
}

fn stop_if_stray(event: MouseEvent) {
  is_from_keyboard = event.detail == 0
  if is_from_keyboard or @latest is :ordinary | :weightless { return }
  event.prevent_default()
  event.stop_propagation()
}
