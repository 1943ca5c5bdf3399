// What a press counts as. The controls only pass their events here, and act on the answer.
//
// A thumb is still down when its hold ends, and anything may have come under it by then: a tab, a
// sheet's backdrop, or the gap between two buttons. So presses are followed over the whole page.
// One press is heard in this order, which the functions below are in too:
//
//   Event              Heard by               Which calls
//   1  pointerdown     the window             begin_press
//   2                  a HoldButton           begins_hold
//   3                  PressGuard or a Sheet  note_landing
//   4  pointermove     a HoldButton           has_slid_off
//   5  hold_time ends  a HoldButton           note_end_of_hold
//   6  pointerup       PressGuard             note_lift
//   7  mousedown       the window             stop_if_stray (a mouse's comes straight after 3)
//   8  mouseup         a keypad               is_meant_as_tap
//   9  click           the window             stop_if_stray
//   10                 a Button               accept_tap
//                      or a HoldButton        cannot_hold
//
// A keyboard's press is only a click, so it starts at 9.
import browser

pub const hold_time = 700ms
const bounce_time = 200ms
const thumb_pixels = 48.0

data Touch { x: F64, y: F64, ms: F64 }

// A screen reader's press is weightless. A lift is what's left of a press once its hold has ended.
data Press { is_weightless: Bool, landing: Touch? = none, is_lift: Bool = false }

// A shivering thumb lands twice, whether its first press was a hold or a tap.
type Bounce = after_hold | after_tap

// This is the press that's under way, or else the last one.
var press = Press { is_weightless: true }
var has_hold_ended = false

// A bounce is measured from these: each lift since the last hold ended, and the last tap to count.
var lifts: List<Touch> = []
var last_tap: Touch? = none

pub view PressGuard(children: view()) {
  <div
    on.mount={listen()}
    on.pointerdown={note_landing(event)}
    on.pointerup={note_lift(event)}
    on.pointercancel={note_lift(event)}
  >
    children()
  </div>
}

// These hear an event before any control does. They read no time, since a page test's clock doesn't
// reach the browser's own events.
fn listen() {
  window.on_pointerdown(event => begin_press(event), capture: true)
  window.on_mousedown(event => stop_if_stray(event), capture: true)
  window.on_click(event => stop_if_stray(event), capture: true)
}

fn begin_press(landing: browser.PointerEvent) {
  // Chromium passes a screen reader off as a mouse, but a real one's button has pressure.
  @press = Press { is_weightless: landing.pointer_type == "mouse" and landing.pressure == 0.0 }

  // A second finger can land while the first has yet to lift.
  if landing.is_primary { @has_hold_ended = false }
}

pub fn begins_hold(landing: PointerEvent) -> Bool {
  is_main_button(landing) and bounce(touch_of(landing)) is none
}

// A pointerdown doesn't leave a dialog, so a Sheet has to call this as well as PressGuard.
pub fn note_landing(landing: PointerEvent) { @press.landing = touch_of(landing) }

pub fn has_slid_off(move: PointerEvent) -> Bool {
  not (0.0 <= move.x <= move.width and 0.0 <= move.y <= move.height)
}

// The hold has lasted long enough to act, and the thumb is still down.
pub fn note_end_of_hold() { (@has_hold_ended, @lifts) = (true, []) }

fn note_lift(release: PointerEvent) {
  if not @has_hold_ended { return }
  @lifts.push(touch_of(release))
  @press.is_lift = true
}

// Keeps a hold's lift, and its bounce, from every control. That bounce is known by when it landed,
// however long it then stayed down. A tap's bounce is left for the buttons to refuse.
fn stop_if_stray(event: MouseEvent) {
  if is_from_keyboard(event.detail) { return }
  if @press.is_lift or (@press.landing is some(landing) and bounce(landing) == :after_hold) {
    event.prevent_default()
    event.stop_propagation()
  }
}

// A bounce may have been meant, as in typing 22 quickly, but a hold's lift never is.
pub fn is_meant_as_tap(release: PointerEvent) -> Bool {
  is_main_button(release) and not @press.is_lift
}

// Returns false for a bounce. A tap that counts is remembered, since it may bounce in its turn.
pub fn accept_tap(click: PointerEvent) -> Bool {
  if is_from_keyboard(click.click_count) { return true }
  if bounce(touch_of(click)) is not none { return false }

  @last_tap = touch_of(click)
  true
}

// Whether a click is from a keyboard or a screen reader, which are asked to confirm instead.
pub fn cannot_hold(click: PointerEvent) -> Bool {
  is_from_keyboard(click.click_count) or @press.is_weightless
}

// Which kind of bounce a touch is, if it's one at all.
fn bounce(touch: Touch) -> Bounce? {
  if @lifts.any(lift => touch.is_soon_and_near(lift)) { return :after_hold }
  if touch.is_soon_and_near(try @last_tap) { :after_tap } else { none }
}

fn Touch.is_soon_and_near(self, earlier: Touch) -> Bool {
  is_near = (@x - earlier.x).abs() < thumb_pixels and (@y - earlier.y).abs() < thumb_pixels
  is_near and @ms - earlier.ms < F64(bounce_time.ms())
}

fn is_from_keyboard(click_count: Int) -> Bool { click_count == 0 }

fn is_main_button(event: PointerEvent) -> Bool { event.button == 0 }

fn touch_of(event: PointerEvent) -> Touch {
  Touch { x: event.client_x, y: event.client_y, ms: event.time_stamp }
}
