// The phone's own keyboard is too small for cold thumbs, so numbers are typed on this one.
import icons { Icon }
import ../rules/entry
import ./buttons { Button }
import ./presses
import ./sheet { Sheet }

// `children` go between the number and the keys, to say what the number would do.
pub view KeypadSheet(
  title: Str,
  edit typed: Text,
  accept: Str,
  can_accept: Bool,
  is_length: Bool = true,
  on.accept,
  on.close,
  children: view(),
) {
  var is_tap_ignored = false

  fn enter(number: Str) { (@typed, @is_tap_ignored) = (number, false) }

  // A tap counts as ignored until its key takes it, a moment later. That covers each way of
  // dropping a bounce, even Stet's own, which lets nothing hear the click.
  fn note_release(event: PointerEvent) {
    is_on_key = not event.target_is_self
    if is_on_key and presses.is_meant_as_tap(event) { @is_tap_ignored = true }
  }

  fn finish() {
    on.accept()
    on.close()
  }

  // A real keyboard works too. The focus moves so that Enter accepts the number.
  fn type_key(event: KeyEvent) {
    if event.ctrl or event.alt or event.meta { return }
    number = entry.with_key(@typed, event.key) else return
    if number.has('.') and not is_length { return }
    enter(number)
    Window.focus("accept-number")
  }

  <Sheet title={title} on.close={on.close()} on.keydown={type_key(event)}>
    <p class="ignored" role="status">
      if @is_tap_ignored { <span class="alarm">"A quick second tap was ignored"</span> }
    </p>
    <output class="typed" class.blank={@typed.is_empty()}>
      if @typed.is_empty() { "–" } else { {@typed} }
      if is_length { <span>" m"</span> }
    </output>
    children()
    <div class="keys" on.mouseup={note_release(event)}>
      for digit in 1..=9 {
        <Button on.tap={enter(entry.with_digit(@typed, digit))}>"{digit}"</Button>
      }
      <Button aria-label="Point" disabled={not is_length} on.tap={enter(entry.with_point(@typed))}>
        "."
      </Button>
      <Button on.tap={enter(entry.with_digit(@typed, 0))}>"0"</Button>
      <Button aria-label="Erase" on.tap={enter(entry.erased(@typed))}>
        <Icon name={icons.delete}/>
      </Button>
    </div>
    <div class="across">
      <Button on.tap={on.close()}>"Cancel"</Button>
      <Button id="accept-number" class="primary" disabled={not can_accept} on.tap={finish()}>
        {accept}
      </Button>
    </div>
  </Sheet>
}
