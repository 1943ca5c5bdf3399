// The phone's own keyboard is too small for cold thumbs, so numbers are typed on this one.
import icons { Icon }
import ../rules/entry
import ./buttons { Button }
import ./sheet { Sheet }

// `children` go between the number and the keys, to say what the number would do.
pub view KeypadSheet(
  title: Str,
  edit typed: Text,
  accept: Str,
  can_accept: Bool,
  is_length: Bool = true,
  on.accept,
  on.close,
  children: view(),
) {
  fn finish() {
    on.accept()
    on.close()
  }

  // A real keyboard works too. The focus moves so that Enter accepts the number.
  fn type_key(event: KeyEvent) {
    if event.ctrl or event.alt or event.meta { return }
    number = entry.with_key(@typed, event.key) else return
    if number.has('.') and not is_length { return }
    @typed = number
    Window.focus("accept-number")
  }

  <Sheet title={title} on.close={on.close()} on.keydown={type_key(event)}>
    <output class="typed" class.blank={@typed.is_empty()}>
      if @typed.is_empty() { "–" } else { {@typed} }
      if is_length { <span>" m"</span> }
    </output>
    children()
    <div class="keys">
      for digit in 1..=9 {
        <Button on.tap={@typed = entry.with_digit(@typed, digit)}>"{digit}"</Button>
      }
      <Button
        aria-label="Point"
        disabled={not is_length}
        on.tap={@typed = entry.with_point(@typed)}
      >
        "."
      </Button>
      <Button on.tap={@typed = entry.with_digit(@typed, 0)}>"0"</Button>
      <Button aria-label="Erase" on.tap={@typed = entry.erased(@typed)}>
        <Icon name={icons.delete}/>
      </Button>
    </div>
    <div class="across">
      <Button on.tap={on.close()}>"Cancel"</Button>
      <Button id="accept-number" class="primary" disabled={not can_accept} on.tap={finish()}>
        {accept}
      </Button>
    </div>
  </Sheet>
}
