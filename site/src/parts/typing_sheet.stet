import ../rules/step { Step }
import ../session
import ./buttons { Button }
import ./sheet { Sheet }

// A sheet of text fields that's saved at every key, and takes one Undo for all of them. `step` is a
// function so that it reads the fields as they are now, and not as they were last drawn.
pub view TypingSheet(title: Str, step: fn() -> Step, on.close, children: view()) {
  var is_recorded = false

  fn save() {
    if @is_recorded { session.amend(step()) } else { @is_recorded = session.record(step()) }
  }

  <Sheet title={title} on.close={on.close()}>
    <form on.input={save()} on.submit={on.close()}>
      children()
      <Button class="primary" on.tap={on.close()}>"Done"</Button>
    </form>
  </Sheet>
}
