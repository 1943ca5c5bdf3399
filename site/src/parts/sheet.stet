import widgets/dialog
import ../session
import ./presses
import ./unsaved { UnsavedNotice }

// A panel that comes up from the bottom of the screen, within reach of a thumb.
pub view Sheet(title: Str, on.close, children: view(), ...div) {
  // Escape and Back would reach it under the lock. What's been typed is kept by its caller.
  if session.is_locked { return }

  <dialog.Sheet
    side={:bottom}
    class="panel"
    aria-label={title}
    on.pointerdown={presses.note_landing(event)}
    on.close={on.close()}
  >
    <div class="contents" ...>
      <UnsavedNotice/>
      <h2 tabindex="-1" autofocus>{title}</h2>
      children()
    </div>
  </dialog.Sheet>
}
