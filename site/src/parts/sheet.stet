import widgets/dialog

// A panel that comes up from the bottom of the screen, within reach of a thumb.
pub view Sheet(title: Str, on.close, children: view(), ...div) {
  <dialog.Sheet side={:bottom} class="panel" aria-label={title} on.close={on.close()}>
    <div class="contents" ...>
      <h2 tabindex="-1" autofocus>{title}</h2>
      children()
    </div>
  </dialog.Sheet>
}
