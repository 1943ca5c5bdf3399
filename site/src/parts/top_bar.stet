import icons { Icon }
import ../session
import ./buttons { Button }

pub view TopBar(children: view()) {
  <header id="top-bar">
    <div class="news">
      <h1 class.sr-only={not session.news.is_empty()}>"Rope Left in the Bags"</h1>
      <p role="status">{session.news}</p>
    </div>
    if session.can_redo {
      <Button aria-label="Redo" on.tap={session.redo_step()}><Icon name={icons.redo_2}/></Button>
    }
    <Button disabled={not session.can_undo} on.tap={session.undo_step()}>"Undo"</Button>
    children()
  </header>
}
