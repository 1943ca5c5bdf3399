import icons { Icon }
import ../session
import ./buttons { Button }
import ./hold { HoldButton }

pub view TopBar(children: view()) {
  <header id="top-bar">
    <div class="news">
      <h1 class.sr-only={not session.news.is_empty()}>"Rope Left in the Bags"</h1>
      <p role="status">{session.news}</p>
    </div>
    // No tap may change a closed trip, and the summary has no lock to stop one.
    if session.trip.stage == :closed {
      if session.can_redo { <HoldButton label="Redo" on.hold={session.redo_step()}/> }
      <HoldButton label="Undo" disabled={not session.can_undo} on.hold={session.undo_step()}/>
    } else {
      if session.can_redo {
        <Button aria-label="Redo" on.tap={session.redo_step()}><Icon name={icons.redo_2}/></Button>
      }
      <Button disabled={not session.can_undo} on.tap={session.undo_step()}>"Undo"</Button>
    }
    children()
  </header>
}
