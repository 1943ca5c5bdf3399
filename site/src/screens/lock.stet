// The phone spends most of a trip inside a wet oversuit. Locked, it can be read but not changed.
import icons { Icon }
import storage
import widgets/dialog
import ../parts/buttons { Button }
import ../parts/deepest { DeepestDrop }
import ../parts/hold { HoldButton }
import ../rules/gear { Kind }
import ../session

live lock = storage.slot("is-locked", false, area: :session)

// A reload counts too, so a tab that the phone has thrown away comes back locked.
task lock_when_put_away {
  run while session.trip.is_underground()

  loop {
    await Window.wait_for(["visibilitychange"])
    if not Window.is_visible() { @lock.set(true) }
  }
}

pub view LockButton() {
  <Button aria-label="Lock" on.tap={@lock.set(true)}><Icon name={icons.lock}/></Button>
}

pub view LockScreen() {
  if @lock.value {
    // Neither Escape nor a phone's Back button unlocks it.
    <dialog.AlertDialog class="locked" aria-label="Locked" on.close={@lock.set(true)}>
      <div class="contents">
        <DeepestDrop trip={session.trip}/>
        <section class="group">
          <h2 class="caption">"In the bags"</h2>
          <ul class="across">
            for kind in Kind.all {
              <li><b>"{session.trip.gear.count(kind, :bags)}"</b>{kind.title}</li>
            }
          </ul>
        </section>
        <HoldButton label="Unlock" on.hold={@lock.set(false)}/>
      </div>
    </dialog.AlertDialog>
  }
}
