// The phone spends most of a trip inside a wet oversuit. Locked, it can be read but not changed.
import icons { Icon }
import widgets/dialog
import ../parts/buttons { Button }
import ../parts/deepest { DeepestDrop }
import ../parts/hold { HoldButton }
import ../parts/unsaved { UnsavedNotice }
import ../rules/gear { Kind }
import ../session

// A reload counts too, so a tab that the phone has thrown away comes back locked.
task lock_when_put_away {
  run while session.trip.is_underground()

  loop {
    await Window.wait_for(["visibilitychange"])
    if not Window.is_visible() { session.set_locked(true) }
  }
}

pub view LockButton() {
  <Button aria-label="Lock" on.tap={session.set_locked(true)}><Icon name={icons.lock}/></Button>
}

pub view LockScreen() {
  if session.is_locked {
    // Neither Escape nor a phone's Back button unlocks it.
    <dialog.AlertDialog class="locked" aria-label="Locked" on.close={session.set_locked(true)}>
      <div class="contents">
        <UnsavedNotice/>
        <DeepestDrop trip={session.trip}/>
        <section class="group">
          <h2 class="caption">"In the bags"</h2>
          <ul class="across">
            for kind in Kind.all {
              <li><b>"{session.trip.gear.count(kind, :bags)}"</b>{kind.title}</li>
            }
          </ul>
        </section>
        <HoldButton label="Unlock" on.hold={session.set_locked(false)}/>
      </div>
    </dialog.AlertDialog>
  }
}
