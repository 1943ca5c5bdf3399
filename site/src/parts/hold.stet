import widgets/dialog
import ../rules/step { Step }
import ../session
import ./presses { hold_time }

// A button for a large step, which has to be held down. A keyboard or a screen reader can't hold
// it, so they're asked to confirm instead.
pub view HoldButton(label: Str, is_primary: Bool = false, disabled: Bool = false, on.hold) {
  var is_held = false
  var is_asking = false
  var was_let_go = false

  // A task stops when its button goes. An action would carry on, with no way to let go of it.
  task hold {
    run while @is_held

    @was_let_go = false
    await sleep(hold_time)
    presses.note_end_of_hold()
    await on.hold()
    @is_held = false
  }

  task ask {
    run while @is_asking

    if await dialog.confirm("{label}?", accept: "Yes") { await on.hold() }
    @is_asking = false
  }

  task give_up_when_put_away {
    run while @is_held or @is_asking

    await Window.wait_for(["visibilitychange"])
    (@is_held, @is_asking) = (false, false)
  }

  fn let_go() {
    if @is_held { @was_let_go = true }
    @is_held = false
  }

  <button
    type="button"
    class="hold two-lines"
    class.primary={is_primary}
    class.holding={@is_held}
    style.--hold-time="{hold_time.ms()}ms"
    aria-label={label}
    disabled={disabled}
    on.pointerdown={if not disabled and presses.begins_hold(event) { @is_held = true }}
    on.pointermove={if presses.has_slid_off(event) { let_go() }}
    on.pointerup={let_go()}
    on.pointercancel={let_go()}
    on.contextmenu={event.prevent_default()}
    on.click={if presses.cannot_hold(event) { (@is_asking, @was_let_go) = (true, false) }}
  >
    <span>{label}</span>
    <small>
      if @was_let_go { "hold it longer" } else { "hold" }
    </small>
  </button>
}

pub view HoldStep(label: Str, step: Step, is_primary: Bool = false) {
  // The key drops a hold if the button comes to mean another step, or the screen is locked.
  <HoldButton
    key={(step, session.is_locked)}
    label={label}
    is_primary={is_primary}
    disabled={not session.trip.allows(step)}
    on.hold={session.record(step)}
  />
}
