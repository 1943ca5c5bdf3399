import ../rules/entry
import ../rules/length { Allowance, in_metres }
import ../session
import ./buttons { Button }
import ./keypad { KeypadSheet }

pub view KnotAllowance() {
  var is_editing = false

  <Button class="setting" on.tap={@is_editing = true}>
    <span>"Allowance for knots "</span><b>{in_metres(session.trip.allowance)}</b>
  </Button>
  if @is_editing { <AllowanceSheet on.close={@is_editing = false}/> }
}

view AllowanceSheet(on.close) {
  var typed = ""
  live allowance: Allowance? = if entry.metres(@typed) is some(metres) {
    Allowance.of(metres)
  } else {
    none
  }

  <KeypadSheet
    title="Allowance for knots"
    typed={edit @typed}
    accept="Set"
    can_accept={@allowance is not none}
    on.accept={session.record(:set_allowance(@allowance else return))}
    on.close={on.close()}
  >
    <p class="outcome">"The rope that one drop uses up in its knots, its loops and its tail."</p>
  </KeypadSheet>
}
