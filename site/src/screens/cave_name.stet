import icons { Icon }
import ../parts/buttons { Button }
import ../parts/sheet { Sheet }
import ../rules/step { Step }
import ../session

pub view CaveName() {
  var is_editing = false

  <Button class="setting" aria-label="Rename the cave" on.tap={@is_editing = true}>
    <span><b>{session.trip.cave}</b>", day {session.trip.day}"</span>
    <Icon name={icons.pencil}/>
  </Button>
  if @is_editing { <NameSheet on.close={@is_editing = false}/> }
}

view NameSheet(on.close) {
  var old_name = session.trip.cave
  var name = session.trip.cave
  var is_recorded = false

  fn save() {
    kept = if @name.is_blank() { @old_name } else { @name.trim() }
    step = Step.name_cave(kept)
    if @is_recorded { session.amend(step) } else { @is_recorded = session.record(step) }
  }

  <Sheet title="Which cave?" on.close={on.close()}>
    <form on.input={save()} on.submit={on.close()}>
      <input aria-label="Cave" maxlength="60" value={edit @name}/>
      <Button class="primary" on.tap={on.close()}>"Done"</Button>
    </form>
  </Sheet>
}
