import icons { Icon }
import ../parts/buttons { Button }
import ../parts/sheet { Sheet }
import ../session

pub view CaveName() {
  var is_editing = false

  <Button class="setting" aria-label="Rename the cave" on.tap={@is_editing = true}>
    <span><b>{session.trip.cave}</b>", day {session.trip.day}"</span>
    <Icon name={icons.pencil}/>
  </Button>
  if @is_editing { <NameSheet on.close={@is_editing = false}/> }
}

view NameSheet(on.close) {
  var name = session.trip.cave

  fn finish() {
    if not @name.is_blank() { session.record(:name_cave(@name.trim())) }
    on.close()
  }

  <Sheet title="Which cave?" on.close={finish()}>
    <form on.submit={finish()}>
      <input aria-label="Cave" maxlength="60" value={edit @name}/>
      <Button class="primary" on.tap={finish()}>"Done"</Button>
    </form>
  </Sheet>
}
