import icons { Icon }
import ../parts/buttons { Button }
import ../parts/typing_sheet { TypingSheet }
import ../rules/step { Step }
import ../session

pub view CaveName() {
  var is_editing = false

  <Button class="setting" aria-label="Rename the cave" on.tap={@is_editing = true}>
    <span><b>{session.trip.cave}</b>", day {session.trip.day}"</span>
    <Icon name={icons.pencil}/>
  </Button>
  if @is_editing { <NameSheet on.close={@is_editing = false}/> }
}

view NameSheet(on.close) {
  var old_name = session.trip.cave
  var name = session.trip.cave

  <TypingSheet
    title="Which cave?"
    step={() => Step.name_cave(if @name.is_blank() { @old_name } else { @name.trim() })}
    on.close={on.close()}
  >
    <input aria-label="Cave" maxlength="60" value={edit @name}/>
  </TypingSheet>
}
