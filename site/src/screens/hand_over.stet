// Gives the whole logbook to the next team's phone.
import ../parts/buttons { Button }
import ../parts/sheet { Sheet }
import ../parts/text_buttons { TextButtons }
import ../rules/handover
import ../rules/words
import ../session

pub view HandOverButton() {
  var is_open = false

  if session.days.is_empty() { return }

  <Button on.tap={@is_open = true}>"Hand over"</Button>
  if @is_open { <HandOverSheet on.close={@is_open = false}/> }
}

view HandOverSheet(on.close) {
  latest = session.days.last() else return

  <Sheet title="Hand over" on.close={on.close()}>
    <p>
      "This gives the whole logbook, up to the close of {words.day_title(latest.value)}. "
      "Nothing changes on this phone."
    </p>
    <p class="hint">"Send it to the next team, who tap Take over on their phone."</p>
    <TextButtons
      text={handover.write(session.days)}
      what="handover"
      file_name="handover-day-{latest.day}.txt"
    />
    <Button class="primary" on.tap={on.close()}>"Done"</Button>
  </Sheet>
}
