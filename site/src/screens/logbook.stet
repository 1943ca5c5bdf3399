// The closed days, to read and not to change.
import icons { Icon }
import ../parts/buttons { Button }
import ../parts/closed_day { DayAsText, DayDetails, Headline }
import ../parts/more_below { MoreBelow }
import ../parts/sheet { Sheet }
import ../rules/report
import ../rules/trip { Trip }
import ../rules/words
import ../session
import ./hand_over { HandOverButton }

pub view LogbookButton() {
  var is_open = false

  <Button on.tap={@is_open = true}>"Logbook"</Button>
  if @is_open { <LogbookSheet on.close={@is_open = false}/> }
}

view LogbookSheet(on.close) {
  <Sheet title="Logbook" on.close={on.close()}>
    if session.days.is_empty() {
      <p class="hint">"There are no days yet. Closing a trip enters its day here."</p>
    } else {
      <p class="in-all">{report.written_off_in_all(session.days)}</p>
      <div class="group days">
        for at, day in reverse session.days key at { <DayButton day={day.value}/> }
      </div>
    }
    <div class="across foot">
      <HandOverButton/>
      <Button class="primary" on.tap={on.close()}>"Close"</Button>
    </div>
  </Sheet>
}

view DayButton(day: Trip) {
  var is_open = false

  <Button class="setting" on.tap={@is_open = true}>
    <span>{words.day_title(day)}</span>
    <Icon name={icons.chevron_right}/>
  </Button>
  if @is_open { <DaySheet day={day} on.close={@is_open = false}/> }
}

view DaySheet(day: Trip, on.close) {
  <Sheet title={words.day_title(day)} on.close={on.close()}>
    <Headline trip={day}/>
    <div class="sections"><DayDetails trip={day}/></div>
    <MoreBelow><DayAsText trip={day}/></MoreBelow>
    <div class="across foot">
      <Button class="primary" on.tap={on.close()}>"Back to the logbook"</Button>
    </div>
  </Sheet>
}
