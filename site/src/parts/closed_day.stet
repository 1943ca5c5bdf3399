// A closed day, as the summary and the logbook both show it.
import ../rules/gear { Gear }
import ../rules/place { Place }
import ../rules/report
import ../rules/trip { Trip }
import ../rules/words
import ./deepest { DeepestDrop }
import ./ledger_table { LedgerTable }
import ./rope_tag { RopeTag }
import ./text_buttons { TextButtons }
import ./topo { Topo }

pub view Headline(trip: Trip) { <p class="headline">{report.headline(trip)}</p> }

pub view DayDetails(trip: Trip) {
  <Topo trip={trip}/>
  <Pile title="Back in the bags" gear={trip.gear} place={:bags}/>
  <DeepestDrop trip={trip}/>
  <Pile title="Written off" gear={trip.gear} place={:written_off}/>
  <LedgerTable gear={trip.gear}/>
}

pub view DayAsText(trip: Trip) {
  <TextButtons text={report.text(trip)} what="summary" file_name="rigging-day-{trip.day}.txt"/>
}

view Pile(title: Str, gear: Gear, place: Place) {
  hardware = words.hardware(kind => gear.count(kind, place))

  <section class="group pile">
    <h2 class="caption">{title}</h2>
    <ul>
      for line in gear.lines_at(place) {
        <li><RopeTag colour={line.colour}>{line.name()}</RopeTag></li>
      }
    </ul>
    if not hardware.is_empty() { <p>{hardware.join(", ")}</p> }
    if gear.has_nothing_at(place) { <p>"Nothing"</p> }
  </section>
}
