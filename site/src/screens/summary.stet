// Back on the surface: what tomorrow's team needs to know.
import browser
import icons { Icon }
import widgets/toasts
import ../parts/buttons { Button }
import ../parts/deepest { DeepestDrop }
import ../parts/hold { HoldStep }
import ../parts/ledger_table { LedgerTable }
import ../parts/rope_tag { RopeTag }
import ../parts/topo { Topo }
import ../rules/gear { Gear }
import ../rules/report
import ../rules/place { Place }
import ../rules/words
import ../session

action copy_summary() {
  skip if running

  if await Clipboard.write(report.text(session.trip)) {
    toasts.show("The summary is copied.", kind: :success)
  } else {
    toasts.show("This browser wouldn't copy it. Save it as a file instead.", kind: :error)
  }
}

fn save_summary() {
  Files.download(File([report.text(session.trip)], "rigging-day-{session.trip.day}.txt"))
}

pub view Summary() {
  trip = session.trip

  <main class="sections">
    <div class="group">
      <p class="caption">"For tomorrow's team"</p>
      <h2 class="title">"{trip.cave}, day {trip.day}"</h2>
      <p class="headline">{report.headline(trip)}</p>
    </div>
    <Topo trip={trip}/>
    <Pile title="Back in the bags" gear={trip.gear} place={:bags}/>
    <DeepestDrop trip={trip}/>
    <Pile title="Written off" gear={trip.gear} place={:written_off}/>
    <LedgerTable gear={trip.gear}/>
    <div class="group">
      <div class="across">
        <Button on.tap={copy_summary()}><Icon name={icons.clipboard}/>"Copy as text"</Button>
        <Button on.tap={save_summary()}><Icon name={icons.download}/>"Save as a file"</Button>
      </div>
      <div class="across">
        <HoldStep label="Reopen the count" step={:reopen}/>
        <HoldStep label="Pack for day {trip.day + 1}" step={:next_day} is_primary={true}/>
      </div>
    </div>
  </main>
}

view Pile(title: Str, gear: Gear, place: Place) {
  hardware = words.hardware(kind => gear.count(kind, place))

  <section class="group pile">
    <h2 class="caption">{title}</h2>
    <ul>
      for line in gear.lines_at(place) {
        <li><RopeTag colour={line.colour}>{line.name()}</RopeTag></li>
      }
    </ul>
    if not hardware.is_empty() { <p>{hardware.join(", ")}</p> }
    if gear.has_nothing_at(place) { <p>"Nothing"</p> }
  </section>
}
