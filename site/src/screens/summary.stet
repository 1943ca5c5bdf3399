// Back on the surface: what tomorrow's team needs to know.
import ../parts/closed_day { DayAsText, DayDetails, Headline }
import ../parts/hold { HoldStep }
import ../rules/words
import ../session
import ./hand_over { HandOverButton }
import ./logbook { LogbookButton }
import ./take_over { TakeOverButton }

pub view Summary() {
  trip = session.trip

  <main class="sections">
    <div class="group">
      <p class="caption">"For tomorrow's team"</p>
      <h2 class="title">{words.day_title(trip)}</h2>
      <Headline trip={trip}/>
    </div>
    <DayDetails trip={trip}/>
    <div class="group">
      <DayAsText trip={trip}/>
      <div class="across"><LogbookButton/><HandOverButton/><TakeOverButton/></div>
      <div class="across">
        <HoldStep label="Reopen the count" step={:reopen}/>
        <HoldStep label="Pack for day {trip.day + 1}" step={:next_day} is_primary={true}/>
      </div>
    </div>
  </main>
}
