// Underground, the deepest drop stays in sight above whatever else she's doing.
import ../parts/deepest { DeepestDrop }
import ../session
import ./pitch_heading { PitchHeading }
import ./rigging { Rigging }

pub view Underground() {
  <main class="screen">
    <DeepestDrop trip={session.trip}/>
    <div class="pane">
      <PitchHeading pitch={session.trip.at} details={session.trip.pitches[session.trip.at]}/>
      <Rigging pitch={session.trip.at}/>
    </div>
  </main>
}
