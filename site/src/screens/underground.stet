// Underground, the deepest drop stays in sight above whatever else she's doing.
import ../parts/deepest { DeepestDrop }
import ../session
import ./counting { Counting }
import ./pitch_heading { PitchHeading }
import ./rigging { Rigging }

pub view Underground() {
  <main class="screen">
    <DeepestDrop trip={session.trip}/>
    <div class="pane">
      <PitchHeading pitch={session.trip.at} details={session.trip.pitches[session.trip.at]}/>
      if session.trip.stage == :going_down {
        <Rigging pitch={session.trip.at}/>
      } else {
        <Counting pitch={session.trip.at}/>
      }
    </div>
  </main>
}
