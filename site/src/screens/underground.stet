// Underground, the deepest drop stays above whatever else she's doing.
import widgets/tabs
import ../parts/deepest { DeepestDrop }
import ../session
import ./bags { Bags }
import ./counting { Counting }
import ./pitch_heading { PitchHeading }
import ./rigging { Rigging }

table Pane | label: Str {
  pitch    | "Pitch"
  bags     | "Bags"
}

pub view Underground() {
  var pane = Pane.pitch

  <main class="screen">
    <DeepestDrop trip={session.trip}/>
    <tabs.Panel id="panes" class="pane" key={@pane}>
      match @pane {
        :pitch => <AtPitch pitch={session.trip.at}/>
        :bags => <Bags/>
      }
    </tabs.Panel>
    <tabs.Tabs
      id="panes"
      class="panes"
      aria-label="Show"
      items={Pane.all}
      selected={@pane}
      on.select={@pane = value}
    >
      view label(choice) { {choice.label} }
    </tabs.Tabs>
  </main>
}

view AtPitch(pitch: Size) {
  <PitchHeading pitch={pitch} details={session.trip.pitches[pitch]}/>
  if session.trip.stage == :going_down {
    <Rigging pitch={pitch}/>
  } else {
    <Counting pitch={pitch}/>
  }
}
