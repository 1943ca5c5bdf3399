// Underground, the deepest drop stays above whatever else she's doing.
import widgets/tabs
import ../parts/buttons { Button }
import ../parts/deepest { DeepestDrop }
import ../parts/topo { Topo }
import ../rules/words { pitch_number }
import ../session
import ./bags { Bags }
import ./coming_out { ComingOut, RopesToCount, WayOut }
import ./going_down { GoingDown }
import ./pitch_heading { PitchHeading, PitchNotes }
import ./pitch_ropes { PitchRopes }

table Pane | label: Str {
  pitch    | "Pitch"
  bags     | "Bags"
  cave     | "Cave"
}

pub view Underground() {
  var pane = Pane.pitch

  <main class="screen">
    <DeepestDrop trip={session.trip}/>
    <tabs.Panel id="panes" class="pane" key={@pane}>
      match @pane {
        :pitch => <AtPitch pitch={session.trip.at}/>
        :bags => <Bags/>
        :cave => <Cave on.choose={@pane = :pitch}/>
      }
    </tabs.Panel>
    <tabs.Tabs
      id="panes"
      class="panes"
      aria-label="Show"
      items={Pane.all}
      selected={@pane}
      on.select={@pane = value}
    >
      view label(choice) { {choice.label} }
    </tabs.Tabs>
  </main>
}

view AtPitch(pitch: Size) {
  live is_going_down = session.trip.stage == :going_down

  <PitchHeading pitch={pitch} details={session.trip.pitches[pitch]}/>
  if not @is_going_down { <WayOut pitch={pitch}/> }

  // Only these can grow, so they scroll, and the numerals and the buttons stay in sight.
  <div class="details" key={pitch}>
    <PitchNotes pitch={pitch}/>
    if @is_going_down { <PitchRopes pitch={pitch}/> } else { <RopesToCount pitch={pitch}/> }
  </div>
  if @is_going_down { <GoingDown pitch={pitch}/> } else { <ComingOut pitch={pitch}/> }
}

view Cave(on.choose) {
  fn go_to(pitch: Size) {
    session.visit(pitch)
    on.choose()
  }

  <h2 class="caption">{words.day_title(session.trip)}</h2>
  <Topo trip={session.trip}>
    view beside(pitch) {
      <Button aria-label="Go to {pitch_number(pitch)}" on.tap={go_to(pitch)}>"Go"</Button>
    }
  </Topo>
}
