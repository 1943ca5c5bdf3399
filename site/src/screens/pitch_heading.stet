// Which pitch she's at, with its name, its depth and a note for the next team.
import icons { Icon }
import ../parts/buttons { Button }
import ../parts/keypad { KeypadSheet }
import ../parts/typing_sheet { TypingSheet }
import ../parts/unbroken { Unbroken }
import ../rules/entry
import ../rules/length { in_metres }
import ../rules/step { Pitch, Step }
import ../rules/words { pitch_number }
import ../session

pub view PitchHeading(pitch: Size, details: Pitch) {
  var is_naming = false
  var is_measuring = false

  <div class="pitch-heading">
    <h2>
      <Button aria-label="{pitch_number(pitch)}: name and note" on.tap={@is_naming = true}>
        <b>{pitch_number(pitch)}</b>
        if details.name.is_empty() {
          <Icon name={icons.pencil}/>
        } else {
          <span>{details.name}</span>
        }
      </Button>
    </h2>
    <Button class="depth" on.tap={@is_measuring = true}>
      if details.depth is some(depth) { {in_metres(depth)} } else { "Depth?" }
    </Button>
    <Button aria-label="Pitch above" disabled={pitch == 0} on.tap={session.visit(pitch - 1)}>
      <Icon name={icons.chevron_up}/>
    </Button>
    <Button
      aria-label="Pitch below"
      disabled={pitch + 1 == session.trip.pitches.size}
      on.tap={session.visit(pitch + 1)}
    >
      <Icon name={icons.chevron_down}/>
    </Button>
  </div>
  if @is_naming {
    <NoteSheet pitch={pitch} details={details} on.close={@is_naming = false}/>
  }
  if @is_measuring {
    <DepthSheet pitch={pitch} details={details} on.close={@is_measuring = false}/>
  }
}

pub view PitchNotes(pitch: Size) {
  note = session.trip.pitches[pitch].note

  // The note is last, so that a long one can't push these out of sight.
  if session.trip.stage == :going_down and words.reminder(session.trip, pitch) is some(reminder) {
    <p class="hint reminder"><Unbroken text={reminder}/></p>
  }
  if words.warning(session.trip, pitch) is some(warning) { <p class="alarm">{warning}</p> }
  if not note.is_empty() { <p class="note">{note}</p> }
}

view NoteSheet(pitch: Size, details: Pitch, on.close) {
  var name = details.name
  var note = details.note

  fn described() -> Pitch { Pitch { ..details, name: @name.trim(), note: @note.trim() } }

  <TypingSheet
    title="About {pitch_number(pitch)}"
    step={() => Step.describe_pitch(pitch, described())}
    on.close={on.close()}
  >
    <label>"Name" <input maxlength="40" value={edit @name}/></label>
    <label>"Note for tomorrow's team" <textarea value={edit @note}></textarea></label>
  </TypingSheet>
}

view DepthSheet(pitch: Size, details: Pitch, on.close) {
  var typed = ""
  live depth = entry.length_of(@typed)

  <KeypadSheet
    title="How deep is {pitch_number(pitch)}?"
    typed={edit @typed}
    accept={if @typed.is_empty() { "Don't know" } else { "Set" }}
    can_accept={@typed.is_empty() or @depth is not none}
    on.accept={session.record(:describe_pitch(pitch, Pitch { ..details, depth: @depth }))}
    on.close={on.close()}
  >
    <p class="outcome">"A guess will do. Ropes that won't reach are marked when you pick one."</p>
  </KeypadSheet>
}
