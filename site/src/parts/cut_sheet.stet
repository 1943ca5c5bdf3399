import ../rules/entry
import ../rules/gear { Line }
import ../rules/length { in_metres }
import ../rules/words { whereabouts }
import ../session
import ./keypad { KeypadSheet }

pub view CutSheet(line: Line, on.close) {
  var typed = ""
  live offcut = entry.length_of(@typed)

  <KeypadSheet
    title="How much came off {line.name()}?"
    typed={edit @typed}
    accept="Note the cut"
    can_accept={@offcut is some(offcut) and session.trip.allows(:cut(line.id, offcut))}
    on.accept={session.record(:cut(line.id, @offcut else return))}
    on.close={on.close()}
  >
    match @offcut {
      none => <p class="outcome">"The length that you cut off goes in the bags."</p>
      some(offcut) if offcut < line.length => <p class="outcome">
        "{in_metres(line.length - offcut)} {whereabouts(line.place)}, "
        "and {in_metres(offcut)} in the bags."
      </p>
      some(_) => <p class="outcome alarm">"It has to be less than {in_metres(line.length)}."</p>
    }
  </KeypadSheet>
}
