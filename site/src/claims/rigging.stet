// Claims of what a pitch remembers of its rigging, and when it says so. The code is in
// rules/rigging.stet.
import ../rules/gear { Kind }
import ../rules/rigging as last_rigging { Strand }
import ../rules/step { Step }
import ../rules/trip { Trip }
import ../rules/words
import ./day_number { has_a_tomorrow }
import ./stocktake { hardware_where, is_roped }

pub proof fn heading_out_remembers_a_roped_pitch(trip: Trip, pitch: Size, kind: Kind) {
  require trip.stage == :going_down and is_roped(trip.gear, pitch)
  claim trip.after(:head_out).last_rigging(pitch) is some(rigging)
    and rigging.ropes
      == trip.gear.lines_on(pitch).map(line => Strand { colour: line.colour, length: line.length })
    and rigging.count(kind)
      == hardware_where(trip.gear, kind, place => place == :rigged(pitch) or place == :left(pitch))
}

pub proof fn nothing_else_changes_what_a_pitch_remembers(trip: Trip, step: Step, pitch: Size) {
  require step != :change_cave and not (step == :head_out and is_roped(trip.gear, pitch))
  require has_a_tomorrow(trip) and pitch < trip.after(step).pitches.size
  claim trip.after(step).last_rigging(pitch) == trip.last_rigging(pitch)
}

pub proof fn another_cave_remembers_nothing(trip: Trip, pitch: Size) {
  require trip.stage == :packing
  claim trip.after(:change_cave).last_rigging(pitch) is none
}

pub proof fn the_reminder_shows_just_while_there_is_no_rope(trip: Trip, pitch: Size) {
  claim (words.reminder(trip, pitch) is none)
    == (is_roped(trip.gear, pitch) or trip.last_rigging(pitch) is none)
}
