// The trip that the page is showing. Every change to it is saved at once, and can be undone.
import browser
import storage
import extra/undo
import ./rules/sample
import ./rules/step { Step }
import ./rules/trip { Trip }
import ./rules/words

// A trip, with the caption of the step that led to it.
data Version { trip: Trip, caption: Text }

// `:unsent` is the area that outlasts a crash, as when the cold kills a battery.
live saved = storage.slot("trip", sample.trip(), area: :unsent, on.outside_change: start_over())

var history = undo.History<Version>.new(max_steps: 300)
var caption = ""

// What has just happened, so that a stray tap gets noticed.
pub var news = ""
pub var outside_changes = 0

pub live trip = @saved.value
pub live is_unreadable = @saved.is_unreadable
pub live can_undo = @history.can_undo()
pub live can_redo = @history.can_redo()

// A step that's refused, or that changes nothing, leaves nothing to undo.
pub fn record(step: Step) {
  before = @saved.change(it => {
    unchanged = copy it
    if it.apply(step) and it != unchanged { some(unchanged) } else { none }
  }) else return

  @history.record(Version { trip: before, caption: @caption })
  @caption = words.caption(before, step)
  @news = @caption
  buzz()
}

// A numb thumb can't feel the glass, but a hand can feel this. Not every phone can do it.
fn buzz() {
  _ = navigator.vibrate(25) catch _ { false }
}

// Looking at another pitch isn't a step for Undo.
pub fn visit(pitch: Size) { _ = @saved.change(it => it.apply(:visit(pitch))) }

pub fn undo_step() {
  var version = Version { trip: @trip, caption: @caption }
  if not @history.undo(edit version) { return }
  @news = "Undid: {@caption}"
  restore(version)
}

pub fn redo_step() {
  var version = Version { trip: @trip, caption: @caption }
  if not @history.redo(edit version) { return }
  @news = version.caption
  restore(version)
}

fn restore(version: Version) {
  @saved.set(version.trip)
  @caption = version.caption
}

// Once another tab has changed the trip, Undo here would erase its work.
fn start_over() {
  @history.clear()
  @news = ""
  @outside_changes += 1
}
