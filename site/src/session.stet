// The tally that the page is showing. Every change to it is saved at once, and can be undone.
import browser
import storage
import extra/undo
import ./rules/handover { Handover }
import ./rules/sample
import ./rules/step { Step }
import ./rules/tally { Tally }
import ./rules/words

// A tally, with the caption of the step that led to it.
data Version { tally: Tally, caption: Text }

// `:unsent` is the area that outlasts a crash, as when the cold kills a battery.
live saved = storage.slot(
  "trip",
  Tally(sample.trip()),
  area: :unsent,
  shows_notice: false,
  on.outside_change: start_over(),
)

live lock = storage.slot("is-locked", false, area: :session, shows_notice: false)

var history = undo.History<Version>.new(max_steps: 300)
var caption = ""

// What has just happened, so that a stray tap gets noticed.
pub var news = ""
pub var outside_changes = 0

live tally = @saved.value
pub live trip = @tally.trip()
pub live days = @tally.days()
pub live is_unreadable = @saved.is_unreadable
pub live is_unsaved = @saved.has_failed
pub live can_undo = @history.can_undo()
pub live can_redo = @history.can_redo()
pub live is_locked = @lock.value

pub fn set_locked(is_on: Bool) { @lock.set(is_on) }

// A step that's refused, or that changes nothing, leaves nothing to undo and returns false.
pub fn record(step: Step) -> ignorable Bool {
  after = @tally.after(step)
  after != @tally and record_change(after, words.caption(@trip, step))
}

// This is a step for Undo even if it changes nothing, or Undo would take back the one before it.
pub fn take_over(handover: Handover) {
  _ = record_change(@tally.after_taking(handover), "Took over from day {handover.latest().day}")
}

fn record_change(after: Tally, name: Text) -> Bool {
  before = Version { tally: @tally, caption: @caption }
  if not save(after) { return false }

  @caption = name
  @news = @caption
  @history.record(before)
  buzz()
  true
}

// Adds to the step that was last recorded, so that a whole note takes one Undo.
pub fn amend(step: Step) { _ = save(@tally.after(step)) }

// Every change goes through here. A tab that was frozen can have missed another tab's work, and
// then this returns false, and the page catches up instead.
fn save(changed: Tally) -> Bool {
  shown = @tally
  is_saved = @saved.change(it => {
    if it != shown { return false }
    it = changed
    true
  })

  if not is_saved { @news = "Not done: another tab had changed the tally" }
  is_saved
}

// A numb thumb can't feel the glass, but a hand can feel this. Not every phone can do it.
fn buzz() {
  _ = navigator.vibrate(25) catch _ { false }
}

// Looking at another pitch isn't a step for Undo.
pub fn visit(pitch: Size) { _ = save(@tally.after(:visit(pitch))) }

pub fn undo_step() {
  var version = Version { tally: @tally, caption: @caption }
  if @history.undo(edit version) { restore(version, "Undid: {@caption}") }
}

pub fn redo_step() {
  var version = Version { tally: @tally, caption: @caption }
  if @history.redo(edit version) { restore(version, version.caption) }
}

fn restore(version: Version, message: Str) {
  if not save(version.tally) { return }
  @news = message
  @caption = version.caption
}

// Once another tab has changed the trip, Undo here would erase its work.
fn start_over() {
  @history.clear()
  @news = ""
  @outside_changes += 1
}
