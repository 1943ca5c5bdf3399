// The trip that the page is showing. Every change to it goes through `record`, and is saved at
// once.
import storage
import ./rules/sample
import ./rules/step { Step }

// `:unsent` is the area that outlasts a crash, as when the cold kills a battery.
live saved = storage.slot("trip", sample.trip(), area: :unsent)

pub live trip = @saved.value

pub fn record(step: Step) { _ = @saved.change(it => it.apply(step)) }
