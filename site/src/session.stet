// The trip that the page is showing.
import storage
import ./rules/sample

// `:unsent` is the area that outlasts a crash, as when the cold kills a battery.
live saved = storage.slot("trip", sample.trip(), area: :unsent)

pub live trip = @saved.value
