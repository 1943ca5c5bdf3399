// Reads and writes the tally that a phone has saved, and opens the page on one.
import json
import test_tabs { BrowserTab, open_tab }
import ../rules/tally { Tally }
import ../rules/trip { Trip }

pub fn saved(tab: BrowserTab) -> Text? { tab.stored(:unsent, "trip") }

// The page takes this for another tab's change. One that was frozen wouldn't hear of it.
pub fn set_saved(tab: BrowserTab, text: Str?, is_heard: Bool = true) {
  tab.store(:unsent, "trip", text, is_heard: is_heard)
}

// A new test should use this, which saves today's layout. Each phone has storage of its own.
pub fn open_tally(tally: Tally, phone: Str = "A") -> BrowserTab {
  tab = open_tab("/", browser: phone)
  tab.resize(390, 780)
  set_saved(tab, json.encode(tally))
  tab
}

// These two save a trip by itself, which is the layout from before the logbook. So a test that uses
// them also checks that such a tally still opens.
pub fn save_without_logbook(tab: BrowserTab, trip: Trip) { set_saved(tab, json.encode(trip)) }

pub fn open_without_logbook(trip: Trip) -> BrowserTab {
  tab = open_tab("/")
  save_without_logbook(tab, trip)
  tab
}
