import test_tabs { BrowserTab, css, open_tab }
import ./thumbs { numerals, open_underground, tap }

with test_tabs

// A tab that the phone has frozen isn't told what another one saves.
fn miss_the_work_of(other: BrowserTab, frozen: BrowserTab) {
  frozen.store(:unsent, "trip", other.stored(:unsent, "trip"), is_heard: false)
}

test "Undo in a tab that was frozen doesn't erase what's been counted since" {
  frozen = open_tab("/", browser: "frozen")
  tap(frozen, "Unpack Green 22 m")
  other = open_underground()
  tap(other, "Rig one anchor", times: 3)
  miss_the_work_of(other, frozen)
  tap(frozen, "Undo")
  expect numerals(frozen) == "3 0 0"
}
