import test_tabs { BrowserTab, css, open_tab }
import ./testing/phones { saved, set_saved }
import ./testing/thumbs { hold, news, numerals, open_coming_out, open_underground, tap }

with test_tabs

// A tab that the phone has frozen isn't told what another one saves.
fn miss_the_work_of(other: BrowserTab, frozen: BrowserTab) {
  set_saved(frozen, saved(other), is_heard: false)
}

test "Undo in a tab that was frozen doesn't erase what's been counted since" {
  frozen = open_tab("/", browser: "frozen")
  tap(frozen, "Unpack Green 22 m")
  other = open_underground()
  tap(other, "Rig one anchor", times: 3)
  miss_the_work_of(other, frozen)
  tap(frozen, "Undo")
  expect numerals(frozen) == "3 0 0"
}

test "on a screen that's out of date, a press only brings it up to date" {
  set_time_limit(5m)
  frozen = open_tab("/", browser: "frozen")
  hold(frozen, "Go underground")
  tap(frozen, "Rig one anchor")
  hold(frozen, "Next pitch")
  for button in ["Rig one sling", "Rig one sling", "Undo"] { tap(frozen, button) }
  other = open_coming_out()
  miss_the_work_of(other, frozen)

  // These are all the ways that the trip gets changed. A slow press works on any button.
  hold(frozen, each("Undo", "Redo", "Rig one sling", "Head out", "Pitch above"))
  expect saved(frozen) == saved(other)
  expect frozen.texts(css("main")) == other.texts(css("main"))
  expect frozen.is_disabled("Undo") and not frozen.is_visible("Redo")
  expect news(frozen) == "Not done: another tab had changed the tally"
}

table Field | opener: Str         | label: Str {
  cave      | "Rename the cave"   | "Cave"
  pitch     | "P1: name and note" | "Name"
  note      | "P1: name and note" | "Note for tomorrow's team"
}

fn open_sheet_with(field: Field) -> BrowserTab {
  tab = if field == :cave { open_tab("/") } else { open_underground() }
  tap(tab, field.opener)
  tab
}

// A battery gives the page no warning, so nothing but the typing itself may be needed.
test "words are saved as soon as they're typed" {
  field = each(Field.all)
  tab = open_sheet_with(field)
  for words in ["Loose", "Loose flake"] {
    tab.type(field.label, words)
    expect saved(tab)?.contains("\"{words}\"") == true
  }
}

test "one Undo takes back all that was typed in a sheet, and nothing else" {
  field = each(Field.all)
  tab = open_sheet_with(field)
  tab.type(field.label, "Dry")
  for button in ["Done", field.opener] { tap(tab, button) }
  for words in ["Dry ", "Wet in rain"] { tab.type(field.label, words) }
  for button in ["Done", "Undo", field.opener] { tap(tab, button) }
  expect tab.value(field.label) == "Dry"
  for button in ["Done", "Redo", field.opener] { tap(tab, button) }
  expect tab.value(field.label) == "Wet in rain"
}

test "a note that the lock interrupts still takes one Undo" {
  tab = open_sheet_with(:note)
  tab.type(Field.note.label, "Loose")
  tab.hide()
  tab.show()
  hold(tab, "Unlock")
  tab.type(Field.note.label, "Loose flake")
  tap(tab, "Done")
  expect tab.texts(css(".note")) == ["Loose flake"]
  tap(tab, "Undo")
  expect tab.count(css(".note")) == 0
}
