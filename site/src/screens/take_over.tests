import json
import test_tabs { BrowserTab, css, open_tab, role, wait }
import ../rules/tally { Tally }
import ../testing/days { day_one, day_one_handover, day_one_text, plain_day_one }
import ../testing/encodings { in_utf16 }
import ../testing/old_saves { closed_on_day_three, written_handover }
import ../testing/phones { open_tally, saved, set_saved }
import ../testing/playing { continued }
import ../testing/thumbs {
  describe, drop, handed_over, hold, key_in, ledger_rows, logbook_lines, logbook_text, news,
  offer_text, rig_rope, tap,
}

with test_tabs

fn choose_file(tab: BrowserTab, contents: [u8]) {
  tab.add_file("handover.txt", "text/plain", contents)
  tab.type(css("input[type=file]"), "handover.txt")
  wait(1s)
}

fn lost_days(tab: BrowserTab) -> List<Text> {
  expect tab.is_visible("Take it over")
  tab.texts(css(".lost b"))
}

test "two phones pass a cave back and forth" {
  set_time_limit(5m)
  a = open_tally(Tally(day_one()))
  for button in ["Hand over", "Save as a file", "Done"] { tap(a, button) }
  file = a.downloads()[0].body

  b = open_tab("/", browser: "B")
  tap(b, "Allowance for knots 3 m")
  key_in(b, "5")
  for button in ["Set", "Take over"] { tap(b, button) }
  before = saved(b)
  choose_file(b, file)
  expect lost_days(b).is_empty() and b.texts(css("dialog h2")) == ["Cold Kettle Pot, day 1"]
  expect b.has_text(css("dialog"), "This phone's tally will be replaced")
  expect b.texts(css("dialog .hanging"))[0]
    == "P1 Entrance (28 m) Red 32 m 4 anchors, 5 carabiners Rub at the lip"
  tap(b, "Take it over")
  expect saved(b) == before
  hold(b, "Take it over")
  expect b.is_visible("Cold Kettle Pot, day 2") and drop(b) == "50 m"
  expect b.texts(css(".hanging .alarm")) == ["The rope may be 1 m short."]
  b.reload()
  expect logbook_text(b, "Cold Kettle Pot, day 1") == day_one_text
  hold(b, "Go underground")
  expect not b.is_visible("Take over")
  tap(b, "Bags")
  expect ledger_rows(b)[0] == "Rope, m 165 32 0 197" and ledger_rows(b)[2] == "Slings 7 0 0 7"

  for button in ["Yellow 40 m", "Write it off", "Pitch"] { tap(b, button) }
  describe(b, "The Slot")
  tap(b, "Down to P2")
  expect b.is_visible("Last rigged with Blue 55 m, 3 anchors, 2 slings")
  rig_rope(b, "Red 48 m")
  expect b.count(css(".reminder")) == 0
  for button in ["Pick another rope", "Rig Green 22 m"] { tap(b, button) }
  tap(b, "Rig one anchor", times: 2)
  for button in ["Lost or wrong?", "Write off from the bags: 1 sling"] { tap(b, button) }
  for button in ["Head out", "Bag the rest"] { hold(b, button) }
  expect not b.is_visible("Take over")
  tap(b, "Up to P1")
  for button in ["Leave the rest", "Close the trip"] { hold(b, button) }
  expect b.is_visible("Last rigged with Red 48 m, Green 22 m, 2 anchors")
  both: List<Text> = [
    "40 m of rope and 2 slings written off in all.",
    "Cold Kettle Pot, day 2",
    "Cold Kettle Pot, day 1",
  ]
  expect logbook_lines(b) == both and logbook_text(b, both[2]) == day_one_text

  offer_text(a, handed_over(b))
  expect lost_days(a).is_empty()
  hold(a, "Take it over")
  expect a.is_visible("Cold Kettle Pot, day 3") and drop(a) == "52 m" and logbook_lines(a) == both
  expect a.texts(css(".packed li, .numeral b"))
    == ["Blue 55 m", "Red 48 m", "Green 22 m", "20", "6", "25"]
}

fn packing_for_day_three() -> Tally {
  continued(Tally(day_one()), [
    :next_day, :go_down, :head_out, :move_rest(0, :bags), :close, :next_day,
  ])
}

test "an older handover warns of the day that it lacks, and can be cancelled or undone" {
  set_time_limit(2m)
  tab = open_tally(packing_for_day_three())
  tab.resize(320, 568)
  before = saved(tab)
  offer_text(tab, day_one_handover())
  expect tab.texts(css(".lost p")) == ["Cold Kettle Pot, day 2 on this phone will be lost."]
  tap(tab, "Cancel")
  expect saved(tab) == before and tab.is_disabled("Undo") and tab.count(css("dialog")) == 0

  tab.scroll_by(css(".deepest"), 0.0, 400.0)
  offer_text(tab, day_one_handover())
  hold(tab, "Take it over")
  expect tab.is_visible("Cold Kettle Pot, day 2") and news(tab) == "Took over from day 1"
  expect tab.bounding_box(css("#top-bar")).y == 0.0
  expect logbook_lines(tab)[1..] == ["Cold Kettle Pot, day 1"]
  tap(tab, "Undo")
  expect saved(tab) == before and tab.is_visible("Cold Kettle Pot, day 3")
  expect logbook_lines(tab)[1..] == ["Cold Kettle Pot, day 2", "Cold Kettle Pot, day 1"]
}

test "a day that was counted again is warned of, and one Undo brings back a closed trip" {
  recounted =
    continued(Tally(day_one()), [:reopen, :move_item(:carabiner, :left(0), :bags), :close])
  tab = open_tally(Tally(day_one()))
  before = saved(tab)
  offer_text(tab, handover.write(recounted.days()))
  expect lost_days(tab) == ["Cold Kettle Pot, day 1"]
  hold(tab, "Take it over")
  expect tab.is_visible("4 anchors, 4 carabiners")
  tap(tab, "Undo")
  expect saved(tab) == before and tab.is_visible("For tomorrow's team")
}

test "a handover that's refused says what to do, and changes nothing" {
  set_time_limit(2m)
  tab = open_tally(packing_for_day_three())
  before = saved(tab)
  whole = day_one_handover()
  half = whole.size / 2
  tap(tab, "Take over")
  for contents in [List<u8>(), [0xff, 0xfe]] {
    choose_file(tab, contents)
    expect tab.texts(css("dialog .alarm")) == [Refusal.not_a_handover.advice]
  }

  wrong: List<(Text, Refusal)> = [
    (day_one_text, :not_a_handover),
    (whole[..half], :cut_short),
    (whole[..half] + "!" + whole[half + 1..], :altered),
  ]
  for (text, refusal) in wrong {
    tab.type("Or paste its text", text)
    tap(tab, "Read the text")
    expect tab.texts(css("dialog .alarm")) == [refusal.advice]
      and not tab.is_visible("Take it over")
  }

  tab.type("Or paste its text", whole)
  tap(tab, "Read the text")
  expect tab.is_visible("Take it over")
  tab.press("escape")
  expect saved(tab) == before and tab.is_disabled("Undo") and tab.count(css("dialog")) == 0
}

test "a mangled message still brings a note exactly as it was typed" {
  note = "Keep \"left\"\nÉcho ⚠"
  given = handed_over(open_tally(Tally(day_one(note: note))))
  lines = given.bytes.chunks(60).map(line => line.utf8_lossy())
  tab = open_tab("/", browser: "B")
  offer_text(tab, "Here you go {lines.join("\n")} Good luck")
  for button in ["Take it over", "Go underground"] { hold(tab, button) }
  tap(tab, "P1: name and note")
  expect tab.value("Note for tomorrow's team") == note
}

type Saving = greeted_in_1252 | little_endian | big_endian

fn greeting_in_1252() -> List<u8> {
  greeting = "Hi Zoë, here’s today’s handover – it’s wet:\r\n"
  greeting.bytes.replace("ë", [0xeb]).replace("’", [0x92]).replace("–", [0x96])
}

fn saved_as(saving: Saving, text: Str) -> List<u8> {
  match saving {
    :greeted_in_1252 => concat([greeting_in_1252(), text])
    :little_endian => in_utf16(text, is_big_endian: false)
    :big_endian => in_utf16(text, is_big_endian: true)
  }
}

test "a file in Windows-1252 or UTF-16 is offered, unless a letter of the handover is changed" {
  set_time_limit(2m)
  saving = each(Saving.all)
  whole = handover.write(Tally(plain_day_one()).days())
  half = whole.size / 2
  changed = whole[..half] + (if whole[half] == 'A' { "B" } else { "A" }) + whole[half + 1..]
  photograph: List<u8> = [0xff, 0xd8, 0xff, 0xe0, 0, 16, 'J', 'F', 'I', 'F', 0, 0x9c, 0xff, 0xd9]
  tab = open_tab("/")
  tap(tab, "Take over")
  before = saved(tab)
  for (contents, refusal) in [
    (saved_as(saving, changed), Refusal.altered),
    (photograph, Refusal.not_a_handover),
  ] {
    choose_file(tab, contents)
    expect tab.texts(css("dialog .alarm")) == [refusal.advice] and saved(tab) == before
  }

  choose_file(tab, saved_as(saving, whole))
  expect tab.texts(css("dialog h2")) == ["Cold Kettle Pot, day 1"]
  hold(tab, "Take it over")
  expect tab.texts(css(".hanging"))[0] == "P1 Red 80 m 1 anchor"
}

test "a new phone takes over a tally from before there was a logbook" {
  old_phone = open_tab("/")
  set_saved(old_phone, closed_on_day_three)
  tab = open_tab("/", browser: "B")
  offer_text(tab, handed_over(old_phone))
  hold(tab, "Take it over")
  expect tab.is_visible("Cold Kettle Pot, day 4")
  expect tab.texts(css(".hanging"))
    == ["P1 Entrance (28 m) Red 32 m 1 anchor", "P2 Nothing hanging"]
}

test "a tab can't take over a tally that another has since taken underground" {
  tab = open_tally(packing_for_day_three())
  offer_text(tab, day_one_handover())
  underground = json.encode(packing_for_day_three().after(:go_down))
  is_heard = each(true, false)
  set_saved(tab, underground, is_heard: is_heard)
  if not is_heard { hold(tab, "Take it over") }
  expect saved(tab) == underground and tab.count(css("dialog")) == 0
}

test "with storage full, a reload brings back this phone's own tally and logbook together" {
  tab = open_tally(packing_for_day_three())
  tab.set_storage_full(true)
  offer_text(tab, day_one_handover())
  hold(tab, "Take it over")
  expect tab.is_visible("Cold Kettle Pot, day 2") and tab.count(css(".unsaved")) == 1
  tab.reload()
  expect tab.is_visible("Cold Kettle Pot, day 3") and logbook_lines(tab).size == 3
}

fn expect_every_button_in_sight(tab: BrowserTab) {
  expect not tab.overflows_horizontally(css("html, dialog, button"))
  expect tab.bounding_boxes(css("dialog button, .pinned > button")).all(
    box => box.height >= 48.0 and box.width >= 48.0 and box.y >= 0.0 and box.y + box.height <= 568.0
  )
}

test "each step of taking over fits the smallest phone" {
  tab = open_tally(packing_for_day_three())
  tab.resize(320, 568)
  expect_every_button_in_sight(tab)
  offer_text(tab, day_one_handover()[..300])
  expect_every_button_in_sight(tab)
  choose_file(tab, day_one_handover())
  expect_every_button_in_sight(tab)
  expect tab.bounding_box(css(".lost")).y < tab.bounding_box("Cancel").y - 100.0
}

test "a handover from an earlier page opens, and pasting it clears the refusal of its file" {
  tab = open_tab("/")
  tap(tab, "Take over")
  choose_file(tab, written_handover[..170])
  expect tab.texts(css("dialog .alarm"))
    == ["That handover is cut short. Paste all of it, or ask for it as a file."]
  tab.paste("Or paste its text", written_handover)
  expect tab.count(css("dialog .alarm")) == 0
  tap(tab, "Read the text")
  hold(tab, "Take it over")
  expect tab.is_visible("Cold Kettle Pot, day 2") and drop(tab) == "52 m"
  expect tab.texts(css(".numeral b")) == ["23", "8", "30"]
  expect tab.texts(css(".hanging")) == [
    "P1 Red 80 m 1 anchor",
    "P2 Nothing hanging Last rigged with Blue 55 m, 3 anchors, 2 slings",
  ]
}
