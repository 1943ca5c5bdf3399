// A logbook as text that can be sent in a message, and read back however that was laid out.
import crc
import unicode
import ./logbook { Logbook }
import ./report
import ./trip { Trip }

// No bracket is found in a packed logbook, and a messaging app makes nothing of these marks.
const opening = "[Rope Left handover]"
const closing = "[End of handover]"

pub table Refusal | advice: Str {
  not_a_handover  | "That isn't a handover. Ask the other team to tap Hand over, and send what it gives."
  cut_short       | "That handover is cut short. Paste all of it, or ask for it as a file."
  altered         | "That handover was changed on the way. Ask for it again, as a file if you can."
  several         | "That has more than one handover in it. Paste just the latest."
  does_not_add_up | "That handover doesn't add up. Ask the other team to check their logbook, and hand over again."
}

// A logbook that has been read from a handover, and has a day to carry on from.
pub type Handover { pub readonly logbook: Logbook }
  claim @logbook.days.size >= 1
  // Taking over begins the next day, whose number mustn't overflow.
  claim every day in @logbook.days { 1 <= day.day < Int.max_value() }

pub fn Handover.latest(self) -> read Trip { @logbook.days[@logbook.days.size - 1].value }

// The days on this phone that the handover lacks. Two caves can share a name, so a day is known by
// all that its summary says, and each of the handover's days stands in for only one.
pub fn Handover.would_lose(self, days: [Frozen<Trip>]) -> List<Frozen<Trip>> {
  claim every text: Text {
    reading(result, text) == max(reading(days, text) - reading(@logbook.days, text), 0)
  }

  claim every day in result { days.has(day) }

  var unmatched = @logbook.days.map(day => report.text(day.value))
  var lost = List<Frozen<Trip>>()
  for at, day in days {
    invariant every text: Text {
      spare = reading(@logbook.days, text) - reading(days[..at], text)
      unmatched.count(other => other == text) == max(spare, 0)
        and reading(lost, text) == max(-spare, 0)
    }

    if unmatched.find(report.text(day.value)) is some(found) {
      _ = unmatched.remove(found)
    } else {
      lost.push(day)
    }
  }

  lost
}

spec fn reading(days: [Frozen<Trip>], text: Str) -> Int {
  days.count(day => report.text(day.value) == text)
}

pub fn write(days: [Frozen<Trip>]) -> Text { wrap(Logbook(days.list()).packed) }

fn wrap(packed: Str) -> Text { "{opening}\n{packed}\n[{checksum(packed)}]\n{closing}" }

fn checksum(packed: Str) -> Text { crc.crc32(0, packed).hex(8) }

pub fn read_file(contents: [u8]) -> Handover fails Refusal { read_message(text_of(contents)) }

// A handover is all ASCII, so an older encoding can be read as Latin-1. That may garble the words
// around it, which aren't kept.
fn text_of(contents: [u8]) -> Text {
  match contents {
    [0xff, 0xfe, ..] => Text.from_utf16(contents.chunks(2).filter_map(pair => pair.le16(0)))
    [0xfe, 0xff, ..] => Text.from_utf16(contents.chunks(2).filter_map(pair => pair.be16(0)))
    else => contents.utf8() else if is_binary(contents) { "" } else { Text.from_latin1(contents) }
  }
}

// Searching a photograph as text would freeze the page for seconds.
fn is_binary(contents: [u8]) -> Bool { contents.has(0) and not contents.contains(opening) }

pub fn read_message(message: Str) -> Handover fails Refusal {
  book = logbook.unpack(unwrap(message)) else fail Refusal.does_not_add_up
  if book.days.is_empty() or book.days.any(day => not (1 <= day.day < Int.max_value())) {
    fail Refusal.does_not_add_up
  }

  Handover { logbook: book }
}

fn unwrap(message: Str) -> Text fails Refusal {
  (text, start, end) = (squeezed(message), squeezed(opening), squeezed(closing))
  marked = text.split_text(start).list()[1..].map(rest => rest.cut_text(end))
  if marked.is_empty() {
    fail if text.contains(end) { Refusal.cut_short } else { Refusal.not_a_handover }
  }

  // The words around a handover may mention its marks, or quote its first line.
  found = marked.filter(((rest, _)) => rest.starts_with(logbook.packed_start))
  (inside, after) = found.last() else marked[0]
  if after is none { fail Refusal.cut_short }

  // Pasting twice does no harm, but of two that differ, the wrong one might be taken.
  if found.any(((other, rest)) => rest is not none and other != inside) { fail Refusal.several }
  (packed, sum) = inside.cut('[')
  if sum != "{checksum(packed)}]" { fail Refusal.altered }
  packed
}

// Some apps break a long word with spaces that can't be seen.
fn squeezed(text: Str) -> Text {
  var kept = ""
  for word in unicode.words(text) {
    for char in word.chars {
      if not unicode.is_default_ignorable(char) { kept.push_char(char) }
    }
  }

  kept
}
