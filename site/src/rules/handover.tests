import bytes
import codec
import gzip
import json
import ../testing/days { day_one, day_one_handover, day_one_text, plain_day_one }
import ../testing/encodings { in_utf16 }
import ../testing/old_saves { written_handover }
import ../testing/playing { continued }
import ./sample
import ./tally { Tally }

fn is_day_one(message: Str) -> Bool { read_message(message).logbook.days == [Frozen.of(day_one())] }

fn is_refused(message: Str) -> Bool {
  _ = read_message(message) catch _ { return true }
  false
}

test "line breaks, spaces and words around a handover do no harm" {
  gap = each("\n", "\r\n", " ", "\t", "\u{a0}", "\u{200b}", "\u{ad}", "\u{2028}")
  lines = day_one_handover().bytes.chunks(each(1, 60)).map(line => line.utf8_lossy())
  expect is_day_one("Here you go\n{lines.join(gap)}\nGood luck")
}

test "any words may come before and after" (before: Text, after: Text) {
  // That would be a second handover and not words, which has a test of its own below.
  if squeezed(before + after).contains("[RopeLefthandover]H4sI") { return }
  expect is_day_one("{before}{day_one_handover()}{after}")
}

test "the words around a handover may mention its marks, or quote its first line" {
  whole = day_one_handover()
  mention = each("[RopeLefthandover]", opening, closing, "Paste from {opening} to {closing}.")
  expect is_day_one(mention + whole) and is_day_one(whole + mention)
  expect is_day_one("Subject: {whole[..70]}…\n{whole}")
}

fn holds_day_one(file: [u8]) -> Bool { read_file(file).logbook.days == [Frozen.of(day_one())] }

test "a file's other words may be in any encoding that keeps ASCII" (
  before: List<u8>,
  after: List<u8>,
) {
  expect holds_day_one(concat(["Hi ", before, day_one_handover(), after]))
}

test "a file in UTF-8 or UTF-16 reads just as its text does" (
  before: Text,
  after: Text,
  cut: Size?,
) {
  whole = day_one_handover()
  text = "{before}{whole.first_bytes(cut else whole.size)}{after}"
  file = match each(0..4) {
    0 => concat([text])
    1 => concat(["\u{feff}", text])
    2 => in_utf16(text, is_big_endian: false)
    else => in_utf16(text, is_big_endian: true)
  }

  from_text = (read_message(text).logbook.packed catch why { why.advice })
  expect (read_file(file).logbook.packed catch why { why.advice }) == from_text
}

test "the unseen spaces and hyphens of Windows-1252 do no harm either" {
  (whole, gap) = (day_one_handover(), each(u8(0xa0), u8(0xad)))
  expect holds_day_one(concat([whole[..100], [gap], whole[100..]]))
}

test "a file in UTF-16 that ends in half a character is cut short" {
  file = in_utf16(day_one_handover(), is_big_endian: each(true, false))
  expect read_file(file[..file.size - 1]) fails Refusal.cut_short
}

test "what isn't a handover is refused" {
  text = each("", " \n", day_one_text, json.encode(Tally(day_one())))
  expect read_message(text) fails Refusal.not_a_handover
}

test "a handover that's cut short anywhere, at either end, is refused" {
  whole = day_one_handover()
  expect read_message(whole[..whole.size / 2]) fails Refusal.cut_short
  expect read_message(whole[whole.size / 2..]) fails Refusal.cut_short
  for at in 1..whole.size { expect is_refused(whole[..at]) and is_refused(whole[at..]) }
}

test "a handover with any one character changed, dropped or added is refused" {
  whole = day_one_handover()
  expect read_message(whole.replace("H4s", "H4t")) fails Refusal.altered
  other = each("A", "z", "0", "=", "[", "é", "")
  for at in 1..whole.size {
    if not whole[at].is_space() and whole[at..=at] != other {
      expect is_refused(whole[..at] + other + whole[at + 1..])
    }

    if other != "" and whole[at - 1..at] != other {
      expect is_refused(whole[..at] + other + whole[at..])
    }
  }
}

test "the same handover twice is accepted, and two that differ are refused" {
  earlier = day_one_handover()
  later = write(Tally(day_one(note: "Dry")).days())
  expect is_day_one(earlier + earlier)
  expect read_message(earlier + later) fails Refusal.several
  expect read_message(earlier + later[..200]) fails Refusal.cut_short
}

// A handover that's whole, but that no honest phone wrote.
fn forged(contents: [u8]) -> Text { wrap(codec.base64(gzip.compress(contents))) }

data Days is bytes.Bytes { days: List<Frozen<Trip>> }

fn encoded(days: [Trip]) -> List<u8> {
  bytes.encode(Days { days: days.map(day => Frozen.of(day)) })
}

fn numbered(day: Int) -> Trip {
  json.decode<Trip>(json.encode(day_one()).replace(`"day":1`, "\"day\":{day}"))
}

test "a handover is refused if its days are missing, unclosed or misnumbered" {
  expect is_day_one(forged(encoded([numbered(1)])))
  wrong: List<List<Trip>> = [
    [],
    [sample.trip(), day_one()],
    [numbered(0)],
    [numbered(Int.max_value())],
  ]
  expect read_message(forged(encoded(each(wrong)))) fails Refusal.does_not_add_up
}

test "a handover is refused if a rope's pieces don't add up" {
  // The red rope's 80 m is 800 tenths.
  honest = encoded([day_one()])
  wrong = honest.replace(bytes.encode(Tenths(800)), bytes.encode(Tenths(900)))
  expect is_day_one(forged(honest))
  expect read_message(forged(wrong)) fails Refusal.does_not_add_up
}

type Tenths = distinct Int
Tenths is bytes.Bytes

test "each day arrives exactly, whatever its note" (note: Text) {
  typed = each(note, "Keep \"left\"\nÉcho ⚠", "{opening} {closing}")
  days = continued(Tally(day_one(note: typed)), [
    :next_day, :change_cave, :go_down, :head_out, :close,
  ]).days()
  expect read_message(write(days)).logbook.days == days
  expect days[0].pitches[0].note == typed
}

test "a day is lost if the handover lacks it or has it differently, and only then" {
  (dry, wet) = (Frozen.of(day_one(note: "Dry")), Frozen.of(day_one(note: "Wet")))
  offer = read_message(write([dry]))
  expect offer.would_lose([]).is_empty() and offer.would_lose([dry]).is_empty()
  expect offer.would_lose([wet]) == [wet] and offer.would_lose([wet, dry, dry]) == [wet, dry]

  // She only looked at another pitch before closing the count again.
  looked = continued(Tally(dry.value), [:reopen, :visit(0), :close]).days()
  expect looked != [dry] and offer.would_lose(looked).is_empty()
}

expect read_message(written_handover).logbook.days == [Frozen.of(plain_day_one().after(:visit(0)))]
