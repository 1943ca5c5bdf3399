// The day that the tests of the logbook and the handover start from.
import ./rules/gear { PieceId }
import ./rules/sample
import ./rules/step { Pitch, Step }
import ./rules/tally { Tally }
import ./rules/trip { Trip }

pub const day_one_text = """
  Cold Kettle Pot, day 1

  Hanging in the cave
  P1 Entrance (28 m): Red 32 m, 4 anchors, 5 carabiners
    Note: Rub at the lip
  P2 (50 m): nothing
    Last rigged with Blue 55 m, 3 anchors, 2 slings

  In the bags: Blue 55 m, Red 48 m, Yellow 40 m, Green 22 m, 20 anchors, 7 slings, 25 carabiners
  Written off: 1 sling
  Deepest drop from the bags: 52 m, allowing 3 m for knots
  """

pub fn played(start: Trip, steps: [Step]) -> Trip {
  var trip = start
  for step in steps { expect trip.apply(step) }

  trip
}

pub fn day_one(note: Str = "Rub at the lip") -> Trip {
  red = PieceId { rope: 0, piece: 0 }
  var steps: List<Step> = [
    :go_down,
    :describe_pitch(0, Pitch { name: "Entrance", depth: 28.0, note }),
    :move_line(red, :rigged(0)),
    :cut(red, 48.0),
    :add_pitch,
    :describe_pitch(1, Pitch { depth: 50.0 }),
    :move_line(PieceId { rope: 1, piece: 0 }, :rigged(1)),
  ]
  steps.grow_by(4, :move_item(:anchor, :bags, :rigged(0)))
  steps.grow_by(5, :move_item(:carabiner, :bags, :rigged(0)))
  steps.grow_by(3, :move_item(:anchor, :bags, :rigged(1)))
  steps.grow_by(2, :move_item(:sling, :bags, :rigged(1)))
  steps.extend([:head_out, :move_item(:sling, :rigged(1), :written_off), :move_rest(1, :bags)])
  steps.extend([:move_rest(0, :left(0)), :close])
  played(sample.trip(), steps)
}

// P1 keeps Red 80 m and an anchor. P2 had Blue 55 m, 3 anchors and 2 slings, and was stripped.
pub fn plain_day_one() -> Trip {
  var steps: List<Step> = [
    :go_down,
    :move_line(PieceId { rope: 0, piece: 0 }, :rigged(0)),
    :move_item(:anchor, :bags, :rigged(0)),
    :add_pitch,
    :move_line(PieceId { rope: 1, piece: 0 }, :rigged(1)),
  ]
  steps.grow_by(3, :move_item(:anchor, :bags, :rigged(1)))
  steps.grow_by(2, :move_item(:sling, :bags, :rigged(1)))
  steps.extend([:head_out, :move_rest(1, :bags), :move_rest(0, :left(0)), :close])
  played(sample.trip(), steps)
}

// The page saved this before it had a logbook.
pub const closed_on_day_three = `{"cave":"Cold Kettle Pot","day":3,"stage":"closed",`
  + `"allowance":3.0,"gear":{"ropes":[{"colour":"red","length":80.0,"pieces":[`
  + `{"length":32.0,"place":{"left":0},"cut_from":0},{"length":48.0,"place":"bags","cut_from":0}]},`
  + `{"colour":"blue","length":55.0,"pieces":[{"length":55.0,"place":"bags","cut_from":0}]},`
  + `{"colour":"yellow","length":40.0,"pieces":[{"length":40.0,"place":"bags","cut_from":0}]},`
  + `{"colour":"green","length":22.0,"pieces":[{"length":22.0,"place":"bags","cut_from":0}]}],`
  + `"items":[{"kind":"anchor","place":{"left":0}},{"kind":"anchor","place":"bags"},`
  + `{"kind":"anchor","place":"bags"},{"kind":"sling","place":"written_off"}]},`
  + `"pitches":[{"name":"Entrance","depth":28.0,"note":""},{"name":"","note":""}],`
  + `"at":1,"is_last_pitch_new":false}`

pub const day_three_text = """
  Cold Kettle Pot, day 3

  Hanging in the cave
  P1 Entrance (28 m): Red 32 m, 1 anchor
  P2: nothing

  In the bags: Blue 55 m, Red 48 m, Yellow 40 m, Green 22 m, 2 anchors
  Written off: 1 sling
  Deepest drop from the bags: 52 m, allowing 3 m for knots
  """

pub fn continued(start: Tally, steps: [Step]) -> Tally {
  var tally = start
  for step in steps {
    expect tally.trip().allows(step)
    tally = tally.after(step)
  }

  tally
}

// With a byte-order mark.
pub fn in_utf16(text: Str, is_big_endian: Bool) -> List<u8> {
  var bytes = List<u8>()
  for unit in "\u{feff}{text}".to_utf16() {
    if is_big_endian { bytes.put_be16(unit) } else { bytes.put_le16(unit) }
  }

  bytes
}

// The page wrote this for `plain_day_one`, and every later version has to read it.
pub const written_handover = """
  [Rope Left handover]
  H4sIAAAAAAAA/2uUVknsLBda66STnpmpW6XRwrhhz6FNRw9o72ZYxHzfYH7C8rkODxyAyN85PydFwTu1pCQnVSEgv0RCrukb50fhHXZMAdZavw5Edhy0+scApA74nB8UpGg9aaTQrCFHLgFG0NGtPx4tZD661fCR1i9JBWYGUCwA6QMaB+CiakwMQMVA6oBZOVxwAiNYcALjgW+JMEGJOyAxiTsHFr5NavkoLCwSs9D0yEImkBUQIxkZGNDFwaYyMzAxMAIAfN8j0EoCAAA=
  [d1d6568a]
  [End of handover]
  """
