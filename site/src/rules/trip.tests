import ../testing/playing { sample_after }
import ./gear { PieceId }

const red = PieceId { rope: 0, piece: 0 }
const red_offcut = PieceId { rope: 0, piece: 1 }

test "the kit can be changed only on the surface, and rigged only underground" {
  packing: List<Step> = [:pack_rope(:white, 10.0), :unpack_rope(0), :pack_hardware(:sling, 9)]
  rigging: List<Step> = [
    :move_item(:sling, :bags, :rigged(0)),
    :move_line(red, :rigged(0)),
    :cut(red, 1.0),
  ]
  (above, below) = (sample_after([]), sample_after([:go_down]))
  expect packing.all(step => above.allows(step) and not below.allows(step))
  expect rigging.all(step => below.allows(step) and not above.allows(step))
}

test "a ninth sling can't be rigged from a bag of eight" {
  var trip = sample_after([:go_down])
  for _ in 0..8 { expect trip.apply(:move_item(:sling, :bags, :rigged(0))) }
  expect not trip.apply(:move_item(:sling, :bags, :rigged(0)))
  expect trip.gear.count(:sling, :rigged(0)) == 8
}

test "a rope can't be rigged from another pitch, or once it's written off" {
  var trip = sample_after([:go_down, :move_line(red, :rigged(0)), :add_pitch])
  expect not trip.allows(:move_line(red, :rigged(1)))
  expect trip.apply(:move_line(red, :written_off))
  expect not trip.allows(:move_line(red, :rigged(1)))
  expect trip.apply(:move_line(red, :bags))
  expect trip.allows(:move_line(red, :rigged(1))) and not trip.allows(:move_line(red, :rigged(2)))
}

test "undoing a cut keeps all that was counted since" {
  start: List<Step> = [:go_down, :move_line(red, :rigged(0))]
  since: List<Step> = [
    :add_pitch,
    :move_item(:anchor, :bags, :rigged(1)),
    :cut(PieceId { rope: 1, piece: 0 }, 5.0),
  ]
  var trip = sample_after(start + [:cut(red, 30.0)] + since)
  expect trip.gear.line(red_offcut)?.length == 30.0
  expect trip.apply(:undo_cut(0))
  expect trip == sample_after(start + since)
}

test "a pitch has to have something on it before the next is begun" {
  expect not sample_after([:go_down]).allows(:add_pitch)
  expect sample_after([:go_down, :describe_pitch(0, Pitch { depth: 4.0 }), :add_pitch]).at == 1
}

test "no pitch is begun on the way out" {
  expect sample_after(two_pitches).allows(:add_pitch)
  expect not sample_after(two_pitches + [:head_out]).allows(:add_pitch)
}

const two_pitches: List<Step> = [
  :go_down,
  :move_line(red, :rigged(0)),
  :cut(red, 30.0),
  :move_item(:anchor, :bags, :rigged(0)),
  :add_pitch,
  :move_line(red_offcut, :rigged(1)),
  :move_item(:sling, :bags, :rigged(1)),
]

test "the way out starts at the deepest pitch that has anything recorded" {
  trip = sample_after(two_pitches + [:add_pitch, :head_out])
  expect trip.pitches.size == 2 and trip.at == 1
  expect sample_after([:go_down, :head_out]).pitches.size == 1
}

test "a stripped pitch is kept when she turns back down, and in a trip that an older page saved" {
  trip = sample_after(two_pitches + [:head_out, :move_rest(1, :bags), :rig_more])
  expect trip.after(:head_out).pitches.size == 2
  older = json.encode(trip).replace(`,"is_last_pitch_new":false`, "")
  expect not older.contains("is_last") and json.try_decode<Trip>(older) == trip
}

test "a trip can't be closed until every pitch has been counted" {
  var trip =
    sample_after(two_pitches + [:head_out, :move_rest(1, :bags), :move_line(red, :left(0))])
  expect not trip.allows(:close)
  expect trip.apply(:move_item(:anchor, :rigged(0), :left(0)))
  expect trip.allows(:close)
}

test "one uncounted offcut is enough to keep a trip open" {
  var trip = sample_after(
    two_pitches + [:head_out, :move_rest(0, :bags), :move_item(:sling, :rigged(1), :bags)]
  )
  expect trip.next_to_count() == 1 and not trip.allows(:close)
  expect trip.apply(:move_line(red_offcut, :left(1)))
  expect trip.next_to_count() is none and trip.allows(:close)
}

test "the next day starts with what's hanging and what came out, less what was written off" {
  out: List<Step> = [:head_out, :move_rest(1, :written_off), :move_rest(0, :left(0)), :close]
  trip = sample_after(two_pitches + out + [:next_day])
  expect trip.day == 2 and trip.gear.total_metres() == 167.0 and trip.gear.total(:sling) == 7
  expect trip.gear.lines_at(:rigged(0)).map(line => line.length) == [50.0]
  expect trip.gear.count(:anchor, :rigged(0)) == 1 and trip.gear.count(:anchor, :bags) == 23
  expect not trip.allows(:unpack_rope(0)) and trip.allows(:unpack_rope(1))
}

test "each thing is on its own pitch the next morning, however deep that is" {
  trip = sample_after(
    two_pitches + [
      :add_pitch,
      :move_line(PieceId { rope: 1, piece: 0 }, :rigged(2)),
      :move_item(:carabiner, :bags, :rigged(2)),
      :head_out,
      :move_rest(2, :left(2)),
      :move_rest(1, :left(1)),
      :move_rest(0, :left(0)),
      :close,
      :next_day,
    ]
  )
  for pitch, (rope, kind) in [
    ("Red 50 m", Kind.anchor),
    ("Red 30 m", :sling),
    ("Blue 55 m", :carabiner),
  ] {
    expect trip.gear.lines_on(pitch).map(line => line.name()) == [rope]
    expect trip.gear.count_on(kind, pitch) == 1
  }
}
