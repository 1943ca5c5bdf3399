// Compares a trip with a notebook that keeps a pile for each place, as a rigger would on paper.
import json
import ../testing/thumbs { cut }
import ./gear { Kind, PieceId }
import ./ledger { Balance }
import ./length { Length, Metres }
import ./place { Place }
import ./reach
import ./rope { Colour }
import ./sample
import ./step { Pitch, Step }
import ./trip { Stage, Trip }

// With so few places, random moves often meet.
table Spot    | place: Place {
  bags        | :bags
  upper       | :rigged(0)
  middle      | :rigged(1)
  lower       | :rigged(2)
  left_upper  | :left(0)
  left_middle | :left(1)
  left_lower  | :left(2)
  lost        | :written_off
}

table Shaft | rigged: Spot | left: Spot {
  upper     | :upper       | :left_upper
  middle    | :middle      | :left_middle
  lower     | :lower       | :left_lower
}

type Few = Int where 0 <= it <= 9

// `pick` chooses among all the pieces of rope, wherever they are.
type Move =
  | item(kind: Kind, from: Spot, to: Spot)
  | rig_item(kind: Kind, on: Shaft)
  | rope(pick: Few, to: Spot)
  | as_before(on: Shaft)
  | cut(pick: Few, offcut: Length)
  | undo_cut(pick: Few)
  | rest(of: Shaft, to: Spot)
  | pack_rope(colour: Colour, length: Length)
  | unpack_rope(pick: Few)
  | pack_hardware(kind: Kind, count: Few)
  | enter(stage: Stage)

// A piece of rope, with a label taped to its end.
data Strand { label: PieceId, colour: Colour, length: Metres }
data Pile { hardware: List<Kind> = [], ropes: List<Strand> = [] }
data Cut { kept: PieceId, offcut: PieceId }

data Notebook {
  piles: List<Pile>,
  cuts: List<Cut> = [],
  stage: Stage = :packing,
  last_rigged: Map<Shaft, Pile> = Map(),
}

table may_move(from: Spot, to: Spot, stage: Stage) -> Bool {
  _                     | _              | :packing or :closed => false
  :bags                 | :bags          | _                   => false
  :lost                 | :lost          | _                   => false
  _                     | :bags or :lost | _                   => true
  :bags or :left_upper  | :upper         | _                   => true
  :bags or :left_middle | :middle        | _                   => true
  :bags or :left_lower  | :lower         | _                   => true
  :upper                | :left_upper    | :coming_out         => true
  :middle               | :left_middle   | :coming_out         => true
  :lower                | :left_lower    | :coming_out         => true
  _                     | _              | _                   => false
}

fn Notebook.pile(self, spot: Spot) -> edit Pile { @piles[Int(spot)] }

fn Notebook.hanging(self, shaft: Shaft) -> Pile {
  (rigged, left) = (@pile(shaft.rigged), @pile(shaft.left))
  Pile { hardware: rigged.hardware + left.hardware, ropes: rigged.ropes + left.ropes }
}

fn Notebook.labels(self) -> List<PieceId> {
  labels = @piles.flat_map(pile => pile.ropes.map(strand => strand.label))
  labels.sorted_by(label => (label.rope, label.piece))
}

fn Notebook.picked(self, pick: Few) -> PieceId? {
  labels = @labels()
  if labels.is_empty() { none } else { labels[pick % labels.size] }
}

fn Notebook.find(self, label: PieceId) -> (Spot, Strand) {
  for spot in Spot.all {
    for strand in @pile(spot).ropes {
      if strand.label == label { return (spot, strand) }
    }
  }

  panic("each label is in a pile")
}

fn Notebook.cross_out(edit self, label: PieceId) {
  for edit pile in @piles { pile.ropes.retain(strand => strand.label != label) }
}

fn Notebook.put(edit self, spot: Spot, strand: Strand) {
  @cross_out(strand.label)
  @pile(spot).ropes.push(strand)
}

fn Notebook.tip(edit self, from: Spot, to: Spot) {
  pile = replace(edit @piles[Int(from)], Pile {})
  @pile(to).hardware.extend(pile.hardware)
  @pile(to).ropes.extend(pile.ropes)
}

// This and the four below return false if the move makes no sense.
fn Notebook.write(edit self, move: Move) -> Bool {
  match move {
    :item(kind, from, to) => {
      at = @pile(from).hardware.find(kind) else return false
      if not may_move(from, to, @stage) { return false }
      _ = @pile(from).hardware.remove(at)
      @pile(to).hardware.push(kind)
    }
    :rig_item(kind, shaft) => return @write(:item(kind, :bags, shaft.rigged))
    :rope(pick, to) => {
      (from, strand) = @find(@picked(pick) else return false)
      if not may_move(from, to, @stage) { return false }
      @put(to, strand)
    }
    :as_before(shaft) => return @rig_as_before(shaft)
    :cut(pick, offcut) => return @cut(@picked(pick) else return false, offcut)
    :undo_cut(pick) => return @undo_cut(@picked(pick)?.rope else return false)
    :rest(shaft, to) => {
      if @pile(shaft.rigged) == Pile {} or not may_move(shaft.rigged, to, @stage) { return false }
      @tip(shaft.rigged, to)
    }
    :pack_rope(colour, length) => {
      if @stage != :packing { return false }
      @put(:bags, Strand { label: PieceId { rope: @labels().size, piece: 0 }, colour, length })
    }
    :unpack_rope(pick) => {
      (spot, strand) = @find(@picked(pick) else return false)
      if @stage != :packing or spot != :bags { return false }
      @cross_out(strand.label)
      @label_afresh()
    }
    :pack_hardware(kind, count) => {
      if @stage != :packing { return false }
      @pile(:bags).hardware.retain(other => other != kind)
      @pile(:bags).hardware.extend(List.filled(count, kind))
    }
    :enter(stage) => return @enter(stage)
  }

  true
}

// She rigs one thing at a time on a fresh page, and tears that out if the bags run short.
fn Notebook.rig_as_before(edit self, shaft: Shaft) -> Bool {
  wanted = @last_rigged.get(shaft) else return false
  if @stage != :going_down or not @hanging(shaft).ropes.is_empty() { return false }

  var page = self
  for rope in wanted.ropes {
    alike = page.pile(:bags).ropes
      .filter(other => (other.colour, other.length) == (rope.colour, rope.length))
    page.put(shaft.rigged, alike.min_by(it => (it.label.rope, it.label.piece)) else return false)
  }

  var there = @hanging(shaft).hardware
  for kind in wanted.hardware {
    if there.find(kind) is some(at) {
      _ = there.remove(at)
    } else if not page.write(:rig_item(kind, shaft)) {
      return false
    }
  }

  self = page
  true
}

fn Notebook.cut(edit self, label: PieceId, length: Length) -> Bool {
  (spot, strand) = @find(label)

  // Cutting a rope that's been written off would put bad rope in the bags.
  if @stage is :packing | :closed or spot == :lost or length >= strand.length { return false }
  offcut = PieceId { ..label, piece: @labels().count(other => other.rope == label.rope) }
  @put(spot, Strand { ..strand, length: strand.length - length })
  @put(:bags, Strand { ..strand, label: offcut, length })
  @cuts.push(Cut { kept: label, offcut })
  true
}

fn Notebook.undo_cut(edit self, rope: Size) -> Bool {
  at = @cuts.find_last_where(cut => cut.kept.rope == rope) else return false
  (spot, kept) = @find(@cuts[at].kept)
  (offcut_spot, offcut) = @find(@cuts[at].offcut)
  if @stage is :packing | :closed or offcut_spot != :bags or spot == :lost { return false }
  _ = @cuts.remove(at)
  @cross_out(offcut.label)
  @put(spot, Strand { ..kept, length: kept.length + offcut.length })
  true
}

fn Notebook.enter(edit self, stage: Stage) -> Bool {
  match (@stage, stage) {
    (:packing | :coming_out, :going_down) | (:closed, :coming_out) => {}
    (:going_down, :coming_out) => {
      for shaft in Shaft.all {
        if not @hanging(shaft).ropes.is_empty() { @last_rigged[shaft] = @hanging(shaft) }
      }
    }
    (:coming_out, :closed) if Shaft.all.all(shaft => @pile(shaft.rigged) == Pile {}) => {}
    (:closed, :packing) => {
      @piles[Int(Spot.lost)] = Pile {}
      for shaft in Shaft.all { @tip(shaft.left, shaft.rigged) }
      @cuts.clear()
      @label_afresh()
    }
    else => return false
  }

  @stage = stage
  true
}

// On the surface, each piece is a rope of its own.
fn Notebook.label_afresh(edit self) {
  labels = @labels()
  for edit pile in @piles {
    for edit strand in pile.ropes {
      strand.label = PieceId { rope: labels.find(strand.label) else panic("it's listed"), piece: 0 }
    }
  }
}

fn Notebook.step_for(self, move: Move) -> Step? {
  match move {
    :item(kind, from, to) => :move_item(kind, from.place, to.place)
    :rig_item(kind, shaft) => :move_item(kind, :bags, shaft.rigged.place)
    :rope(pick, to) => :move_line(try @picked(pick), to.place)
    :as_before(shaft) => :rig_as_before(Int(shaft))
    :cut(pick, offcut) => :cut(try @picked(pick), offcut)
    :undo_cut(pick) => :undo_cut((try @picked(pick)).rope)
    :rest(shaft, to) => :move_rest(Int(shaft), to.place)
    :pack_rope(colour, length) => :pack_rope(colour, length)
    :unpack_rope(pick) => :unpack_rope((try @picked(pick)).rope)
    :pack_hardware(kind, count) => :pack_hardware(kind, count)
    :enter(:going_down) => if @stage == :packing { :go_down } else { :rig_more }
    :enter(:coming_out) => if @stage == :closed { :reopen } else { :head_out }
    :enter(:closed) => :close
    :enter(:packing) => :next_day
  }
}

fn Notebook.balance(self, amount: fn(Pile) -> Int) -> Balance<Int> {
  Balance {
    went_down: @piles.sum(pile => amount(pile)),
    in_bags: amount(@pile(:bags)),
    on_pitches: Shaft.all.sum(shaft => amount(@pile(shaft.rigged)) + amount(@pile(shaft.left))),
    written_off: amount(@pile(:lost)),
  }
}

fn compare(trip: Trip, notebook: Notebook) {
  expect trip.stage == notebook.stage
  for spot in Spot.all {
    pile = notebook.pile(spot)
    lines = trip.gear.lines_at(spot.place)
    expect lines.map(line => Strand { label: line.id, colour: line.colour, length: line.length })
      == pile.ropes.sorted_by(it => (-it.length.units, it.label.rope, it.label.piece))
    for kind in Kind.all {
      expect trip.gear.count(kind, spot.place) == pile.hardware.count(other => other == kind)
    }
  }

  for kind in Kind.all {
    expect ledger.of_hardware(trip.gear, kind)
      == notebook.balance(pile => pile.hardware.count(other => other == kind))
  }

  longest = notebook.pile(:bags).ropes.map(strand => strand.length).max() else 0.0
  expect reach.deepest_drop(trip.gear, trip.allowance) == max(longest - 3.0, 0.0)
}

fn play(edit trip: Trip, edit notebook: Notebook, moves: [Move]) {
  for move in moves {
    step = notebook.step_for(move) else continue
    expect trip.apply(step) == notebook.write(move)
    compare(trip, notebook)
  }

  // A trip that wouldn't read back would be lost at the next reload.
  expect json.try_decode<Trip>(json.encode(trip)) == trip
}

fn at_third_pitch() -> (Trip, Notebook) {
  var trip = sample.trip()
  expect trip.apply(:go_down)
  for pitch in 0..3 {
    if pitch > 0 { expect trip.apply(:add_pitch) }
    expect trip.apply(:describe_pitch(pitch, Pitch { name: "A shaft" }))
  }

  var notebook = Notebook { piles: List.filled(Spot.all.size, Pile {}) }
  packing: List<Move> = [
    :pack_rope(:red, 80.0),
    :pack_rope(:blue, 55.0),
    :pack_rope(:yellow, 40.0),
    :pack_rope(:green, 22.0),
    :enter(:going_down),
  ]
  for move in packing { expect notebook.write(move) }
  notebook.pile(:bags).hardware =
    List.filled(24, Kind.anchor) + List.filled(8, Kind.sling) + List.filled(30, Kind.carabiner)

  (trip, notebook)
}

// Random moves would seldom finish a count, so each day is also led through its stages.
data Day {
  down: List<Move>,
  out: List<Move>,
  stripped: List<Shaft>,
  closed: List<Move>,
  packing: List<Move>,
}

test "a trip agrees with a paper notebook, day after day" (first: Day, second: Day, third: Day) {
  var (trip, notebook) = at_third_pitch()
  for day in [first, second, third] {
    play(edit trip, edit notebook, [:enter(:going_down)] + day.down)
    play(edit trip, edit notebook, [:enter(:coming_out)] + day.out + [:enter(:coming_out)])
    play(edit trip, edit notebook, day.stripped.map(shaft => Move.rest(shaft, :bags)))
    play(edit trip, edit notebook, Shaft.all.map(shaft => Move.rest(shaft, shaft.left)))
    play(edit trip, edit notebook, [:enter(:closed)] + day.closed)
    play(edit trip, edit notebook, [:enter(:packing)] + day.packing)
  }
}

// Random days would seldom rope a pitch, strip it, and then rig it as before.
test "so does a pitch that's rigged as before, whatever has become of its gear" (
  ropes: List<Few>,
  hardware: List<Kind>,
  since: List<Move>,
  put_on_first: List<Kind>,
  packed: (Kind, Few),
) {
  var (trip, notebook) = at_third_pitch()
  var moves: List<Move> = [:cut(0, 40.0), :cut(3, 20.0), :rope(0, :middle)]
  moves.extend(ropes.map(pick => Move.rope(pick, :middle)))
  moves.extend(hardware.map(kind => Move.rig_item(kind, :middle)))
  moves.extend([:enter(:coming_out), :rest(:middle, :bags), :enter(:closed), :enter(:packing)])
  moves.extend([:pack_hardware(packed.0, packed.1), :enter(:going_down)])
  moves.extend(put_on_first.map(kind => Move.rig_item(kind, :middle)))
  play(edit trip, edit notebook, moves + since + [:as_before(:middle), :as_before(:middle)])
}
