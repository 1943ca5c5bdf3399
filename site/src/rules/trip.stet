// One day's trip, from packing the bags to the closing summary.
import bytes { Bytes }
import json { Json }
import ../claims/stocktake { is_roped, tenths_hung }
import ./gear { Gear, Kind }
import ./length { Allowance, Metres }
import ./place { Place }
import ./reach
import ./rig_as_before
import ./rigging as last_rigging { Rigging }
import ./rope { Rope }
import ./step { Pitch, Step }

pub type Stage = packing | going_down | coming_out | closed
pub Stage is Json

pub type Trip {
  pub readonly cave: Text,
  pub readonly day: Int,
  pub readonly stage: Stage,
  pub readonly allowance: Allowance,
  pub readonly gear: Gear,
  pub readonly pitches: List<Pitch>,
  // The pitch that the rigger is at.
  pub readonly at: Size,
  // Whether the deepest pitch was begun since she last headed out.
  pub readonly is_last_pitch_new: Bool = false,
  // What was on each pitch when a team last headed out with rope on it. It may stop short.
  pub readonly riggings: List<Rigging?> = [],
}
  claim @at < @pitches.size
  claim not @is_last_pitch_new or (@stage == :going_down and @pitches.size > 1)
  // No gear is on a pitch that doesn't exist, where nobody would be shown it.
  claim @gear.fits(@pitches.size)
  // The summary can't miss anything, since all that was rigged has been counted or marked.
  claim @stage != :closed or @gear.is_all_counted()
  // Packing takes or leaves whole ropes, so it would lose the pieces of one that was still cut.
  claim @stage != :packing or every rope in @gear.ropes { rope.pieces.size == 1 }

pub Trip is Json, Bytes

pub fn Trip.new(cave: Str, allowance: Allowance) -> Trip {
  Trip { cave, day: 1, stage: :packing, allowance, gear: Gear {}, pitches: [Pitch {}], at: 0 }
}

pub fn Trip.is_underground(self) -> Bool { @stage is :going_down | :coming_out }

pub fn Trip.is_counted(self, pitch: Size) -> Bool { @gear.has_nothing_at(:rigged(pitch)) }

// Whatever says that a pitch's rope is short has to go by this, so that they all agree.
pub fn Trip.shortfall(self, pitch: Size) -> Metres? {
  spec hung = tenths_hung(@gear, pitch, @allowance)
  claim if is_roped(@gear, pitch) and @pitches[pitch].depth is some(depth) and hung < depth.units {
    result is some(short) and short.units == depth.units - hung
  } else {
    result is none
  }

  reach.shortfall(@gear, pitch, try @pitches[pitch].depth, @allowance)
}

pub fn Trip.last_rigging(self, pitch: Size) -> Rigging? {
  if pitch < @riggings.size { @riggings[pitch] } else { none }
}

// What to bring for a pitch, which is said only while it has no rope.
pub fn Trip.reminder(self, pitch: Size) -> Rigging? {
  rigging = try @last_rigging(pitch)
  if @gear.lines_on(pitch).is_empty() { rigging } else { none }
}

// The way out takes the pitches in reverse, so this is the deepest that still has to be counted.
pub fn Trip.next_to_count(self) -> Size? {
  claim if result is some(pitch) {
    pitch < @pitches.size and not stocktake.is_empty(@gear, :rigged(pitch))
  }

  claim every pitch: Size {
    stocktake.is_empty(@gear, :rigged(pitch)) or (result is some(deepest) and pitch <= deepest)
  }

  for pitch in reverse 0..@pitches.size {
    if not @is_counted(pitch) { return pitch }
  }

  none
}

// Whether nothing at all has been recorded for the deepest pitch.
fn Trip.ends_blank(self) -> Bool {
  last = @pitches.size - 1
  @pitches[last] == Pitch {}
    and @gear.has_nothing_at(:rigged(last))
    and @gear.has_nothing_at(:left(last))
}

fn Trip.allows_move(self, from: Place, to: Place) -> Bool {
  if not @is_underground() or from == to { return false }

  match to {
    :bags | :written_off => true
    :rigged(pitch) => pitch < @pitches.size and (from == :bags or from == :left(pitch))
    :left(pitch) => @stage == :coming_out and from == :rigged(pitch)
  }
}

pub fn Trip.allows(self, step: Step) -> Bool {
  match step {
    :name_cave(_) | :pack_rope(_, _) | :pack_hardware(_, _) => @stage == :packing
    :change_cave | :go_down => @stage == :packing
    :unpack_rope(at) =>
      @stage == :packing and @gear.ropes.get(at) is some(rope) and rope.is_bagged()
    :set_allowance(_) => true
    :move_item(kind, from, to) => @gear.count(kind, from) > 0 and @allows_move(from, to)
    :move_line(id, to) => @gear.line(id) is some(line) and @allows_move(line.place, to)
    :rig_as_before(pitch) => @stage == :going_down
      and pitch < @pitches.size
      and @reminder(pitch) is some(rigging)
      and rig_as_before.lacking(rigging, @gear, pitch).is_empty()
    :cut(id, offcut) => @is_underground()
      and @gear.ropes.get(id.rope) is some(rope)
      and rope.can_cut(id.piece, offcut)
    :undo_cut(at) => @is_underground() and @gear.ropes.get(at) is some(rope) and rope.can_undo_cut()
    :add_pitch => @stage == :going_down and not @ends_blank()
    :visit(pitch) | :describe_pitch(pitch, _) => pitch < @pitches.size
    :head_out => @stage == :going_down
    :rig_more => @stage == :coming_out
    :move_rest(pitch, to) =>
      not @gear.has_nothing_at(:rigged(pitch)) and @allows_move(:rigged(pitch), to)
    :close => @stage == :coming_out and @gear.is_all_counted()
    :reopen | :next_day => @stage == :closed
  }
}

// This is the only way to change a trip. It returns false if the step isn't allowed.
pub fn Trip.apply(edit self, step: Step) -> Bool {
  claim result == old @allows(step)
  claim result or identical(self, old self)

  // From going underground until the next day's packing, no step changes how much went down.
  claim if @stage != :packing {
    @gear.total_metres() == old @gear.total_metres()
      and every kind: Kind { @gear.total(kind) == old @gear.total(kind) }
  }

  // Nothing gets on to the pitches unless just as much comes out of the bags.
  claim every kind: Kind {
    gained = @gear.count_in(kind, :pitches) - old @gear.count_in(kind, :pitches)
    gained <= 0 or gained == old @gear.count_in(kind, :bags) - @gear.count_in(kind, :bags)
  }

  if not @allows(step) { return false }

  match step {
    :name_cave(name) => @cave = name
    :pack_rope(colour, length) => @gear.ropes.push(Rope(colour, length))
    :unpack_rope(rope) => _ = @gear.ropes.remove(rope)
    :pack_hardware(kind, count) => @gear.pack(kind, count)
    :set_allowance(allowance) => @allowance = allowance
    :change_cave => self = Trip { ..Trip("A new cave", @allowance), gear: @gear.only_bags() }
    :go_down => @stage = :going_down
    :move_item(kind, from, to) => @gear.move_item(kind, from, to)
    :move_line(id, to) => @gear.ropes[id.rope].move(id.piece, to)
    :rig_as_before(pitch) => rig_as_before.put_back(
      edit @gear,
      pitch,
      @last_rigging(pitch) else panic("it has a reminder"),
    )
    :cut(id, offcut) => @gear.ropes[id.rope].cut(id.piece, offcut)
    :undo_cut(rope) => @gear.ropes[rope].undo_cut()
    :add_pitch => @add_pitch()
    :visit(pitch) => @at = pitch
    :describe_pitch(pitch, details) => @pitches[pitch] = details
    :head_out => @head_out()
    :rig_more => @stage = :going_down
    :move_rest(pitch, to) => @gear.move_all(:rigged(pitch), to)
    :close => @stage = :closed
    :reopen => @stage = :coming_out
    :next_day => self = Trip {
      ..self,
      day: @day + 1,
      stage: :packing,
      gear: @gear.next_morning(),
      at: 0,
    }
  }

  true
}

// A claim can't edit a trip, so it asks for the trip that a step would leave.
pub fn Trip.after(self, step: Step) -> Trip {
  var changed = self
  _ = changed.apply(step)
  changed
}

fn Trip.add_pitch(edit self) {
  proved require @stage == :going_down

  @pitches.push(Pitch {})
  @is_last_pitch_new = true
  @at = @pitches.size - 1
}

// A last pitch that she only looked down isn't kept. A stripped one is blank too, but stays.
fn Trip.head_out(edit self) {
  if @is_last_pitch_new and @ends_blank() { _ = @pitches.pop() }
  @is_last_pitch_new = false
  @at = @pitches.size - 1
  @stage = :coming_out
  @riggings = List.filled_by(
    @pitches.size,
    pitch => last_rigging.on_pitch(@gear, pitch) else @last_rigging(pitch),
  )
}
