// The outline of one shaft, in a box that's 100 units each way. The shaft goes down the left, and a
// passage at its foot leads right, so drawing every other one mirrored joins them into a cave.
import random
import ./gear { Line }
import ./trip { Trip }
import ./words

pub data Point { x: Int, y: Int }
pub data Walls { outer: List<Point>, inner: List<Point> }

const floor_side = [
  (12, 0), (10, 12), (13, 25), (8, 38), (10, 52), (6, 66), (7, 80), (14, 91), (26, 94), (38, 92),
  (50, 93), (54, 100),
]

const roof_side = [
  (46, 0), (47, 12), (45, 25), (50, 38), (48, 52), (54, 66), (66, 73), (80, 77), (90, 87),
  (88, 100),
]

// The rock is rough, but the same pitch always has the same shape.
pub fn walls(pitch: Size) -> Walls {
  Walls { outer: roughened(floor_side, 2 * pitch), inner: roughened(roof_side, 2 * pitch + 1) }
}

// The ends stay where they are, to meet the shafts above and below.
fn roughened(wall: [(Int, Int)], seed: Int) -> List<Point> {
  var bumps = random.new(u64(seed))
  var points = wall.map(((x, y)) => Point { x, y })
  for at in 1..points.size - 1 { points[at].x += bumps.below(9) - 4 }

  points
}

// The first rope runs from the lip to here, and they all hang straight down from it.
pub const hang = Point { x: 28, y: 9 }

const floor = 93

// How far down a pitch's ropes go. The gap isn't to scale, so that even a tenth of a metre shows.
pub fn rope_foot(trip: Trip, pitch: Size) -> Int {
  claim (result == floor) == (words.warning(trip, pitch) is none) and result <= floor

  if trip.shortfall(pitch) is none { floor } else { 60 }
}

// Where each rope ends. Half of the drop is shared equally, so that the shortest can be seen, and
// the other half by length.
pub fn rope_ends(lines: [Line], foot: Int) -> List<F64> {
  total = lines.sum(line => line.length.units)
  var ends = List<F64>(), so_far = 0
  for at, line in lines {
    so_far += line.length.units
    share = (F64(at + 1) / F64(lines.size) + F64(so_far) / F64(total)) / 2.0
    ends.push(F64(hang.y) + F64(foot - hang.y) * share)
  }

  ends
}

test "the ropes hang clear of the walls, over a floor that's where they end" (pitch: u8) {
  outline = walls(pitch)
  past =
    outline.outer.find_where(point => point.x >= hang.x) else panic("the floor passes under them")
  expect outline.outer[past - 1..=past].all(point => (point.y - floor).abs() <= 2)
  expect outline.inner.all(point => point.x > hang.x)
}

test "each shaft's foot meets the mirrored head of the next" (pitch: u8) {
  (above, below) = (walls(pitch), walls(Int(pitch) + 1))
  expect above.outer.last()?.x == 100 - below.inner[0].x
  expect above.inner.last()?.x == 100 - below.outer[0].x
}
