// The outline of one shaft, in a box that's 100 units each way. The shaft goes down the left, and a
// passage at its foot leads right, so drawing every other one mirrored joins them into a cave.
import random

pub data Point { x: Int, y: Int }
pub data Walls { outer: List<Point>, inner: List<Point> }

const floor_side = [
  (12, 0), (10, 12), (13, 25), (8, 38), (10, 52), (6, 66), (7, 80), (14, 91), (26, 94), (38, 92),
  (50, 93), (54, 100),
]

const roof_side = [
  (46, 0), (47, 12), (45, 25), (50, 38), (48, 52), (54, 66), (66, 73), (80, 77), (90, 87),
  (88, 100),
]

// The rock is rough, but the same pitch always has the same shape.
pub fn walls(pitch: Size) -> Walls {
  Walls { outer: roughened(floor_side, 2 * pitch), inner: roughened(roof_side, 2 * pitch + 1) }
}

// The ends stay where they are, to meet the shafts above and below.
fn roughened(wall: [(Int, Int)], seed: Int) -> List<Point> {
  var bumps = random.new(u64(seed))
  var points = wall.map(((x, y)) => Point { x, y })
  for at in 1..points.size - 1 { points[at].x += bumps.below(9) - 4 }

  points
}

test "each shaft's foot meets the mirrored head of the next" (pitch: u8) {
  (above, below) = (walls(pitch), walls(Int(pitch) + 1))
  expect above.outer.last()?.x == 100 - below.inner[0].x
  expect above.inner.last()?.x == 100 - below.outer[0].x
}
