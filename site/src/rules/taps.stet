// A shivering thumb lands twice. The second touch is in the same spot, and sooner than anyone
// counts.

const bounce_time = 200ms
const thumb_pixels = 48.0

pub data Tap { x: F64, y: F64, ms: F64 }

pub fn Tap.is_bounce_of(self, earlier: Tap) -> Bool {
  is_near = (@x - earlier.x).abs() < thumb_pixels and (@y - earlier.y).abs() < thumb_pixels
  is_near and @ms - earlier.ms < F64(bounce_time.ms())
}

test "only a tap that's both soon and near is a bounce" {
  first = Tap { x: 100.0, y: 100.0, ms: 1000.0 }
  expect Tap { x: 90.0, y: 120.0, ms: 1199.0 }.is_bounce_of(first)
  expect not Tap { x: 100.0, y: 100.0, ms: 1200.0 }.is_bounce_of(first)
  expect not Tap { x: 40.0, y: 100.0, ms: 1050.0 }.is_bounce_of(first)
  expect not Tap { x: 100.0, y: 160.0, ms: 1050.0 }.is_bounce_of(first)
}
