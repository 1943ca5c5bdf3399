// The invented cave and kit that a first visit starts with.
import ./step { Step }
import ./trip { Trip }

const packing: List<Step> = [
  :pack_rope(:red, 80.0),
  :pack_rope(:blue, 55.0),
  :pack_rope(:yellow, 40.0),
  :pack_rope(:green, 22.0),
  :pack_hardware(:anchor, 24),
  :pack_hardware(:sling, 8),
  :pack_hardware(:carabiner, 30),
]

pub fn trip() -> Trip {
  var packed = Trip("Cold Kettle Pot", 3.0)
  for step in packing { _ = packed.apply(step) }

  packed
}
