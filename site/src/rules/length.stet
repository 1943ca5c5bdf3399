// Lengths are whole tenths of a metre, so no rope is ever lost to rounding.

pub type Metres = Decimal(1)

// The length of a rope, or the depth of a pitch. No known shaft is anywhere near the limit.
pub type Length = Metres where 0.0 < it <= 999.9

// The rope that a rigger sets aside for the knots on one drop.
pub type Allowance = Metres where 0.0 <= it <= 999.9

// Gives "38" or "38.5", since a tenth of zero is only more to read.
pub fn figure(length: Metres) -> Text {
  text = "{length}"
  text.strip_suffix(".0") else text
}

pub fn in_metres(length: Metres) -> Text { "{figure(length)} m" }

expect in_metres(100.0) == "100 m"
expect in_metres(38.5) == "38.5 m"
expect in_metres(0.0) == "0 m"
