// Closed days, each just as it was closed.
import bytes { Bytes }
import codec
import gzip
import ../claims/stocktake { hardware_where, tenths_where }
import ./gear { Kind }
import ./length { Metres }
import ./trip { Trip }

// A logbook is saved again with every tap, so it keeps its days ready packed as one short text.
pub type Logbook { pub readonly packed: Text, pub readonly days: List<Frozen<Trip>> }
  claim every day in @days { day.stage == :closed }

pub Logbook is StandIn {
  fn stand_in(self) -> Text { copy @packed }
  fn from_stand_in(take packed: Text) -> Logbook? { unpack(packed) }
}

data Contents { days: List<Frozen<Trip>> }
Contents is Bytes { is_saved = true }

// Every packed logbook begins with this, which is gzip's own mark in base64.
pub const packed_start = "H4sI"

pub fn Logbook.new(take days: List<Frozen<Trip>>) -> Logbook {
  require every day in days { day.stage == :closed }

  Logbook { packed: codec.base64(gzip.compress(bytes.encode(Contents { days }))), days }
}

pub fn unpack(packed: Str) -> Logbook? {
  claim if result is some(book) { book.packed == packed }

  unzipped = gzip.decompress(try codec.from_base64(packed)) catch _ { return none }
  days = (try bytes.try_decode<Contents>(unzipped)).days
  if days.all(day => day.stage == :closed) { Logbook { packed, days } } else { none }
}

// What's written off is gone by the next morning, so no thing is counted on two days.
pub fn rope_written_off(days: [Frozen<Trip>]) -> Metres {
  claim result.units == days.sum(day => tenths_where(day.gear, place => place == :written_off))

  Metres.units(days.sum(day => day.gear.metres_in(:written_off).units))
}

pub fn hardware_written_off(days: [Frozen<Trip>], kind: Kind) -> Size {
  claim result == days.sum(day => hardware_where(day.gear, kind, place => place == :written_off))

  days.sum(day => day.gear.count(kind, :written_off))
}
