// The sums that the page shows under "It all adds up".
import ../claims/stocktake { hardware_where, tenths_where }
import ./gear { Gear, Kind }
import ./length { Metres }

pub data Balance<T> { went_down: T, in_bags: T, on_pitches: T, written_off: T }

pub fn of_hardware(gear: Gear, kind: Kind) -> Balance<Int> {
  claim result.went_down == gear.total(kind)
  claim result.in_bags == hardware_where(gear, kind, place => place == :bags)
  claim result.on_pitches == hardware_where(gear, kind, place => place is :rigged(_) | :left(_))
  claim result.written_off == hardware_where(gear, kind, place => place == :written_off)
  claim result.in_bags + result.on_pitches + result.written_off == result.went_down

  Balance<Int> {
    went_down: gear.total(kind),
    in_bags: gear.count_in(kind, :bags),
    on_pitches: gear.count_in(kind, :pitches),
    written_off: gear.count_in(kind, :written_off),
  }
}

pub fn of_rope(gear: Gear) -> Balance<Metres> {
  claim result.went_down == gear.total_metres()
  claim result.in_bags.units == tenths_where(gear, place => place == :bags)
  claim result.on_pitches.units == tenths_where(gear, place => place is :rigged(_) | :left(_))
  claim result.written_off.units == tenths_where(gear, place => place == :written_off)
  claim result.in_bags + result.on_pitches + result.written_off == result.went_down

  // Each rope adds up by itself, and saying so saves a long search.
  prove every rope in gear.ropes {
    rope.tenths_in(:bags) + rope.tenths_in(:pitches) + rope.tenths_in(:written_off)
      == rope.length.units
  }

  Balance {
    went_down: gear.total_metres(),
    in_bags: gear.metres_in(:bags),
    on_pitches: gear.metres_in(:pitches),
    written_off: gear.metres_in(:written_off),
  }
}
