// The sums that the page shows under "It all adds up".
import ./gear { Gear, Kind }
import ./length { Metres }

pub data Balance<T> { went_down: T, in_bags: T, on_pitches: T, written_off: T }

pub fn of_hardware(gear: Gear, kind: Kind) -> Balance<Int> {
  claim result.went_down == gear.total(kind)
  claim result.in_bags + result.on_pitches + result.written_off == result.went_down

  Balance<Int> {
    went_down: gear.total(kind),
    in_bags: gear.count_in(kind, :bags),
    on_pitches: gear.count_in(kind, :pitches),
    written_off: gear.count_in(kind, :written_off),
  }
}

pub fn of_rope(gear: Gear) -> Balance<Metres> {
  claim result.went_down == gear.total_metres()
  claim result.in_bags + result.on_pitches + result.written_off == result.went_down

  Balance {
    went_down: gear.total_metres(),
    in_bags: gear.metres_in(:bags),
    on_pitches: gear.metres_in(:pitches),
    written_off: gear.metres_in(:written_off),
  }
}
