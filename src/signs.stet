// Signs in the corridor, which show how many spaces were free at their last refresh.
import ./bikes { Bike, RackCounts }
import ./garage { Garage }
import ./layout { Amount, Layout, PositiveAmount }

// `shows` names the aisles on the sign. Without it, they all are.
pub data Sign { at_meters: Amount, shows: List<Text>? = none }
pub data Signage { positions: List<Sign>, refresh_seconds: PositiveAmount = 120 }

pub const no_signs = Signage { positions: [] }

pub type Signs { signage: Signage, aisle_names: List<Text>, shown: List<RackCounts> }

pub fn Signs.new(signage: Signage, layout: Layout, garage: Garage) -> Signs {
  Signs { signage, aisle_names: layout.aisles.map(aisle => aisle.name), shown: count_free(garage) }
}

fn count_free(garage: Garage) -> List<RackCounts> { garage.aisles.map(aisle => aisle.free) }

// Call this just before the garage's clock moves on to `next`. No bike moves in between, so the
// racks are as they'll be at any refresh that falls there.
pub fn Signs.refresh_until(edit self, next: Moment, garage: Garage) {
  last_refresh = next.round_down(1s * @signage.refresh_seconds)
  if last_refresh > garage.now { @shown = count_free(garage) }
}

// Whether a sign at this spot says that the aisle has nothing for this bike.
pub fn Signs.says_full(self, at_meters: Int, aisle: Int, bike: Bike) -> Bool {
  not @shown[aisle].has_space_for(bike)
    and @signage.positions.any(
      sign => sign.at_meters == at_meters and sign.lists(@aisle_names[aisle])
    )
}

fn Sign.lists(self, aisle_name: Str) -> Bool {
  names = @shows else return true
  names.has(aisle_name)
}

// Where a walk along the corridor first comes to another sign, or else where it ends.
pub fn Signs.next_stop(self, from_meters: Int, to_meters: Int) -> Int {
  var stop = to_meters
  for sign in @signage.positions {
    if min(from_meters, stop) < sign.at_meters < max(from_meters, stop) { stop = sign.at_meters }
  }

  stop
}
