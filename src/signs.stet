// Signs in the corridor, which show how many spaces were free at their last refresh.
import ./bikes { Bike, RackCounts }
import ./garage { Aisle, Garage, aisles_at }
import ./layout { Amount, Layout, PositiveAmount }

// `shows` names the aisles on the sign. Without it, they all are.
pub data Sign { at_meters: Amount, shows: List<Text>? = none }
pub data Signage { positions: List<Sign>, refresh_seconds: PositiveAmount = 120 }

pub const no_signs = Signage { positions: [] }

pub type Signs { signage: Signage, aisle_names: List<Text>, shown: List<RackCounts> }
  claim every pub method { @signage == old @signage }

spec fn Signage.aisles_at_last_refresh(self, garage: Garage) -> [Aisle] {
  aisles_at(garage.past, garage.now.round_down(1s * @refresh_seconds))
}

pub spec fn Signs.show_last_refresh(self, garage: Garage) -> Bool {
  @shown == @signage.aisles_at_last_refresh(garage).map(aisle => aisle.free)
}

pub fn Signs.new(signage: Signage, layout: Layout, garage: Garage) -> Signs {
  claim result.signage == signage

  Signs { signage, aisle_names: layout.aisles.map(aisle => aisle.name), shown: count_free(garage) }
}

fn count_free(garage: Garage) -> List<RackCounts> { garage.aisles.map(aisle => aisle.free) }

// Call this just before the garage's clock moves on to `next`. No bike moves in between, so the
// racks are as they'll be at any refresh that falls there.
pub fn Signs.refresh_until(edit self, next: Moment, garage: Garage) {
  last_refresh = next.round_down(1s * @signage.refresh_seconds)
  if last_refresh > garage.now { @shown = count_free(garage) }
}

// Whether a sign at this spot says that the aisle has nothing for this bike.
pub fn Signs.says_full(self, at_meters: Int, aisle: Int, bike: Bike) -> Bool {
  // A sign that lists the aisle says so just when no space there was free for it at the last
  // refresh.
  claim every garage: Garage {
    if @show_last_refresh(garage) and @aisle_names.get(aisle) is some(name) {
      spaces = @signage.aisles_at_last_refresh(garage)[aisle].spaces
      had_room = any space in spaces { space.parked is none and bike.can_use(space.rack) }
      is_listed = any sign in @signage.positions {
        sign.at_meters == at_meters and sign.lists(name)
      }

      result == (is_listed and not had_room)
    }
  }

  not @shown[aisle].has_space_for(bike)
    and @signage.positions.any(
      sign => sign.at_meters == at_meters and sign.lists(@aisle_names[aisle])
    )
}

fn Sign.lists(self, aisle_name: Str) -> Bool {
  names = @shows else return true
  names.has(aisle_name)
}

// Where a walk along the corridor first comes to another sign, or else where it ends.
pub fn Signs.next_stop(self, from_meters: Int, to_meters: Int) -> Int {
  var stop = to_meters
  for sign in @signage.positions {
    if min(from_meters, stop) < sign.at_meters < max(from_meters, stop) { stop = sign.at_meters }
  }

  stop
}
