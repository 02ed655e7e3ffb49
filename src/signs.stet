// Signs in the corridor, which show whether an aisle had any space of each kind free at their
// last refresh.
import bitset { BitSet }
import ./bikes { Bike, Rack }
import ./floor { Floor }
import ./garage { Aisle, Garage, aisles_at }
import ./layout { Amount, PositiveAmount, corridor_time }

// `shows` names the aisles on the sign. Without it, they all are.
pub data Sign { at_meters: Amount, shows: List<Text>? = none }
pub data Signage { positions: List<Sign>, refresh_seconds: PositiveAmount = 120 }

pub const no_signs = Signage { positions: [] }

// A spot in the corridor that has signs, and the aisles that they list.
data Post { at_meters: Amount, aisles: BitSet }

pub type Signs {
  signage: Signage,
  aisle_names: List<Text>,  // for the claims about the posts
  posts: List<Post>,        // from the entrance inward
  with_room: List<BitSet>,  // for each kind of rack, the aisles that are shown to have one free
}
  claim every pub method { @signage == old @signage }

  // The posts are in order, and have just the file's signs.
  claim every later, far in @posts {
    every near in @posts[..later] { near.at_meters <= far.at_meters }
  }

  claim every sign in @signage.positions {
    any post in @posts { post.at_meters == sign.at_meters }
  }
  claim every post in @posts {
    every aisle, name in @aisle_names {
      post.aisles.has(aisle) == @signage.lists(post.at_meters, name)
    }
  }

spec fn Signage.aisles_at_last_refresh(self, garage: Garage) -> [Aisle] {
  aisles_at(garage.past, garage.now.round_down(1s * @refresh_seconds))
}

pub spec fn Signs.show_last_refresh(self, garage: Garage) -> Bool {
  shows_room(@with_room, @signage.aisles_at_last_refresh(garage))
}

spec fn shows_room(with_room: [BitSet], aisles: [Aisle]) -> Bool {
  with_room.size == 3 and every rack in Rack.all {
    every index, aisle in aisles {
      with_room[Int(rack)].has(index) == (aisle.free.count(rack) > 0)
    }
  }
}

spec fn Signage.lists(self, at_meters: Int, name: Text) -> Bool {
  any sign in @positions { sign.at_meters == at_meters and sign.lists(name) }
}

pub fn Signs.new(signage: Signage, floor: Floor, garage: Garage) -> Signs {
  claim result.signage == signage

  aisle_names = floor.aisles.map(aisle => aisle.name)
  var spots = signage.positions.map(sign => sign.at_meters).sorted()
  spots.dedup()
  posts = spots.map(at_meters => Post(at_meters, signage, aisle_names))
  Signs { signage, aisle_names, posts, with_room: find_room(garage) }
}

fn Post.new(at_meters: Amount, signage: Signage, aisle_names: [Text]) -> Post {
  claim result.at_meters == at_meters
  claim every aisle, name in aisle_names {
    result.aisles.has(aisle) == signage.lists(at_meters, name)
  }

  signs = signage.positions.filter(sign => sign.at_meters == at_meters)
  var aisles = BitSet()
  for aisle, name in aisle_names {
    if signs.any(sign => sign.lists(name)) { aisles.add(aisle) }
  }

  Post { at_meters, aisles }
}

fn Sign.lists(self, aisle_name: Str) -> Bool {
  names = @shows else return true
  names.has(aisle_name)
}

fn find_room(garage: Garage) -> List<BitSet> {
  claim shows_room(result, garage.aisles)

  Rack.all.map(rack => aisles_with_free(rack, garage.aisles))
}

fn aisles_with_free(rack: Rack, aisles: [Aisle]) -> BitSet {
  claim every index, aisle in aisles { result.has(index) == (aisle.free.count(rack) > 0) }

  var found = BitSet()
  for index, aisle in aisles {
    if aisle.free.count(rack) > 0 { found.add(index) }
  }

  found
}

pub fn Signs.last_refresh(self, now: Moment) -> Moment {
  now.round_down(1s * @signage.refresh_seconds)
}

// Call this just before the garage's clock moves on to `next`. No bike moves in between, so the
// racks are as they'll be at any refresh that falls there.
pub fn Signs.refresh_until(edit self, next: Moment, garage: Garage) {
  if @last_refresh(next) > garage.now { @with_room = find_room(garage) }
}

// Those of these aisles that had nothing for this bike at the last refresh.
fn Signs.without_room(self, take aisles: BitSet, bike: Bike) -> BitSet {
  for rack in Rack.all {
    if bike.can_use(rack) { aisles.remove_all(@with_room[Int(rack)]) }
  }

  aisles
}

// The aisles that the signs at this spot say have nothing for this bike.
pub fn Signs.full_aisles(self, at_meters: Int, bike: Bike) -> BitSet {
  // A sign that lists an aisle says so just when no space there was free for it at the last
  // refresh.
  claim every garage: Garage {
    every aisle, shown in @signage.aisles_at_last_refresh(garage) {
      if @show_last_refresh(garage) and @aisle_names.get(aisle) is some(name) {
        had_room = any space in shown.spaces { space.parked is none and bike.can_use(space.rack) }
        result.has(aisle) == (@signage.lists(at_meters, name) and not had_room)
      }
    }
  }

  post = @posts.get(@posts.partition_point(post => post.at_meters < at_meters)) else return BitSet()
  if post.at_meters == at_meters { @without_room(post.aisles, bike) } else { BitSet() }
}

// Where a walk that begins now first comes to a sign that may rule out one of these aisles, or
// else where it ends. Until their next refresh, it's already known what the signs on the way will
// say.
pub fn Signs.next_stop(
  self,
  from_meters: Int,
  to_meters: Int,
  now: Moment,
  aisles: BitSet,
  bike: Bike,
) -> Int {
  full = @without_room(aisles, bike)
  until_refresh = @last_refresh(now) + 1s * @signage.refresh_seconds - now
  first = @posts.partition_point(post => post.at_meters <= min(from_meters, to_meters))
  end = @posts.partition_point(post => post.at_meters < max(from_meters, to_meters))
  for passed in 0..end - first {
    post = @posts[if from_meters < to_meters { first + passed } else { end - 1 - passed }]
    is_refreshed = corridor_time(from_meters, post.at_meters) >= until_refresh
    if post.aisles.has_any(if is_refreshed { aisles } else { full }) { return post.at_meters }
  }

  to_meters
}
