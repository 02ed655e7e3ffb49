// The garage as it's played. An aisle's number, anywhere in a run, is its position here, and so
// never depends on where the file lists it.
import ./layout { AisleLayout, Amount, Layout, corridor_time }

pub type Floor {
  pub readonly aisles: List<AisleLayout>,
  pub readonly stairs_at_meters: Amount,
  pub readonly platform_seconds: Amount,
  pub readonly street_seconds: Amount,
}
  // The aisles go from the entrance inward, and those that are equally far in go by name. Staff and
  // riders settle ties by this order.
  claim every later, far in @aisles {
    every near in @aisles[..later] {
      near.at_meters < far.at_meters or (near.at_meters == far.at_meters and near.name <= far.name)
    }
  }

// Only the order of their aisles may differ.
pub spec fn Floor.is_same_garage(self, layout: Layout) -> Bool {
  is_permutation(@aisles, layout.aisles)
    and @stairs_at_meters == layout.stairs_at_meters
    and @platform_seconds == layout.platform_seconds
    and @street_seconds == layout.street_seconds
}

// Text is compared by its UTF-8, which is in the order of its code points.
pub fn Floor.new(layout: Layout) -> Floor {
  claim result.is_same_garage(layout)

  Floor {
    aisles: layout.aisles.sorted_by(aisle => (aisle.at_meters, aisle.name[..])),
    stairs_at_meters: layout.stairs_at_meters,
    platform_seconds: layout.platform_seconds,
    street_seconds: layout.street_seconds,
  }
}

pub fn Floor.find_aisle(self, name: Str) -> Int? { @aisles.find_where(aisle => aisle.name == name) }

// The number of the first aisle that's at least this far in, or else the number of aisles.
pub fn Floor.first_aisle_from(self, meters: Int) -> Int {
  @aisles.partition_point(aisle => aisle.at_meters < meters)
}

pub fn Floor.time_to_train(self, from_meters: Int) -> Duration {
  corridor_time(from_meters, @stairs_at_meters) + 1s * @platform_seconds
}
