// The garage as the file gives it. One corridor runs in from the entrance, and dead-end aisles open
// off it.
import ./bikes { RackCounts }

// A whole number from the manager. The limit keeps sums of days and walks within the clock's range.
pub type Amount = Int where 0 <= it <= 1_000_000
pub type PositiveAmount = Int where 1 <= it <= 1_000_000

// The bikes that are in an aisle before any rider, and that nobody comes back for.
pub data Abandoned {
  lower: Amount = 0,
  upper: Amount = 0,
  wide: Amount = 0,
  days: Amount = 0,  // how long they've stood at the start of day 0
}

pub fn Abandoned.racks(self) -> RackCounts {
  RackCounts { lower: @lower, upper: @upper, wide: @wide }
}

pub fn Abandoned.bikes(self) -> Int { @lower + @upper + @wide }

pub data AisleLayout {
  name: Text,
  at_meters: Amount,  // how far along the corridor it opens
  length_meters: Amount,
  lower: Amount = 0,
  upper: Amount = 0,
  wide: Amount = 0,
  abandoned: Abandoned = Abandoned {},
}

pub fn AisleLayout.racks(self) -> RackCounts {
  RackCounts { lower: @lower, upper: @upper, wide: @wide }
}

pub fn AisleLayout.spaces(self) -> Int { @lower + @upper + @wide }

pub type Aisles = List<AisleLayout> where it.size > 0, "needs at least one aisle"

// Its aisles are in the file's order, and have no numbers. A run is played on a `Floor`.
pub data Layout {
  aisles: Aisles,
  stairs_at_meters: Amount = 0,   // where the way to the platform leaves the corridor
  platform_seconds: Amount = 60,  // from there to the train's door
  street_seconds: Amount = 300,   // to leave a bike outside, and get back to the entrance
}

pub fn Layout.backlog(self) -> Int { @aisles.sum(aisle => aisle.abandoned.bikes()) }

// How long the backlog's oldest bike has stood, or none if there's no backlog.
pub fn Layout.oldest_backlog_days(self) -> Amount? {
  @aisles.filter(aisle => aisle.abandoned.bikes() > 0).map(aisle => aisle.abandoned.days).max()
}

// People walk at 1.25 meters a second, with a bike or without.
pub fn walk_time(cm: Int) -> Duration { 8ms * cm }

pub fn corridor_time(from_meters: Int, to_meters: Int) -> Duration {
  walk_time((to_meters - from_meters).abs() * 100)
}
