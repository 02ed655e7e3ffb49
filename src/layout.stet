// The garage's floor plan. One corridor runs in from the entrance, and dead-end aisles open off it.
import ./bikes { RackCounts }

// A whole number from the manager. The limit keeps sums of days and walks within the clock's range.
pub type Amount = Int where 0 <= it <= 1_000_000
pub type PositiveAmount = Int where 1 <= it <= 1_000_000

pub data AisleLayout {
  name: Text,
  at_meters: Amount,  // how far along the corridor it opens
  length_meters: Amount,
  lower: Amount = 0,
  upper: Amount = 0,
  wide: Amount = 0,
}

pub fn AisleLayout.racks(self) -> RackCounts {
  RackCounts { lower: @lower, upper: @upper, wide: @wide }
}
