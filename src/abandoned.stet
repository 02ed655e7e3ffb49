// Which of the bikes in the garage nobody will come back for. Staff can't tell, so this only feeds
// the reports.
import ./bikes { BikeId, is_in_backlog }

// The backlog's bikes are known by their numbers, so they only have to be counted.
pub type AbandonedBikes { pub readonly backlog_left: Int, left_by_riders: Set<BikeId> = Set() }

pub fn AbandonedBikes.new(backlog: Int) -> AbandonedBikes {
  AbandonedBikes { backlog_left: backlog }
}

// Whether this bike, which is in the garage, is abandoned.
pub fn AbandonedBikes.has(self, id: BikeId) -> Bool { is_in_backlog(id) or @left_by_riders.has(id) }

// A rider has parked this bike for good.
pub fn AbandonedBikes.add(edit self, id: BikeId) { @left_by_riders.add(id) }

// Staff have taken this bike away, whether it was abandoned or not.
pub fn AbandonedBikes.remove(edit self, id: BikeId) {
  if is_in_backlog(id) { @backlog_left -= 1 } else { _ = @left_by_riders.swap_remove(id) }
}

test "a bike that a rider abandons doesn't count toward the backlog" {
  var abandoned = AbandonedBikes(2)
  abandoned.add(BikeId(1))
  expect [-1, 1, 2].map(id => abandoned.has(BikeId(id))) == [true, true, false]
  for id in [-1, 1, 2] { abandoned.remove(BikeId(id)) }
  expect abandoned.backlog_left == 1
}
