// The staff's rounds. They see how long a bike has stood, but not whether its owner will be back.
import ./bikes { Bike, BikeId }
import ./calendar { one_day }
import ./garage { Garage, Place, parked_at }
import ./layout { Amount, PositiveAmount }

pub data Rounds {
  every_days: PositiveAmount,
  tag_after_days: Amount,  // how long a bike has to have stood to get a tag
  notice_days: Amount,
  removals_per_day: PositiveAmount? = none,
}

// The first round is on day 0.
pub fn Rounds.is_due(self, day: Int) -> Bool { day % @every_days == 0 }

// The day on which a bike goes that has stood for these whole days at noon on day 0.
pub fn Rounds.first_removal_day(self, days_stood: Amount = 0) -> Int {
  max(@tag_after_days - days_stood, 0).round_up(@every_days) + @notice_days
}

// Returns how many tags were given.
pub fn tag_idle_bikes(edit garage: Garage, rounds: Rounds) -> Int {
  // Each tag gives all the notice that the manager asked for.
  claim before Garage.tag(_, _, notice) { notice == 24h * rounds.notice_days }

  // No bike gets one until it has stood for as long as the manager allows.
  claim before Garage.tag(racks, place, _) {
    parked_at(racks, place) is some(parked)
      and racks.now - parked.since >= 24h * rounds.tag_after_days
  }

  claim every id: BikeId { garage.holds(id) == (old garage).holds(id) }

  var tags = 0
  for place in garage.places() {
    parked = garage.space(place).parked else continue
    if garage.now - parked.since >= one_day * rounds.tag_after_days {
      if garage.tag(place, one_day * rounds.notice_days) { tags += 1 }
    }
  }

  tags
}

// The overdue bikes, with those that have stood longest first. Ties go by their places.
fn removal_queue(garage: Garage) -> List<Place> {
  garage.places()
    .filter(place => garage.space(place).has_overdue_bike(garage.now))
    .sorted_by(place => (standing_since(garage, place), place.aisle, place.space))
}

fn standing_since(garage: Garage, place: Place) -> Moment {
  garage.space(place).parked?.since else panic("the space holds a bike")
}

// One day's removals.
pub fn remove_overdue_bikes(edit garage: Garage, rounds: Rounds) -> List<Bike> {
  claim garage.removals == (old garage).removals + result.size
  claim every id: BikeId {
    if garage.holds(id) { (old garage).holds(id) }
  }

  var queue = removal_queue(garage)
  if rounds.removals_per_day is some(limit) { queue.truncate(limit) }
  queue.filter_map(place => garage.remove_if_overdue(place))
}
