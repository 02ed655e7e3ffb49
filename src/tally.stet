// What happened to the riders and their bikes over some stretch of time.

// `street_needlessly` means that a suitable space was free somewhere when the rider gave up.
pub type Parking = rack | street | street_needlessly

pub data Visit { search_time: Duration, parking: Parking, missed_train: Bool }

pub type Tally {
  pub readonly riders: Int = 0,
  pub readonly missed_trains: Int = 0,
  pub readonly gave_up: Int = 0,
  pub readonly gave_up_needlessly: Int = 0,
  pub readonly tags: Int = 0,
  pub readonly moves: Int = 0,
  pub readonly removals: Int = 0,
  pub readonly owners_came_back: Int = 0,  // for a bike that had been removed
  riders_by_search_seconds: Map<Int, Int> = Map(),
}

pub fn Tally.new() -> Tally { Tally {} }

pub fn Tally.record(edit self, visit: Visit) {
  @riders += 1
  @riders_by_search_seconds.increment((visit.search_time + 500ms).seconds())
  if visit.missed_train { @missed_trains += 1 }
  if visit.parking != :rack { @gave_up += 1 }
  if visit.parking == :street_needlessly { @gave_up_needlessly += 1 }
}

pub fn Tally.record_tags(edit self, tags: Int) { @tags += tags }
pub fn Tally.record_moves(edit self, moves: Int) { @moves += moves }

pub fn Tally.record_removal(edit self, owner_comes_back: Bool) {
  @removals += 1
  if owner_comes_back { @owners_came_back += 1 }
}

pub fn Tally.add(edit self, other: Tally) {
  @riders += other.riders
  @missed_trains += other.missed_trains
  @gave_up += other.gave_up
  @gave_up_needlessly += other.gave_up_needlessly
  @tags += other.tags
  @moves += other.moves
  @removals += other.removals
  @owners_came_back += other.owners_came_back
  for seconds, riders in other.riders_by_search_seconds {
    @riders_by_search_seconds.get_or_insert(seconds, 0) += riders
  }
}

pub fn Tally.total(tallies: [Tally]) -> Tally {
  claim result.riders == tallies.sum(tally => tally.riders)
  claim result.missed_trains == tallies.sum(tally => tally.missed_trains)
  claim result.gave_up == tallies.sum(tally => tally.gave_up)
  claim result.gave_up_needlessly == tallies.sum(tally => tally.gave_up_needlessly)
  claim result.tags == tallies.sum(tally => tally.tags)
  claim result.moves == tallies.sum(tally => tally.moves)
  claim result.removals == tallies.sum(tally => tally.removals)
  claim result.owners_came_back == tallies.sum(tally => tally.owners_came_back)

  var total = Tally()
  for tally in tallies { total.add(tally) }
  total
}

// The time within which this share of the searches were over, or none if nobody came.
pub fn Tally.search_seconds(self, percent: Int) -> Int? {
  var finished = 0
  for seconds in @riders_by_search_seconds.keys().sorted() {
    finished += @riders_by_search_seconds[seconds]
    if finished * 100 >= @riders * percent { return seconds }
  }

  none
}
