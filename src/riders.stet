// Who comes to the station. Everything that's random is drawn here, with no sight of the garage,
// its signs or its rounds, so that every plan meets the same riders.
import random { Rng }
import time { TimeOfDay }
import ./bikes { Bike, BikeId }
import ./calendar { Weekday, one_day, start_of_day, weekday_of }
import ./layout { Amount, PositiveAmount }

// `weight` is the train's share of the riders, relative to the other trains.
pub data Train { leaves: TimeOfDay, weight: PositiveAmount = 1 }

pub type Timetable = List<Train> where it.size > 0, "needs at least one train"
pub type Percent = F64 where 0.0 <= it <= 100.0, "must be 0 to 100"
pub data Range { min: Amount, max: Amount } where min <= max, "has a min above its max"

// The percentages are chances for each visit. A long trip is only open to those who do return.
pub data Mix {
  commuters_per_weekday: Amount = 0,
  weekend_parkers_per_week: Amount = 0,
  cargo_bikes_per_weekday: Amount = 0,
  cannot_lift_percent: Percent = 30.0,
  follow_signs_percent: Percent = 80.0,
  usual_aisle_percent: Percent = 10.0,
  never_return_percent: Percent = 0.3,
  long_trip_percent: Percent = 0.3,
  long_trip_days: Range = Range { min: 7, max: 42 },
  early_seconds: Range = Range { min: 180, max: 720 },  // from the entrance to the train's leaving
  patience_seconds: Range = Range { min: 120, max: 360 },
}

pub data Rider {
  bike: Bike,
  arrives: Moment,
  train_leaves: Moment,
  patience: Duration,
  follows_signs: Bool,
  habit: u32?,       // picks their usual aisle, if they have one, as a share of 2^32
  returns: Moment?,  // none if the bike is abandoned
}

type Kind = commuter | weekend_parker | cargo

// Half of the weekend parkers leave on Friday, and the rest on Saturday.
fn Mix.count(self, kind: Kind, weekday: Weekday) -> Int {
  match kind {
    :commuter if weekday.is_workday() => @commuters_per_weekday
    :cargo if weekday.is_workday() => @cargo_bikes_per_weekday
    :weekend_parker if weekday == :friday => @weekend_parkers_per_week.ceil_div(2)
    :weekend_parker if weekday == :saturday => @weekend_parkers_per_week / 2
    :commuter | :cargo | :weekend_parker => 0
  }
}

// Values near the middle are the likeliest.
fn Range.draw(self, edit rng: Rng) -> Int {
  width = @max - @min
  @min + rng.between(0, width / 2) + rng.between(0, width.ceil_div(2))
}

pub type Crowd {
  mix: Mix,
  trains: Timetable,
  weights: List<F64>,
  rng: Rng,
  pub readonly last_id: Int = 0,
}

pub fn Crowd.new(mix: Mix, trains: Timetable, seed: Int, run: Int) -> Crowd {
  weights = trains.map(train => F64(train.weight))
  Crowd { mix, trains, weights, rng: random.stream(seed, run) }
}

// The riders for this day's trains, in no particular order.
pub fn Crowd.draw_day(edit self, day: Int) -> List<Rider> {
  // Their bikes are numbered on from the day before.
  claim every index, rider in result { Int(rider.bike.id) == old @last_id + index + 1 }
  claim @last_id == old @last_id + result.size

  var riders = List<Rider>()
  for kind in Kind.all {
    for _ in 0..@mix.count(kind, weekday_of(day)) { riders.push(@draw_rider(kind, day)) }
  }

  riders
}

// Everyone who comes if this crowd's first days are drawn once each, and in order.
pub spec fn Crowd.riders_within(self, days: Int) -> [Rider] {
  if days <= 0 { return [] }
  (_, riders) = @after(days - 1).with_day_drawn(days - 1) else return []
  @riders_within(days - 1) + riders
}

pub spec fn Crowd.after(self, days: Int) -> Crowd {
  if days <= 0 { return self }
  (crowd, _) = @after(days - 1).with_day_drawn(days - 1) else return self
  crowd
}

// This is for claims, which can't edit a crowd. To them it's none if the draw doesn't return.
fn Crowd.with_day_drawn(self, day: Int) -> (Crowd, List<Rider>)? {
  var crowd = copy self
  riders = crowd.draw_day(day)
  (crowd, riders)
}

fn Crowd.draw_rider(edit self, kind: Kind, day: Int) -> Rider {
  train = @rng.weighted(@weights) else panic("a timetable has a train of positive weight")
  train_leaves = start_of_day(day) + 1ms * @trains[train].leaves.ms_since_midnight()
  rider_can_lift = not @happens(@mix.cannot_lift_percent)
  @last_id += 1
  Rider {
    bike: Bike { id: BikeId(@last_id), is_cargo: kind == :cargo, rider_can_lift },
    arrives: train_leaves - 1s * @mix.early_seconds.draw(edit @rng),
    train_leaves,
    patience: 1s * @mix.patience_seconds.draw(edit @rng),
    follows_signs: @happens(@mix.follow_signs_percent),
    habit: if @happens(@mix.usual_aisle_percent) { u32.wrap(@rng.next()) } else { none },
    returns: @draw_return(kind, day, train_leaves),
  }
}

// When a rider is back, or none if they never are.
fn Crowd.draw_return(edit self, kind: Kind, day: Int, train_leaves: Moment) -> Moment? {
  if @happens(@mix.never_return_percent) { return none }
  if @happens(@mix.long_trip_percent) {
    return train_leaves + one_day * @mix.long_trip_days.draw(edit @rng) + @draw_hours_away()
  }

  if kind != :weekend_parker { return train_leaves + @draw_hours_away() }

  // They're back on Sunday or on Monday, and before midnight however late their train was.
  nights = Int(Weekday.sunday) - Int(weekday_of(day)) + @rng.below(2)
  last_minute = start_of_day(day + nights + 1) - 1m
  min(train_leaves + one_day * nights + @draw_hours_away(), last_minute)
}

fn Crowd.draw_hours_away(edit self) -> Duration { 1m * @rng.between(7 * 60, 11 * 60) }

fn Crowd.happens(edit self, percent: Percent) -> Bool { @rng.chance(percent / 100.0) }
