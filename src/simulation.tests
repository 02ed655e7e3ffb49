import random
import ./bikes { Bike }
import ./calendar { start_of_day }
import ./helpers { habit_of_b, habit_of_c, rider, three_aisles }
import ./layout { AisleLayout, Layout }
import ./model
import ./signs { Sign, no_signs }

const start = start_of_day(0)

fn tally_after(riders: [Rider], signage: Signage = no_signs) -> Tally {
  var simulation = Simulation(Floor(three_aisles), signage, start, 1)
  for who in riders { simulation.add_rider(who) }
  simulation.finish()
  simulation.months[0]
}

test "of two riders heading for one space, the second finds it taken and tries the next aisle" {
  tally = tally_after([rider(1, start + each(0s, 1s)), rider(2)])
  expect (tally.search_seconds(50), tally.search_seconds(100)) == (16, 40)
}

test "a train is missed only by a rider who reaches it after it has left" {
  expect tally_after([Rider { ..rider(1), train_leaves: start + 112s }]).missed_trains == 0
  expect tally_after([Rider { ..rider(1), train_leaves: start + 112s - 1ms }]).missed_trains == 1
}

test "a space is free again once its bike has been collected" {
  first = Rider { ..rider(1), returns: start + 8h }
  expect tally_after([first, rider(2, start + 7h)]).search_seconds(100) == 40
  expect tally_after([first, rider(2, start + 8h)]).search_seconds(100) == 16
}

test "a rider in an aisle doesn't notice a space there that's freed ahead of them" {
  // The second rider enters aisle A after 8 seconds, and passes its space after 16.
  for (freed, seconds) in [(8s, 16), (9s, 40)] {
    first = Rider { ..rider(1), returns: start + 8h + freed }
    expect tally_after([first, rider(2, start + 8h)]).search_seconds(100) == seconds
  }
}

test "nobody collects their bike before they've reached the platform" {
  var simulation = Simulation(Floor(three_aisles), no_signs, start, 1)
  simulation.add_rider(Rider { ..rider(1), returns: start })
  simulation.run_until(start + 112s - 1ms)
  expect (simulation.garage.arrivals, simulation.garage.departures) == (1, 0)
  simulation.run_until(start + 112s)
  expect simulation.garage.departures == 1
}

test "giving up is needless only if a suitable space is free" {
  hasty = tally_after([rider(1), Rider { ..rider(2), patience: 0s }])
  expect (hasty.gave_up, hasty.gave_up_needlessly) == (1, 1)

  // Only the cargo bay is left for the fourth.
  full = tally_after([rider(1), rider(2), rider(3), rider(4)])
  expect (full.gave_up, full.gave_up_needlessly, full.missed_trains) == (1, 0, 1)
}

test "a census tells abandoned bikes from those in use" {
  var simulation = Simulation(Floor(three_aisles), no_signs, start, 1)
  simulation.add_rider(rider(1))
  simulation.add_rider(Rider { ..rider(2), returns: start + 8h })
  simulation.run_until(start + 1h)
  expect simulation.census().aisles == [
    AisleUse { in_use: 0, abandoned: 1, free: RackCounts {} },
    AisleUse { in_use: 1, abandoned: 0, free: RackCounts {} },
    AisleUse { in_use: 0, abandoned: 0, free: RackCounts { lower: 1, wide: 1 } },
  ]
}

// Aisle A fills after 16 seconds. The second rider needs 24 if they skip it, and 40 if they try it.
fn second_search(second: Rider, sign: Sign) -> Int? {
  signage = Signage { positions: [sign], refresh_seconds: 60 }
  tally_after([rider(1), second], signage).search_seconds(100)
}

test "a sign saves the walk down a full aisle, but only once it has been refreshed" {
  expect second_search(rider(2, start + 59s), Sign { at_meters: 0 }) == 40
  expect second_search(rider(2, start + 60s), Sign { at_meters: 0 }) == 24
}

test "a sign further in is read later, and one beyond the aisle is read too late" {
  expect second_search(rider(2, start + 59s), Sign { at_meters: each(5, 10) }) == 24
  expect second_search(rider(2, start + 59s), Sign { at_meters: 11 }) == 40
}

test "a sign helps only with the aisles on it, and only the riders who follow it" {
  late = rider(2, start + 1h)
  expect second_search(late, Sign { at_meters: 0, shows: ["A"] }) == 24
  expect second_search(late, Sign { at_meters: 0, shows: ["B", "C"] }) == 40
  expect second_search(Rider { ..late, follows_signs: false }, Sign { at_meters: 0 }) == 40
}

test "a sign that nobody reads doesn't decide who wins a dead heat" {
  // The second rider comes out of the full aisle A just as the third passes it, and both head for
  // B.
  riders = [
    rider(1),
    Rider { ..rider(2, start + 1h), follows_signs: false },
    Rider { ..rider(3, start + 1h + 16s), follows_signs: false, habit: habit_of_b },
  ]

  expect tally_after(riders, Signage { positions: [Sign { at_meters: 10 }] }) == tally_after(riders)
}

const wheel_to_c = Rounds { every_days: 7, tag_after_days: 0, notice_days: 9, move_to: "C" }

test "a sign shows the space that a moved bike has left only from its next refresh" {
  signage = Signage { positions: [Sign { at_meters: 0 }], refresh_seconds: 60 }
  noon = start + 12h
  for (later, seconds) in [(59s, 24), (60s, 16)] {
    var simulation = Simulation(Floor(three_aisles), signage, start, 1)
    simulation.add_rider(rider(1))
    simulation.add_rider(rider(2, noon + later))
    simulation.run_until(noon)
    simulation.send_staff(wheel_to_c, 0)
    simulation.finish()
    expect simulation.months[0].search_seconds(100) == seconds
  }
}

test "a rider whose space is taken by a moved bike just before they reach it looks elsewhere" {
  // The second rider enters aisle C after 24 seconds, and would reach its space after 32.
  var simulation = Simulation(Floor(three_aisles), no_signs, start, 1)
  simulation.add_rider(rider(1))
  simulation.add_rider(Rider { ..rider(2, start + 12h - 30s), habit: habit_of_c })
  simulation.run_until(start + 12h)
  simulation.send_staff(wheel_to_c, 0)
  simulation.finish()
  expect simulation.garage.aisles.map(aisle => aisle.spaces[0].parked?.bike.id)
    == [none, BikeId(2), BikeId(1)]
}

type Days = Int where 0 <= it <= 4

test "the tally agrees with the garage's own books" (
  visits: List<(Days, u8, Days?)>,
  tag_after_days: Days,
  notice_days: Days,
) {
  move_to: Text? = each(none, "A", "C")
  var simulation = Simulation(Floor(three_aisles), no_signs, start, 1)
  for id, (day, second, days_away) in visits {
    arrives = start_of_day(day) + 8h + 1s * Int(second)
    returns = days_away.map(days => start_of_day(day + days) + 18h)
    simulation.add_rider(Rider { ..rider(id, arrives), returns })
  }

  for day in 0..15 {
    simulation.run_until(start_of_day(day) + 12h)
    simulation.send_staff(Rounds { every_days: 1, tag_after_days, notice_days, move_to }, day)
  }

  simulation.finish()
  tally = simulation.months[0]
  garage = simulation.garage
  expect tally.riders == visits.size
  expect (tally.riders - tally.gave_up, tally.removals) == (garage.arrivals, garage.removals)
  expect garage.arrivals == garage.departures + garage.removals

  // If everyone found a space, then just those who stayed away too long have lost their bikes.
  overdue = visits.count(visit => visit.2 is some(days) and days >= tag_after_days + notice_days)
  expect overdue - tally.gave_up <= tally.owners_came_back <= overdue
}

type Few = Int where 0 <= it <= 2

// Everything here takes a multiple of 4 seconds. So in the moment when riders find a space taken,
// others often take or free one further in, and it matters who was drawn first.
test "riders who come in waves end up as in the plain model" (uppers: [Few; 2], seed: Int) {
  aisles = List.filled_by(2, index => AisleLayout {
    name: "{index}",
    at_meters: 5 * index,
    length_meters: 60,
    lower: 12,
    upper: 6 * uppers[index],
    wide: 4,
  })

  layout = Layout { aisles, platform_seconds: 0 }
  var rng = random.new(seed)
  for _ in 0..5 {
    riders = List.filled_by(70, id => {
      arrives = start + 4s * [0, 1, 3, 10, 12, 20][rng.below(6)]
      Rider {
        ..rider(id, arrives),
        bike: Bike { id: BikeId(id), is_cargo: rng.chance(0.1), rider_can_lift: rng.chance(0.6) },
        habit: if rng.chance(0.2) { habit_of_c } else { none },
        returns: if rng.chance(0.7) { arrives + 4s * rng.below(30) } else { none },
      }
    })

    var simulation = Simulation(Floor(layout), no_signs, start, 1)
    for who in riders { simulation.add_rider(who) }
    simulation.finish()
    diary = model.play_riders(layout, riders)
    for percent in 1..=100 {
      expect simulation.months[0].search_seconds(percent) == model.percentile(diary.visits, percent)
    }

    expect simulation.months[0].gave_up == diary.visits.count(visit => visit.gave_up)
    expect simulation.garage.places().map(place => simulation.garage.space(place).parked is none)
      == diary.counted.map(space => space.use == :free)
  }
}
