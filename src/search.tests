import ./bikes { Bike, BikeId }
import ./calendar { start_of_day }
import ./helpers { habit_of_c, rider, three_aisles, train }
import ./layout { AisleLayout, Layout }
import ./riders { Crowd, Mix }
import ./signs { no_signs }

const in_a = Place { aisle: 0, space: 0 }
const in_b = Place { aisle: 1, space: 0 }
const in_c = Place { aisle: 2, space: 0 }
const wide_bay = Place { aisle: 2, space: 1 }

fn garage_with(taken: [Place]) -> Garage {
  var garage = Garage(three_aisles.aisles, start_of_day(0))
  for index, place in taken { expect garage.park(place, Bike { id: BikeId(100 + index) }) }
  garage
}

// Returns how a lone rider's search ends, how long it takes, and the time from there to the train.
fn hunt(who: Rider, taken: [Place], layout: Layout = three_aisles) -> (Ending, Duration, Duration) {
  floor = Floor(layout)
  var garage = garage_with(taken), search = Search(who, floor)
  signs = Signs(no_signs, floor, garage)
  loop {
    match search.step(edit garage, floor, signs) {
      :walks(time) => garage.advance_to(garage.now + time)
      :ends(ending) => {
        return (ending, garage.now - who.arrives, search.time_to_train(ending, garage, floor))
      }
    }
  }
}

test "a rider takes the first space in the nearest aisle" {
  expect hunt(rider(1), []) == (:parked(in_a), 16s, 20s + 16s + 60s)
}

test "a full aisle costs the walk to its end and back, and an upper rack takes longer" {
  expect hunt(rider(1), [in_a]) == (:parked(in_b), 40s, 40s + 24s + 60s)
}

test "riders skip the aisles that have no rack for them" {
  weak = Rider { ..rider(1), bike: Bike { id: BikeId(1), rider_can_lift: false } }
  cargo = Rider { ..rider(1), bike: Bike { id: BikeId(1), is_cargo: true } }
  expect hunt(weak, [in_a]) == (:parked(in_c), 48s, 20s + 32s + 60s)
  expect hunt(cargo, []) == (:parked(wide_bay), 32s, 30s + 32s + 60s)
}

test "a rider who runs out of patience goes to the street, though the far aisle is empty" {
  expect hunt(Rider { ..rider(1), patience: 48s }, [in_a, in_b])
    == (:gave_up, 48s, 16s + 300s + 60s)
  expect hunt(Rider { ..rider(1), patience: 49s }, [in_a, in_b]).0 == :parked(in_c)
}

test "a rider gives up after trying every aisle" {
  expect hunt(rider(1), [in_a, in_b, in_c]) == (:gave_up, 72s, 24s + 300s + 60s)
}

test "the walk to the train goes by the stairs" {
  far_stairs = Layout { ..three_aisles, stairs_at_meters: 40 }
  expect hunt(rider(1), [], far_stairs) == (:parked(in_a), 16s, 20s + 32s + 60s)
}

test "a rider tries their usual aisle first, and then works back toward the stairs" {
  regular = Rider { ..rider(1), habit: habit_of_c }
  expect hunt(regular, []) == (:parked(in_c), 32s, 20s + 32s + 60s)
  expect hunt(regular, [in_c]) == (:parked(in_b), 56s, 40s + 24s + 60s)
}

test "a rider gives up at once if the garage has no rack of their kind" {
  cargo = Rider { ..rider(1), bike: Bike { id: BikeId(1), is_cargo: true }, habit: 0 }
  no_bays = Layout { aisles: [three_aisles.aisles[0]] }
  expect hunt(cargo, [], no_bays) == (:gave_up, 0s, 300s + 60s)
}

type Spaces = Int where 0 <= it <= 50

test "an aisle is as likely to be a rider's usual one as its share of the spaces that they can use" (
  shapes: [(Spaces, Spaces, Spaces); 4],
  seed: Int,
) {
  aisles = shapes.map(((lower, upper, wide)) => AisleLayout {
    name: "",
    at_meters: 0,
    length_meters: 10,
    lower,
    upper,
    wide,
  })

  (is_cargo, rider_can_lift, usable) = each(
    (false, true, aisles.map(aisle => aisle.lower + aisle.upper)),
    (false, false, aisles.map(aisle => Int(aisle.lower))),
    (true, true, aisles.map(aisle => Int(aisle.wide))),
  )

  floor = Floor(Layout { aisles })
  mix = Mix { commuters_per_weekday: 1000, usual_aisle_percent: 100.0 }
  var crowd = Crowd(mix, [train("08:00")], seed, 0)
  picks = crowd.draw_day(0).filter_map(drawn => {
    Search(
      Rider { ..drawn, bike: Bike { ..drawn.bike, is_cargo, rider_can_lift } },
      floor,
    ).usual_aisle
  })

  expect picks.size == if usable.sum() == 0 { 0 } else { 1000 }
  for aisle, spaces in usable {
    riders = picks.count(pick => pick == aisle)

    // Chance alone gives a count a standard deviation of at most 16.
    expect if spaces == 0 {
      riders == 0
    } else {
      (riders - 1000 * spaces / usable.sum()).abs() < 100
    }
  }
}
