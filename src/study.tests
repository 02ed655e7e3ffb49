import ./riders { Range }

const station: [u8] = embed "../examples/station.json"

fn mistake_after(written: Str, changed: Str) -> Text {
  expect station.contains(written)
  _ = Study.parse(station.replace(written, changed)) catch e { return e.message }
  "no mistake"
}

test "every choice of signs is tried with every choice of rounds" {
  plans = Study.parse(station).plans()
  expect plans.size == 16
  expect plans[0]
    == Plan { signs_name: "none", signage: no_signs, rounds_name: "none", rounds: none }
  expect (plans[9].signs_name, plans[9].signage.positions[0].at_meters) == ("halfway", 28)
  expect (plans[9].rounds_name, plans[9].rounds?.every_days) == ("quarterly", 91)
}

test "a bad value is refused with its place in the file" {
  expect mistake_after(`"lower": 60`, each(`"lower": -1`, `"lower": 1000001`))
    == `"garage.aisles[7].lower": must be 0 to 1000000`
  expect mistake_after(`"lower": 60`, `"lowr": 60`)
    == `"garage.aisles[7]": line 12: lowr isn't allowed here. Did you mean lower?`
  expect mistake_after(`"every_days": 7`, `"every_days": 0`)
    == `"rounds.*.every_days, line 49": must be 1 to 1000000`
  expect mistake_after("06:42", "25:00")
    == `"trains[0].leaves": must be a time of day, such as 09:30`
  expect mistake_after("0.3", each("101", `"NaN"`))
    == `"riders.never_return_percent": must be 0 to 100`
  expect mistake_after(`"long_trip_percent": 0.3`, `"early_seconds": { "min": 2, "max": 1 }`)
    == `"riders.early_seconds": has a min above its max`
  expect mistake_after("weekly", "monthly") == `"rounds.*, line 50": appears twice`
}

test "a limit on removals is 1 or more, and there's none unless the file gives one" {
  expect Study.parse(station).rounds["weekly"].removals_per_day is none
  expect mistake_after(`"every_days": 7`, `"every_days": 7, "removals_per_day": 1`) == "no mistake"
  expect mistake_after(`"every_days": 7`, `"every_days": 7, "removals_per_day": 0`)
    == `"rounds.*.removals_per_day, line 49": must be 1 to 1000000`
}

test "rounds may only move bikes to an aisle that the garage has" {
  expect Study.parse(station).rounds["weekly"].move_to is none
  expect mistake_after(`"every_days": 7`, `"every_days": 7, "move_to": "G"`) == "no mistake"
  name = each("Z", "g", "", "none")
  expect mistake_after(`"every_days": 7`, "\"every_days\": 7, \"move_to\": \"{name}\"")
    == "the rounds \"weekly\" move bikes to an unknown aisle, \"{name}\""
}

test "a backlog may fill an aisle's spaces of each kind, but no more" {
  abandon = `"wide": 20, "abandoned": { BIKES }`
  expect mistake_after(`"wide": 20`, abandon.replace("BIKES", each("", `"lower": 60, "wide": 20`)))
    == "no mistake"
  for (rack, spaces) in [("lower", 60), ("upper", 0), ("wide", 20)] {
    expect mistake_after(`"wide": 20`, abandon.replace("BIKES", "\"{rack}\": {spaces + 1}"))
      == "aisle \"H\" has more abandoned bikes than {rack} spaces: {spaces + 1} for {spaces}"
  }

  expect mistake_after(`"wide": 20`, abandon.replace("BIKES", `"days": -1`))
    == `"garage.aisles[7].abandoned.days": must be 0 to 1000000`
}

test "names have to be clear" {
  expect mistake_after(`"B"`, `"A"`) == `two aisles are named "A"`
  expect mistake_after(each("weekly", "halfway"), "none")
    == `the name "none" is kept for going without signs or rounds`
  expect mistake_after(`"at_meters": 28`, `"at_meters": 28, "shows": ["A", "Z"]`)
    == `the signs "halfway" show an unknown aisle, "Z"`
}

test "a damaged file is read or refused, and never crashes" (position: u16, new_byte: u8?) {
  var source = copy station
  index = Int(position) % source.size
  if new_byte is some(byte) { source[index] = byte } else { source.truncate(index) }
  _ = Study.parse(source) catch e { expect not e.message.is_empty() }
}

test "a study needs an aisle and a train" {
  aisle = `{ "name": "A", "at_meters": 0, "length_meters": 1 }`
  source = `{ "garage": { "aisles": [AISLE] }, "trains": [TRAIN], "riders": {} }`
  expect Study.parse(
    source.replace("AISLE", "").replace("TRAIN", `{ "leaves": "08:00" }`)
  ) fails Mistake { message: `"garage.aisles": needs at least one aisle` }
  expect Study.parse(source.replace("AISLE", aisle).replace("TRAIN", "")) fails Mistake {
    message: `"trains": needs at least one train`,
  }
}

test "what the file leaves out has the default that README.md gives" {
  study = Study.parse(station)
  expect (study.garage.platform_seconds, study.garage.street_seconds) == (60, 300)
  expect (study.trains[0].weight, study.signs["entrance"].refresh_seconds) == (1, 120)
  expect Mix {} == Mix {
    commuters_per_weekday: 0,
    weekend_parkers_per_week: 0,
    cargo_bikes_per_weekday: 0,
    cannot_lift_percent: 30.0,
    follow_signs_percent: 80.0,
    usual_aisle_percent: 10.0,
    never_return_percent: 0.3,
    long_trip_percent: 0.3,
    long_trip_days: Range { min: 7, max: 42 },
    early_seconds: Range { min: 180, max: 720 },
    patience_seconds: Range { min: 120, max: 360 },
  }
}
