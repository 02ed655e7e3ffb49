const station: [u8] = embed "../examples/station.json"

fn mistake_after(written: Str, changed: Str) -> Text {
  expect station.contains(written)
  _ = Study.parse(station.replace(written, changed)) catch e { return e.message }
  "no mistake"
}

test "every choice of signs is tried with every choice of rounds" {
  plans = Study.parse(station).plans()
  expect plans.size == 16
  expect plans[0]
    == Plan { signs_name: "none", signage: no_signs, rounds_name: "none", rounds: none }
  expect (plans[9].signs_name, plans[9].signage.positions[0].at_meters) == ("halfway", 28)
  expect (plans[9].rounds_name, plans[9].rounds?.every_days) == ("quarterly", 91)
}

test "a bad value is refused with its place in the file" {
  expect mistake_after(`"lower": 60`, each(`"lower": -1`, `"lower": 1000001`))
    == `"garage.aisles[7].lower": must be 0 to 1000000`
  expect mistake_after(`"lower": 60`, `"lowr": 60`)
    == `"garage.aisles[7]": line 12: lowr isn't allowed here. Did you mean lower?`
  expect mistake_after(`"every_days": 7`, `"every_days": 0`)
    == `"rounds.*.every_days, line 49": must be 1 to 1000000`
  expect mistake_after("06:42", "25:00")
    == `"trains[0].leaves": must be a time of day, such as 09:30`
  expect mistake_after("0.3", each("101", `"NaN"`))
    == `"riders.never_return_percent": must be 0 to 100`
  expect mistake_after(`"long_trip_percent": 0.3`, `"early_seconds": { "min": 2, "max": 1 }`)
    == `"riders.early_seconds": has a min above its max`
  expect mistake_after("weekly", "monthly") == `"rounds.*, line 50": appears twice`
}

test "names have to be clear" {
  expect mistake_after(`"B"`, `"A"`) == `two aisles are named "A"`
  expect mistake_after(each("weekly", "halfway"), "none")
    == `the name "none" is kept for going without signs or rounds`
  expect mistake_after(`"at_meters": 28`, `"at_meters": 28, "shows": ["A", "Z"]`)
    == `the signs "halfway" show an unknown aisle, "Z"`
}

test "a damaged file is read or refused, and never crashes" (position: u16, new_byte: u8?) {
  var source = copy station
  index = Int(position) % source.size
  if new_byte is some(byte) { source[index] = byte } else { source.truncate(index) }
  _ = Study.parse(source) catch e { expect not e.message.is_empty() }
}
