{
  "garage": {
    "stairs_at_meters": 5,
    "aisles": [
      { "name": "A", "at_meters": 10, "length_meters": 25, "lower": 100, "upper": 100, "wide": 10 },
      { "name": "B", "at_meters": 17, "length_meters": 25, "lower": 100, "upper": 100 },
      { "name": "C", "at_meters": 24, "length_meters": 25, "lower": 100, "upper": 100 },
      { "name": "D", "at_meters": 31, "length_meters": 25, "lower": 100, "upper": 100 },
      { "name": "E", "at_meters": 45, "length_meters": 25, "lower": 100, "upper": 100 },
      { "name": "F", "at_meters": 52, "length_meters": 25, "lower": 100, "upper": 100 },
      { "name": "G", "at_meters": 59, "length_meters": 25, "lower": 100, "upper": 100 },
      { "name": "H", "at_meters": 66, "length_meters": 25, "lower": 60, "wide": 20 }
    ]
  },
  "trains": [
    { "leaves": "06:42" },
    { "leaves": "07:12", "weight": 3 },
    { "leaves": "07:42", "weight": 5 },
    { "leaves": "08:12", "weight": 4 },
    { "leaves": "08:42", "weight": 2 },
    { "leaves": "09:12" }
  ],
  "riders": {
    "commuters_per_weekday": 750,
    "weekend_parkers_per_week": 160,
    "cargo_bikes_per_weekday": 20,
    "never_return_percent": 0.3,
    "long_trip_percent": 0.3
  },
  "signs": {
    "entrance": { "positions": [{ "at_meters": 0 }] }
  },
  "rounds": {
    "monthly": { "every_days": 28, "tag_after_days": 21, "notice_days": 14 },
    "wheeled": { "every_days": 28, "tag_after_days": 21, "notice_days": 14, "move_to": "G" }
  }
}
