{
  "garage": {
    "stairs_at_meters": 5,
    "aisles": [
      {
        "name": "A", "at_meters": 10, "length_meters": 25, "lower": 100, "upper": 100, "wide": 10,
        "abandoned": { "lower": 55, "upper": 45, "wide": 2, "days": 180 }
      },
      {
        "name": "B", "at_meters": 17, "length_meters": 25, "lower": 100, "upper": 100,
        "abandoned": { "lower": 50, "upper": 40, "days": 120 }
      },
      {
        "name": "C", "at_meters": 24, "length_meters": 25, "lower": 100, "upper": 100,
        "abandoned": { "lower": 35, "upper": 25, "days": 60 }
      },
      {
        "name": "D", "at_meters": 31, "length_meters": 25, "lower": 100, "upper": 100, "wide": 10,
        "abandoned": { "lower": 30, "upper": 18, "days": 60 }
      }
    ]
  },
  "trains": [
    { "leaves": "07:12", "weight": 3 },
    { "leaves": "07:42", "weight": 5 },
    { "leaves": "08:12", "weight": 4 },
    { "leaves": "08:42", "weight": 2 }
  ],
  "riders": {
    "commuters_per_weekday": 520,
    "weekend_parkers_per_week": 100,
    "cargo_bikes_per_weekday": 12
  },
  "rounds": {
    "handcart": { "every_days": 28, "tag_after_days": 21, "notice_days": 14, "removals_per_day": 3 },
    "contractor": { "every_days": 28, "tag_after_days": 21, "notice_days": 14, "removals_per_day": 40 }
  }
}
