// Study files for the tests of the whole command. Their JSON is spelled out, and doesn't come from
// the program's own encoder, so that the tests would notice if a field of the file were renamed.
import ./layout { Amount }
import ./riders { Mix, Range }

// Each item of these lists is a piece of JSON.
pub data StudyFile {
  aisles: List<Text>,
  garage_fields: List<Text> = [],  // besides its aisles
  train: Text = "08:00",
  riders: Mix = Mix {},
  signs: List<Text> = [],
  rounds: List<Text> = [],
}

pub fn StudyFile.json(self) -> Text {
  garage = @garage_fields + ["\"aisles\": [{@aisles.join(", ")}]"]
  """
    \{ "garage": \{ {garage.join(", ")} }, "rounds": \{ {@rounds.join(", ")} },
      "trains": [\{ "leaves": "{@train}" }],
      "riders": {riders_json(@riders)},
      "signs": \{ {@signs.join(", ")} }
    }
    """
}

fn riders_json(riders: Mix) -> Text {
  """
    \{
      "commuters_per_weekday": {riders.commuters_per_weekday},
      "weekend_parkers_per_week": {riders.weekend_parkers_per_week},
      "cargo_bikes_per_weekday": {riders.cargo_bikes_per_weekday},
      "cannot_lift_percent": {riders.cannot_lift_percent},
      "follow_signs_percent": {riders.follow_signs_percent},
      "usual_aisle_percent": {riders.usual_aisle_percent},
      "never_return_percent": {riders.never_return_percent},
      "long_trip_percent": {riders.long_trip_percent},
      "long_trip_days": {range_json(riders.long_trip_days)},
      "early_seconds": {range_json(riders.early_seconds)},
      "patience_seconds": {range_json(riders.patience_seconds)}
    }
    """
}

fn range_json(range: Range) -> Text { "\{ \"min\": {range.min}, \"max\": {range.max} }" }

pub fn exactly(value: Amount) -> Range { Range { min: value, max: value } }

// Nothing about these riders is left to chance, so reports can be worked out by hand. They all can
// lift, read the signs and come back the same day. Their times are in seconds.
pub fn steady_riders(commuters: Amount, early: Amount, patience: Amount) -> Mix {
  Mix {
    commuters_per_weekday: commuters,
    cannot_lift_percent: 0.0,
    follow_signs_percent: 100.0,
    usual_aisle_percent: 0.0,
    never_return_percent: 0.0,
    long_trip_percent: 0.0,
    early_seconds: exactly(early),
    patience_seconds: exactly(patience),
  }
}
