import time { TimeOfDay }
import ./bikes { Bike, BikeId }
import ./calendar { start_of_day }
import ./layout { AisleLayout, Layout, PositiveAmount }
import ./riders { Rider, Train }

// Every space is at the end of its aisle, and each 10 meters takes 8 seconds.
pub const three_aisles = Layout {
  aisles: [
    AisleLayout { name: "A", at_meters: 10, length_meters: 10, lower: 1 },
    AisleLayout { name: "B", at_meters: 20, length_meters: 10, upper: 1 },
    AisleLayout { name: "C", at_meters: 30, length_meters: 10, lower: 1, wide: 1 },
  ],
}

// These make B or C the usual aisle of a rider who can use all three.
pub const habit_of_b: u32 = 0x8000_0000
pub const habit_of_c: u32 = 0xffff_ffff

pub fn train(text: Str, weight: PositiveAmount = 1) -> Train {
  Train { leaves: TimeOfDay.parse(text) else panic("not a time"), weight }
}

// A patient rider with five minutes for their train, who never comes back.
pub fn rider(id: Int, arrives: Moment = start_of_day(0)) -> Rider {
  Rider {
    bike: Bike { id: BikeId(id) },
    arrives,
    train_leaves: arrives + 5m,
    patience: 1h,
    follows_signs: true,
    habit: none,
    returns: none,
  }
}
