// The manager's file: a garage, the people who use it, and the signs and rounds to compare.
import json { Json }
import ./bikes { Rack }
import ./clearing { Rounds }
import ./layout { Layout }
import ./riders { Mix, Timetable }
import ./signs { Signage, no_signs }

pub data Study {
  garage: Layout,
  trains: Timetable,
  riders: Mix,
  signs: Map<Text, Signage> = Map(),
  rounds: Map<Text, Rounds> = Map(),
}

Study is Json

// One choice of signs, with one choice of rounds.
pub data Plan { signs_name: Text, signage: Signage, rounds_name: Text, rounds: Rounds? }

pub data Mistake { message: Text }

// Going without signs, or without rounds, is always a choice.
pub const without = "none"

pub fn Study.parse(source: [u8]) -> Study {
  study = json.decode_strict<Study>(source) catch e { fail Mistake { message: "{e}" } }
  if study.signs.has(without) or study.rounds.has(without) {
    fail Mistake { message: "the name \"{without}\" is kept for going without signs or rounds" }
  }

  study.check_aisle_names()
  study.check_backlog()
  study
}

fn Study.check_aisle_names(self) {
  var names = Set<Text>()
  for aisle in @garage.aisles {
    if not names.add(aisle.name) {
      fail Mistake { message: "two aisles are named \"{aisle.name}\"" }
    }
  }

  for signs_name, signage in @signs {
    for sign in signage.positions {
      shown = sign.shows else continue
      unknown = shown.first_where(name => not names.has(name)) else continue
      fail Mistake { message: "the signs \"{signs_name}\" show an unknown aisle, \"{unknown}\"" }
    }
  }

  for rounds_name, rounds in @rounds {
    if rounds.move_to is some(name) and not names.has(name) {
      fail Mistake {
        message: "the rounds \"{rounds_name}\" move bikes to an unknown aisle, \"{name}\"",
      }
    }
  }
}

fn Study.check_backlog(self) {
  for aisle in @garage.aisles {
    for rack in Rack.all {
      bikes = aisle.abandoned.racks().count(rack)
      spaces = aisle.racks().count(rack)
      if bikes > spaces {
        fail Mistake {
          message: "aisle \"{aisle.name}\" has more abandoned bikes than {rack.name} spaces: {bikes} for {spaces}",
        }
      }
    }
  }
}

pub fn Study.has_limit(self) -> Bool {
  @rounds.any((_, rounds) => rounds.removals_per_day is not none)
}

pub fn Study.has_moves(self) -> Bool { @rounds.any((_, rounds) => rounds.move_to is not none) }

fn choices<T>(named: Map<Text, T>) -> List<Text> { [without] + named.keys() }

// Whether the plan has the signs and the rounds that the file gives under its two names.
spec fn Study.describes(self, plan: Plan) -> Bool {
  signage = if plan.signs_name == "none" { no_signs } else { @signs.get(plan.signs_name) }
  signage == plan.signage and plan.rounds == @rounds.get(plan.rounds_name)
}

// Every combination, beginning with the one that does nothing.
pub fn Study.plans(self) -> List<Plan> {
  claim every plan in result { @describes(plan) }

  choices(@signs)
    .flat_map(signs_name => choices(@rounds).map(rounds_name => @plan(signs_name, rounds_name)))
}

pub fn Study.find_plan(self, signs_name: Str, rounds_name: Str) -> Plan {
  claim if succeeds {
    @describes(result) and result.signs_name == signs_name and result.rounds_name == rounds_name
  }

  check_choice("signs", signs_name, choices(@signs))
  check_choice("rounds", rounds_name, choices(@rounds))
  @plan(signs_name, rounds_name)
}

fn check_choice(what: Str, name: Str, names: [Text]) {
  if names.has(name) { return }
  fail Mistake { message: "no {what} are named \"{name}\". Choose from: {names.join(", ")}" }
}

fn Study.plan(self, signs_name: Str, rounds_name: Str) -> Plan {
  signage = if signs_name == without { no_signs } else { @signs[signs_name] }
  Plan { signs_name, signage, rounds_name, rounds: @rounds.get(rounds_name) }
}
