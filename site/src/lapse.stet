// The time-lapse that plays once the last egg is buried. It only tells an outcome that's already
// settled.
import ./score { Egg, Outcome }

const burying_seconds = 1.5
const seconds_per_day = 3.2
const climbing_seconds = 3.0

// Every day is like the last, so a few stand for the two months that a maleo's egg takes.
const days_to_hatch: List<Int> = [1, 20, 40, 60]
const days_to_fail: List<Int> = [1, 2]

// Apart from `day` and `hours`, each of these runs from 0 to 1, in turn.
pub data Lapse { day: Int, hours: F64, buried: F64, incubated: F64, climbed: F64 }

fn days_shown(outcome: Outcome) -> List<Int> {
  if outcome.has_hatched_any() { days_to_hatch } else { days_to_fail }
}

pub fn length(outcome: Outcome) -> F64 {
  climb = if outcome.has_hatched_any() { climbing_seconds } else { 0.0 }
  burying_seconds + seconds_per_day * F64(days_shown(outcome).size) + climb
}

pub fn at(outcome: Outcome, seconds: F64) -> Lapse {
  days = days_shown(outcome)
  in_the_ground = seconds_per_day * F64(days.size)
  incubated = share(seconds - burying_seconds, in_the_ground)
  days_passed = incubated * F64(days.size)
  Lapse {
    day: days[days_passed.floor().to_int_clamped(0, days.size - 1)],
    hours: 24.0 * days_passed,
    buried: share(seconds, burying_seconds),
    incubated,
    climbed: if outcome.has_hatched_any() {
      share(seconds - burying_seconds - in_the_ground, climbing_seconds)
    } else {
      0.0
    },
  }
}

// The time-lapse as one egg has it. Those before the last are in the ground already, and no chick
// climbs out of one that fails.
pub fn Lapse.of_egg(self, outcome: Outcome, egg: Egg) -> Lapse {
  Lapse {
    ..self,
    buried: if outcome.eggs.last() == egg { @buried } else { 1.0 },
    climbed: if egg.is_hatched() { @climbed } else { 0.0 },
  }
}

fn share(seconds: F64, whole: F64) -> F64 { (seconds / whole).clamp(0.0, 1.0) }
