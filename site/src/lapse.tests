import ./samples
import ./score

fn outcome_at(along: Int) -> Outcome {
  var game = samples.game_on(samples.one_vent())
  expect game.bury(samples.at(along, 60))
  score.outcome(game) else panic("the egg was buried")
}

test "a safe egg lies through whole days, and only then does the chick climb" {
  hatched = outcome_at(130)
  expect [0.0, 2.0, 5.0, 9.0, 14.0].map(seconds => at(hatched, seconds).day) == [1, 1, 20, 40, 60]
  expect at(hatched, 14.0).climbed == 0.0
  last = at(hatched, length(hatched))
  expect last.hours == 96.0 and last.climbed.is_near(1.0, 0.001)
}

test "no chick climbs out of an egg that fails" {
  expect at(outcome_at(0), 100.0)
    == Lapse { day: 2, hours: 48.0, buried: 1.0, incubated: 1.0, climbed: 0.0 }
}

test "of three eggs only the last is seen to sink, and chicks climb only from those that hatch" {
  var game = samples.game_on(samples.two_vents(), rules: :laying_day)
  for along in [0, 80, 200] { expect game.bury(samples.at(along, 40)) }
  outcome = score.outcome(game) else panic("every egg was buried")
  (first, last) = (at(outcome, 0.0), at(outcome, 100.0))
  expect outcome.eggs.map(egg => first.of_egg(outcome, egg).buried) == [1.0, 1.0, 0.0]
  expect outcome.eggs.map(egg => last.of_egg(outcome, egg).climbed) == [0.0, 1.0, 0.0]
  expect last.day == 60
}
