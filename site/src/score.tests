import ./samples { at, game_on, one_vent, two_vents }

fn play_one_egg(ground: ground.Ground, flags: [Along], nest: Spot) -> Outcome {
  var game = game_on(ground)
  for flag in flags { expect game.toggle_flag(flag) }
  expect outcome(game) is none
  expect game.bury(nest)
  outcome(game) else panic("the egg was buried")
}

test "a flag finds a vent within 20 cm" {
  found = [170, 180, 220, 230].map(flag => play_one_egg(one_vent(), [flag], at(0, 5)).vents_found)
  expect found == [0, 1, 1, 0]
}

test "two flags on one vent find only that one" {
  result = play_one_egg(two_vents(), [90, 110], at(0, 5))
  expect result.vents_found == 1 and result.feathers() == 0
}

test "the third feather is for a safe nest within 5 cm of the shallowest" {
  // With the weaker sun, the shallowest safe spot is 35 cm straight over the vent.
  ground = one_vent(sun: 9)
  expect play_one_egg(ground, [200], at(200, 35)).shallowest_safe == 35
  expect play_one_egg(ground, [200], at(170, 40)).feathers() == 3
  expect play_one_egg(ground, [200], at(150, 45)).feathers() == 2
  expect play_one_egg(ground, [], at(150, 45)).feathers() == 1
  expect play_one_egg(ground, [200], at(200, 10)).feathers() == 1
}

fn play_laying_day(flags: [Along], nests: [Spot]) -> Outcome {
  var game = game_on(two_vents(), rules: :laying_day)
  for flag in flags { expect game.toggle_flag(flag) }
  for nest in nests { expect outcome(game) is none and game.bury(nest) }
  outcome(game) else panic("every egg was buried")
}

test "with three eggs, the feathers are for one hatching, for the vents, and for all hatching" {
  expect play_laying_day([100, 300], [at(80, 40), at(130, 40), at(320, 40)]).feathers() == 3
  expect play_laying_day([100], [at(80, 40), at(130, 40), at(320, 40)]).feathers() == 2
  expect play_laying_day([], [at(80, 40), at(130, 40), at(400, 40)]).feathers() == 1
  expect play_laying_day([100, 300], [at(0, 40), at(200, 5), at(400, 40)]).feathers() == 1

  mixed = play_laying_day([], [at(300, 5), at(80, 40), at(0, 40)])
  expect mixed.eggs.map(egg => egg.fate) == [:too_changeable, :hatched, :too_cold]
  expect mixed.feathers() == 1
}
