import ./samples { at, game_on, one_vent, two_vents }

test "each probe spends one reading, even a repeated one, until none is left" {
  var game = game_on(one_vent(), readings: 3)
  expect game.probe(at(200, 35), 20) == 351 and game.readings_left() == 2
  expect game.probe(at(200, 35), 8) == 319 and game.readings_left() == 1
  expect game.probe(at(200, 35), 20) == 351 and game.readings_left() == 0
  expect game.probe(at(200, 35), 2) is none and game.readings_left() == 0
}

test "a probe into rock or air costs nothing" {
  var game = game_on(one_vent(), readings: 3)
  expect game.probe(at(200, 65), 12) is none and game.probe(at(200, 0), 12) is none
  expect game.readings_left() == 3
}

test "flags are planted, moved and lifted" {
  var game = game_on(two_vents())
  expect game.toggle_flag(50)
  expect game.toggle_flag(300)
  expect game.flags == [50, 300]
  expect game.toggle_flag(250)
  expect game.flags == [50, 250]
  expect game.toggle_flag(50)
  expect game.flags == [250]
}

test "nothing changes once the egg is buried" {
  var game = game_on(one_vent())
  expect not game.bury(at(130, 65))
  expect game.bury(at(130, 60))
  expect not game.bury(at(140, 60)) and game.probe(at(140, 60), 0) is none
  expect not game.toggle_flag(200)
  expect game.nests == [at(130, 60)] and game.flags.is_empty()
}

test "three eggs go in one at a time, and only the last reveals the ground" {
  var game = game_on(two_vents(), rules: :laying_day)
  expect game.bury(at(100, 40))
  expect not game.bury(at(140, 10)) and not game.bury(at(300, 45))
  expect game.bury(at(150, 40))
  expect game.eggs_left() == 1 and game.revealed() is none
  expect game.bury(at(50, 5))
  expect game.revealed() is not none and not game.bury(at(300, 40))
  expect game.nests == [at(100, 40), at(150, 40), at(50, 5)]
}

test "an egg changes no temperature, and blocks no probe or flag" {
  var game = game_on(two_vents(), rules: :laying_day)
  expect game.bury(at(100, 40))
  expect game.probe(at(100, 40), 6) == two_vents().temperature(at(100, 40), 6 * 60)
  expect game.probe(at(100, 60), 7) is not none and game.toggle_flag(100)
}
