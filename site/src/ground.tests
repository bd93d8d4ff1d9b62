import ./samples { at, one_vent }

test "a vent's heat falls with distance, and toward the air" {
  ground = one_vent()
  expect ground.steady_heat(at(200, 85)) == 260 + 300
  expect ground.steady_heat(at(250, 85)) == 260 + 150

  // At 50 cm above the mouth, half is lost to distance and half of the rest to the air.
  expect ground.steady_heat(at(200, 35)) == 260 + 75
  expect ground.steady_heat(at(150, 35)) == 260 + 50
}

test "the heat of two vents adds up" {
  var ground = one_vent()
  ground.vents.push(Vent { mouth: at(300, 85), heat: 100 })
  expect ground.steady_heat(at(250, 85)) == 260 + 150 + 50
}

test "the sun swings a spot around its steady heat" {
  // At 35 cm the peak comes at 20:00, with 16% of the surface's swing.
  ground = one_vent(sun: 10)
  expect [2, 8, 14, 20].map(hour => ground.temperature(at(200, 35), hour * 60))
    == [335, 319, 335, 351]
}

test "a tree softens the sun beneath it" {
  terrain = Terrain { ash_depths: [60; columns], trees: [100, 300] }
  expect [40, 70, 100, 200, 330].map(along => terrain.sunlight(along)) == [100, 55, 40, 100, 55]
  expect terrain.sun_rhythm(at(100, 0), 10).swing == 40
}

test "only the ash can be dug" {
  terrain = one_vent().terrain
  expect terrain.is_diggable(at(0, 5)) and terrain.is_diggable(at(400, 60))
  expect not [at(0, 0), at(0, 65), at(5, 10), at(10, 12)].any(spot => terrain.is_diggable(spot))
}
