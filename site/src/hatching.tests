import ./samples { at, one_vent, two_vents }

test "both ends of the range are safe, and a tenth beyond either isn't" {
  expect fate_between(320, 350) == :hatched
  expect fate_between(319, 350) == :too_cold
  expect fate_between(320, 351) == :too_hot
  expect fate_between(319, 351) == :too_changeable
}

test "a perfect average isn't enough to hatch an egg" {
  // The steady heat here is 33.5°, and the sun swings it by 1.6° or by 1.4°.
  expect fate(one_vent(sun: 10), at(200, 35)) == :too_changeable
  expect fate(one_vent(sun: 9), at(200, 35)) == :hatched
}

test "an egg cooks over a vent, and chills far from one" {
  expect fate(one_vent(), at(200, 60)) == :too_hot
  expect fate(one_vent(), at(0, 60)) == :too_cold
}

test "a slope with no safe spot isn't kept" {
  expect Slope.keep(one_vent(), :one_egg) is not none
  expect Slope.keep(one_vent(heat: 50), :one_egg) is none
}

test "a slope whose only safe spots are in the rock isn't kept" {
  var ground = one_vent()
  ground.terrain.ash_depths = [25; columns]
  expect fate(ground, at(130, 60)) == :hatched
  expect Slope.keep(ground, :one_egg) is none
}

test "a slope is kept for Laying Day only if three eggs can all hatch in it" {
  // One vent's safe spots are far enough apart only where they're too deep.
  expect Slope.keep(one_vent(), :laying_day) is none
  expect Slope.keep(two_vents(), :laying_day)?.good_nests == [at(80, 40), at(130, 40), at(320, 40)]
}
