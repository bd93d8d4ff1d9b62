test "every slope has its level's vents, trees and ash" (address: Address) {
  level = address.level
  ground = slope_at(address).ground
  expect ground.vents.size == level.vents and ground.terrain.trees.size == level.trees
  expect ground.terrain.ash_depths.all(depth => level.ash.0 <= depth <= level.ash.1)
  expect ground.vents.all(vent => vent.mouth.depth > ground.terrain.ash_depth(vent.mouth.along))
  for i in 1..ground.vents.size {
    expect ground.vents[i].mouth.along - ground.vents[i - 1].mouth.along >= 100
  }
}

test "a slope's safe spots are safe at every minute" (address: Address) {
  slope = slope_at(address)
  expect slope.safe_spots.size >= 8
  for spot in [slope.safe_spots[0], slope.safe_spots[slope.safe_spots.size - 1]] {
    for minute in 0..1440 { expect 320 <= slope.ground.temperature(spot, minute) <= 350 }
  }
}

test "an address is read back from its code" (address: Address) {
  expect Address.parse(address.code()) == address
}

test "a code that names no slope is refused" {
  expect Address.parse("2-4821") == Address { level: :twins, seed: 4821 }
  expect Address.parse("6-9999") == Address { level: :laying, seed: 9999 }
  for code in ["", "2", "2-", "0-1", "7-1", "6-10000", "1--1", "1-10000", "a-b"] {
    expect Address.parse(code) is none
  }
}

test "a Laying Day slope has three nests that are allowed together, and hatch" (seed: Seed) {
  slope = slope_at(Address { level: :laying, seed })
  [a, b, c] = slope.good_nests else panic("there are three eggs")
  expect a.along + 50 <= b.along and b.along + 50 <= c.along
  for nest in [a, b, c] {
    expect 5 <= nest.depth <= 40
    for minute in 0..1440 { expect 320 <= slope.ground.temperature(nest, minute) <= 350 }
  }

  expect slope.ground != slope_at(Address { level: :palms, seed }).ground
}
