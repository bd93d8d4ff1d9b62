import ../hatching
import ../samples { at, one_vent }

test "pointing at a spot finds that spot, on a phone or a desk" {
  terrain = one_vent().terrain
  for frame in [Frame { width: 350.0, height: 330.0 }, Frame { width: 1100.0, height: 600.0 }] {
    for spot in hatching.diggable_spots(terrain) {
      (x, y) = frame.point(spot)
      expect frame.spot_near(terrain, x + 2.0, y - 2.0) == spot
    }
  }
}

test "pointing at the sky or the rock finds the nearest ash" {
  frame = Frame { width: 866.0, height: 500.0 }
  expect frame.spot_near(one_vent().terrain, -50.0, 0.0) == at(0, 5)
  expect frame.spot_near(one_vent().terrain, 2000.0, 499.0) == at(400, 60)
}
