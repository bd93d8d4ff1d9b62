import ../samples { at, game_on, one_vent }

test "labels go around each other, and stay on the canvas" {
  below = find_room((100.0, 100.0), 40.0, [], 400.0) else panic("there's room")
  expect below.y > 100.0
  expect find_room((110.0, 100.0), 40.0, [below], 400.0)?.y == 79.5
  expect find_room((395.0, 100.0), 40.0, [], 400.0)?.x == 363.0
  expect find_room((100.0, 100.0), 40.0, [Box.around((100.0, 100.0), 99.0, 99.0)], 400.0) is none
}

test "each probed spot is labeled once, with its own steady heat" {
  var game = game_on(one_vent())
  for (along, hour) in [(150, 14), (200, 20), (150, 2)] { _ = game.probe(at(along, 35), hour) }
  near = Label { spot: at(200, 35), text: "31.9–33.9°" }
  far = Label { spot: at(150, 35), text: "31.0°" }
  expect for_search(Notebook.of(game), at(0, 5)) == [far, near]
  expect for_search(Notebook.of(game), near.spot) == [near, far]
}

test "after the search, the label follows the hour" {
  ground = one_vent()
  expect [8, 20].map(hour => for_ending(ground, at(200, 35), hour * 60).text) == ["31.9°", "35.1°"]
}

test "a label that has to be shown moves out of a crowd" {
  crowd = Box.around((100.0, 100.0), 99.0, 99.0)
  expect make_room((100.0, 100.0), 40.0, [], 400.0, 20.0).y == 128.5
  expect make_room((100.0, 100.0), 40.0, [crowd], 400.0, 20.0).y == 158.5
}
