import ./samples { at, game_on, one_vent }

// At 35 cm over the vent the steady heat is 33.5°, and the sun peaks at 20:00. There each degree
// of the sun's strength is worth 0.16°.
const nest = Spot { along: 200, depth: 35 }

fn after(probes: [(Spot, Hour)], strength: Int = 10) -> Notebook {
  var game = game_on(one_vent(sun: strength), readings: 9)
  for (spot, hour) in probes { expect game.probe(spot, hour) is not none }
  Notebook.of(game)
}

test "an empty notebook knows nothing" {
  notebook = after([])
  expect notebook.possible_suns().size == 13
  expect notebook.verdict(nest) == :untested and notebook.steady_heat(nest) is none
}

test "one reading at the sun's peak leaves the steady heat in doubt" {
  expect after([(nest, 20)]).steady_heat(nest) == Span { low: 351 - 32, high: 351 - 12 }
}

test "one reading at a quiet hour gives the steady heat, but not the swing" {
  expect quiet_hours(nest) == (2, 14)
  notebook = after([(nest, 14)])
  expect notebook.steady_heat(nest) == Span { low: 335, high: 335 }
  expect notebook.verdict(nest) == :doubtful
}

test "two readings of one spot measure the sun, which settles every other spot" {
  shallow = at(0, 5)
  expect after([(shallow, 14), (shallow, 2)]).possible_suns() == [10]
  probes: List<(Spot, Hour)> = [(nest, 20), (shallow, 14), (shallow, 2)]
  expect after(probes, strength: 10).verdict(nest) == :hot_and_cold
  expect after(probes, strength: 9).verdict(nest) == :safe
}

test "a repeated reading teaches nothing" {
  expect after([(nest, 20), (nest, 20)]).possible_suns().size == 13
}

test "spots that are plainly wrong are called cold or hot" {
  notebook = after([(at(0, 60), 0), (at(200, 60), 0)])
  expect notebook.verdict(at(0, 60)) == :cold and notebook.verdict(at(200, 60)) == :hot
}

test "a shallow spot's warmest and coolest hours measure any sun, even under a palm" {
  for strength in 8..=20 {
    var ground = one_vent(sun: strength)
    ground.terrain.trees = [0]
    fresh = game_on(ground)
    for along in 0..=400 by 10 {
      var game = copy fresh
      for hour in [14, 2] { expect game.probe(at(along, 5), hour) is not none }
      expect Notebook.of(game).possible_suns() == [strength]
    }
  }
}

test "a spot's low and high wait for the sun, even if its steady heat or one of them is known" {
  for hour in [14, 20, 8] { expect after([(nest, hour)]).extremes(nest) is none }
  measured = after([(nest, 14), (at(0, 5), 14), (at(0, 5), 2)])
  expect measured.extremes(nest) == Span { low: 335 - 16, high: 335 + 16 }
  expect measured.extremes(at(210, 35)) is none
}

// At 60 cm, suns of 10° and 11° both swing the ash by 0.4°.
test "a deep spot's low and high can be fixed before the sun is" {
  deep = at(200, 60)
  notebook = after([(deep, 1), (deep, 13), (nest, 14)])
  expect notebook.possible_suns() == [10, 11]
  expect notebook.extremes(deep) == Span { low: 436, high: 444 }
  expect notebook.extremes(nest) is none
}
