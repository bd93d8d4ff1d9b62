import ./island { Address }
import ./levels { Level }
import ./reasoning { Day, for_each_search, possible_days }
import ./samples { at, game_on, one_vent }

test "temperatures, times and places read plainly" {
  expect [335, 5, 0, -5].map(degrees) == ["33.5°", "0.5°", "0.0°", "−0.5°"]
  expect degrees_between(Span { low: 319, high: 339 }) == "31.9–33.9°"
  expect degrees_between(Span { low: 335, high: 335 }) == "33.5°"
  expect clock(9 * 60 + 5) == "09:05"
  expect place(Spot { along: 120, depth: 35 }) == "1.2 m along, 35 cm down"
}

test "an egg that's both too hot and too cold is told both" {
  egg = Egg {
    nest: Spot { along: 0, depth: 20 },
    day: Rhythm { steady: 335, swing: 40, peak: 17 * 60 },
    fate: :too_changeable,
  }

  outcome = Outcome {
    rules: :one_egg,
    eggs: [egg],
    vents_found: 1,
    vents: 3,
    shallowest_safe: 45,
    good_nests: [],
  }

  expect story(egg)
    == "Each day the nest rose to 37.5° at 17:00, and fell to 29.5° at 05:00. The sun reaches too strongly here for any egg."
  expect vents_detail(outcome) == "1 of 3 flagged to within 20 cm"
  expect climb_detail(outcome) == "Hatch at 50 cm or less. Yours didn't hatch."
}

test "each verdict is put in its own words" {
  var game = game_on(one_vent(sun: 10), readings: 9)
  probed = [at(0, 60), at(200, 60), at(130, 60), at(200, 35), at(180, 35)]
  for spot in probed { _ = game.probe(spot, 14) }
  expect before_burying(game, at(200, 35)).starts_with("It may be safe, depending on")
  for hour in [14, 2] { _ = game.probe(at(0, 5), hour) }
  expect game.toggle_flag(200)
  expect (probed[..] + [at(10, 60)]).map(spot => before_burying(game, spot)) == [
    "This spot is too cold for an egg.",
    "This spot is too hot for an egg.",
    "An egg would be safe all day.",
    "It gets both too hot and too cold for an egg.",
    "It leaves the hatching range for some of the day.",
    "You haven't probed this spot.",
  ]
}

fn sentence_for(days: [Day]) -> Text {
  if days.all(day => not day.gets_hot and not day.gets_cold) {
    return "An egg would be safe all day."
  }

  if days.any(day => not day.gets_hot and not day.gets_cold) {
    return "It may be safe, depending on how strong the sun is."
  }

  if days.all(day => day.gets_hot and day.gets_cold) {
    return "It gets both too hot and too cold for an egg."
  }

  if days.all(day => day.steady < 320) { return "This spot is too cold for an egg." }
  if days.all(day => day.steady > 350) { return "This spot is too hot for an egg." }
  "It leaves the hatching range for some of the day."
}

test "what's said of a spot is just what its readings prove" {
  set_time_limit(120s)
  var said = Set<Text>()
  for level in Level.all {
    for_each_search(Address { level, seed: 77 }, (game, spot) => {
      sentence = sentence_for(possible_days(game, spot))
      expect finding(Notebook.of(game), spot, 0).ends_with(sentence)
      expect before_burying(game, spot).starts_with(sentence)
      said.add(sentence)
    })
  }

  expect said.size == 6
}

fn numbers_in(text: Str) -> List<Int> { text.words().list().filter_map(word => word.to_int()) }

test "wherever a lone egg is buried, a feather's numbers meet its goal just when it's won" {
  levels = Level.all.filter(level => level.rules() == :one_egg)
  slope = island.slope_at(Address { level: levels[each(0..levels.size)], seed: 77 })
  for spot in hatching.diggable_spots(slope.ground.terrain) {
    var game = Game(slope, 0)
    expect game.toggle_flag(spot.along) and game.bury(spot)
    outcome = score.outcome(game) else panic("the egg is buried")
    vents = numbers_in(vents_detail(outcome))
    expect (vents[0] == vents[1]) == outcome.has_found_all()
    climb = numbers_in(climb_detail(outcome))
    expect (climb is [goal, depth] and depth <= goal) == outcome.is_easy_climb()
    expect climb_detail(outcome).ends_with("Yours lay at {spot.depth} cm.")
      == outcome.has_hatched_any()
  }
}
