import ./island { Address }
import ./levels { Level }
import ./reasoning { Day, for_each_search, possible_days }
import ./samples { at, game_on, one_vent }

test "temperatures, times and places read plainly" {
  expect [335, 5, 0, -5].map(degrees) == ["33.5°", "0.5°", "0.0°", "−0.5°"]
  expect degrees_between(Span { low: 319, high: 339 }) == "31.9–33.9°"
  expect degrees_between(Span { low: 335, high: 335 }) == "33.5°"
  expect clock(9 * 60 + 5) == "09:05"
  expect place(Spot { along: 120, depth: 35 }) == "1.2 m along, 35 cm down"
}

test "an egg that's both too hot and too cold is told both" {
  egg = Egg {
    nest: Spot { along: 0, depth: 20 },
    day: Rhythm { steady: 335, swing: 40, peak: 17 * 60 },
    fate: :too_changeable,
  }

  outcome = Outcome {
    rules: :one_egg,
    eggs: [egg],
    vents_found: 1,
    vents: 3,
    shallowest_safe: 45,
    good_nests: [],
  }

  expect story(egg)
    == "Each day the nest rose to 37.5° at 17:00, and fell to 29.5° at 05:00. The sun reaches too strongly here for any egg."
  expect vents_detail(outcome) == "1 of 3 flagged to within 20 cm"
  expect climb_detail(outcome) == "Hatch at 50 cm or less. Yours didn't hatch."
}

test "each verdict is put in its own words" {
  var game = game_on(one_vent(sun: 10), readings: 9)
  probed = [at(0, 60), at(200, 60), at(130, 60), at(200, 35), at(180, 35)]
  for spot in probed { _ = game.probe(spot, 14) }
  expect before_burying(game, at(200, 35)).starts_with("It may be safe, depending on")
  for hour in [14, 2] { _ = game.probe(at(0, 5), hour) }
  expect game.toggle_flag(200)
  expect (probed[..] + [at(10, 60)]).map(spot => before_burying(game, spot)) == [
    "This spot is too cold for an egg. Over a day it runs from 26.9° to 27.7°. That's 5.1° too cold.",
    "This spot is too hot for an egg. Over a day it runs from 43.6° to 44.4°. That's 9.4° too hot.",
    "An egg would be safe all day. Over a day it runs from 32.6° to 33.4°. That's 0.6° to spare.",
    "It gets both too hot and too cold for an egg. Over a day it runs from 31.9° to 35.1°. That's 0.1° too cold and 0.1° too hot.",
    "It leaves the hatching range for some of the day. Over a day it runs from 31.3° to 34.5°. That's 0.7° too cold.",
    "You haven't probed this spot.",
  ]
}

test "a margin is measured to the nearer end, and the ends themselves are within the range" {
  for (low, high, said) in [
    (322, 346, "0.2° to spare"),
    (326, 349, "0.1° to spare"),
    (335, 335, "1.5° to spare"),
    (320, 330, "nothing to spare"),
    (342, 350, "nothing to spare"),
    (320, 350, "nothing to spare"),
    (319, 350, "0.1° too cold"),
    (250, 270, "7.0° too cold"),
    (320, 351, "0.1° too hot"),
    (400, 420, "7.0° too hot"),
    (137, 397, "18.3° too cold and 4.7° too hot"),
  ] {
    expect margin(Span { low, high }) == said
  }
}

fn in_tenths(tenths: Int) -> Text { "{(F64(tenths) / 10.0).to_fixed(1)}°" }

// It tries every hour, on a copy of the game.
fn takes_a_probe(game: Game, spot: Spot) -> Bool {
  var trial = copy game
  for hour in 0..24 {
    if trial.probe(spot, hour) is not none { return true }
  }

  false
}

fn low_and_high_for(days: [Day], can_probe: Bool) -> Text {
  (low, high) = (days[0].low, days[0].high)
  if days.any(day => day.low != low or day.high != high) {
    if can_probe { return "Measure the sun to learn its low and high." }
    return "Your readings leave its low and high unknown."
  }

  var parts = List<Text>()
  if low < 320 { parts.push("{in_tenths(320 - low)} too cold") }
  if high > 350 { parts.push("{in_tenths(high - 350)} too hot") }
  spare = min(low - 320, 350 - high)
  if spare == 0 { parts.push("nothing to spare") }
  if spare > 0 { parts.push("{in_tenths(spare)} to spare") }
  "Over a day it runs from {in_tenths(low)} to {in_tenths(high)}. That's {parts.join(" and ")}."
}

fn sentence_for(days: [Day]) -> Text {
  if days.all(day => not day.gets_hot and not day.gets_cold) {
    return "An egg would be safe all day."
  }

  if days.any(day => not day.gets_hot and not day.gets_cold) {
    return "It may be safe, depending on how strong the sun is."
  }

  if days.all(day => day.gets_hot and day.gets_cold) {
    return "It gets both too hot and too cold for an egg."
  }

  if days.all(day => day.steady < 320) { return "This spot is too cold for an egg." }
  if days.all(day => day.steady > 350) { return "This spot is too hot for an egg." }
  "It leaves the hatching range for some of the day."
}

test "what's said of a spot is just what its readings prove" {
  set_time_limit(120s)
  var said = Set<Text>(), last_words = Set<Text>()
  for level in Level.all {
    for_each_search(Address { level, seed: 77 }, (game, spot) => {
      days = possible_days(game, spot)
      known = "{sentence_for(days)} {low_and_high_for(days, takes_a_probe(game, spot))}"
      expect finding(game, spot, 0).ends_with(known)
      expect before_burying(game, spot).starts_with("{known} You still have")
      said.add(sentence_for(days))
      last_words.add(known.cut_last(' ').1 else "")
    })
  }

  expect said.size == 6
  expect ["high.", "unknown.", "spare.", "cold.", "hot."].all(word => last_words.has(word))
}

fn numbers_in(text: Str) -> List<Int> { text.words().list().filter_map(word => word.to_int()) }

test "wherever a lone egg is buried, a feather's numbers meet its goal just when it's won" {
  levels = Level.all.filter(level => level.rules() == :one_egg)
  slope = island.slope_at(Address { level: levels[each(0..levels.size)], seed: 77 })
  for spot in hatching.diggable_spots(slope.ground.terrain) {
    var game = Game(slope, 0)
    expect game.toggle_flag(spot.along) and game.bury(spot)
    outcome = score.outcome(game) else panic("the egg is buried")
    vents = numbers_in(vents_detail(outcome))
    expect (vents[0] == vents[1]) == outcome.has_found_all()
    climb = numbers_in(climb_detail(outcome))
    expect (climb is [goal, depth] and depth <= goal) == outcome.is_easy_climb()
    expect climb_detail(outcome).ends_with("Yours lay at {spot.depth} cm.")
      == outcome.has_hatched_any()
  }
}
