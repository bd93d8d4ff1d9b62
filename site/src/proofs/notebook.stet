// The notebook never misleads, and it does narrow things down.
part of notebook

import ../ground { Ground }
import ../units { minutes_per_day }

spec fn has_probed(game: Game, spot: Spot) -> Bool {
  game.readings.any(reading => reading.spot == spot)
}

// Whatever has been ruled out, the real sun and a probed spot's real day are still possible.
pub proof fn keeps_the_truth(game: Game, spot: Spot) {
  spec ground = game.ground()
  spec notebook = Notebook.of(game)
  claim notebook.possible_suns().has(ground.sun)
  claim if has_probed(game, spot) { notebook.possible_days(spot).has(ground.rhythm(spot)) }

  prove every reading in game.readings {
    notebook.day_given(reading, ground.sun) == ground.rhythm(reading.spot)
  } by {
    explains(notebook, ground, reading)
  }

  // The real sun gives all the readings of a spot the same day, so nothing rules it out.
  prove notebook.allows(ground.sun)
  prove strengths[ground.sun - sun.weakest] == ground.sun
}

proof fn explains(notebook: Notebook, ground: Ground, reading: Reading) {
  require notebook.terrain == ground.terrain
  require reading.felt == ground.temperature(reading.spot, reading.hour * 60)
  claim notebook.day_given(reading, ground.sun) == ground.rhythm(reading.spot)
}

// The days are worked out from a spot's first reading, but any of its readings gives the same.
proof fn any_reading_will_do(notebook: Notebook, reading: Reading) {
  require notebook.readings.has(reading)
  claim if notebook.readings.first_where(it => it.spot == reading.spot) is some(first) {
    every strength in notebook.possible_suns() {
      notebook.day_given(first, strength) == notebook.day_given(reading, strength)
    }
  }

  prove every strength in notebook.possible_suns() { notebook.allows(strength) }
}

// The notebook never talks a player into a deadly spot, or out of a safe one.
pub proof fn never_misleads(game: Game, spot: Spot) {
  spec ground = game.ground()
  spec verdict = Notebook.of(game).verdict(spot)
  spec is_safe = hatching.is_safe_all_day(ground, spot)
  claim if verdict == :safe { is_safe }
  claim if verdict is :hot_and_cold | :cold | :hot | :changeable { not is_safe }
  claim (verdict == :untested) == not has_probed(game, spot)

  // Nor does it send a player toward the vents who should move away from them, or the reverse.
  claim if verdict == :cold { ground.steady_heat(spot) < 320 }
  claim if verdict == :hot { ground.steady_heat(spot) > 350 }
  claim if verdict == :hot_and_cold { gets_hot_and_cold(ground, spot) }

  keeps_the_truth(game, spot)
  prove fate_in(ground.rhythm(spot)) == hatching.fate(ground, spot)
}

spec fn gets_hot_and_cold(ground: Ground, spot: Spot) -> Bool {
  (any minute in 0..minutes_per_day { ground.temperature(spot, minute) > 350 })
    and any minute in 0..minutes_per_day { ground.temperature(spot, minute) < 320 }
}

// Every probed spot has a mark, which is true. Once the sun is known, none is in doubt.
pub proof fn marks_truly(game: Game, spot: Spot) {
  spec notebook = Notebook.of(game)
  spec is_safe = hatching.is_safe_all_day(game.ground(), spot)
  claim (notebook.mark(spot) is not none) == has_probed(game, spot)
  claim match notebook.mark(spot) {
    some(:safe) => is_safe
    some(:in_doubt) => notebook.possible_suns().size > 1
    some(:ruled_out) => not is_safe
    none => true
  }

  never_misleads(game, spot)
}

// A spot that has felt too hot is never just called cold, or the reverse.
pub proof fn agrees_with_the_beak(game: Game, reading: Reading) {
  require game.readings.has(reading)

  spec verdict = Notebook.of(game).verdict(reading.spot)
  claim if reading.felt > 350 { verdict != :cold }
  claim if reading.felt < 320 { verdict != :hot }

  // Whatever the sun, the spot's day passes through what was felt.
  spec notebook = Notebook.of(game)
  any_reading_will_do(notebook, reading)
  prove every day in notebook.possible_days(reading.spot) {
    day.coolest() <= reading.felt <= day.warmest()
  }
}

pub proof fn quiet_hours_feel_no_sun(ground: Ground, spot: Spot) {
  require ground.terrain.is_diggable(spot)
  claim ground.temperature(spot, quiet_hours(spot).0 * 60) == ground.steady_heat(spot)
  claim ground.temperature(spot, quiet_hours(spot).1 * 60) == ground.steady_heat(spot)
}

// Each probed spot is given a range of steady heat, and the real one is within it.
pub proof fn shows_the_real_heat(game: Game, spot: Spot) {
  spec ground = game.ground()
  spec notebook = Notebook.of(game)
  claim match notebook.steady_heat(spot) {
    some(span) => has_probed(game, spot) and span.low <= ground.steady_heat(spot) <= span.high
    none => not has_probed(game, spot)
  }

  claim every hour: Hour {
    if notebook.felt(spot, hour) is some(felt) { felt == ground.temperature(spot, hour * 60) }
  }

  keeps_the_truth(game, spot)
}

// A low and high that are told are the real ones: the ground reaches both, and passes neither.
pub proof fn shows_the_real_extremes(game: Game, spot: Spot) {
  spec ground = game.ground()
  spec told = Notebook.of(game).extremes(spot)
  claim if told is some(day) {
    has_probed(game, spot)
      and day.low == ground.rhythm(spot).coolest()
      and day.high == ground.rhythm(spot).warmest()
  }

  claim if told is some(day) {
    (every minute in 0..minutes_per_day { day.low <= ground.temperature(spot, minute) <= day.high })
      and (any minute in 0..minutes_per_day { ground.temperature(spot, minute) == day.low })
      and any minute in 0..minutes_per_day { ground.temperature(spot, minute) == day.high }
  }

  keeps_the_truth(game, spot)
  prove ground.temperature(spot, ground.rhythm(spot).peak) == ground.rhythm(spot).warmest()
  prove ground.temperature(spot, sun.opposite(ground.rhythm(spot).peak))
    == ground.rhythm(spot).coolest()
}

// A probed spot's low and high are held back just while the suns that are still possible would
// swing it differently, and so never once the sun is known.
pub proof fn tells_the_extremes_once_fixed(game: Game, spot: Spot) {
  require has_probed(game, spot)

  spec notebook = Notebook.of(game)
  spec swing = game.ground().rhythm(spot).swing
  claim (notebook.extremes(spot) is not none) == every strength in notebook.possible_suns() {
    game.terrain().sun_rhythm(spot, strength).swing == swing
  }

  claim if notebook.possible_suns().size == 1 { notebook.extremes(spot) is not none }

  keeps_the_truth(game, spot)
}

// A notebook that doubted everything would never mislead. So these say that it does narrow things
// down, in the ways that the help promises.

// One reading at a quiet hour, or two that are twelve hours apart, give the steady heat exactly.
pub proof fn takes_away_the_sun(game: Game, a: Reading, b: Reading) {
  require game.readings.has(a) and game.readings.has(b) and a.spot == b.spot
  require is_quiet(a) or b.hour == a.hour + 12

  spec steady = game.ground().steady_heat(a.spot)
  claim Notebook.of(game).steady_heat(a.spot) == Span { low: steady, high: steady }

  spec notebook = Notebook.of(game)
  keeps_the_truth(game, a.spot)
  prove every strength in notebook.possible_suns() {
    notebook.day_given(a, strength).steady == steady
  } by {
    prove notebook.allows(strength)
    any_sun_cancels(notebook, game.ground(), a, b, strength)
  }

  has_one_steady_heat(notebook, a, steady)
}

spec fn is_quiet(reading: Reading) -> Bool {
  reading.hour == quiet_hours(reading.spot).0 or reading.hour == quiet_hours(reading.spot).1
}

proof fn any_sun_cancels(
  notebook: Notebook,
  ground: Ground,
  a: Reading,
  b: Reading,
  strength: Strength,
) {
  require notebook.terrain == ground.terrain and ground.terrain.is_diggable(a.spot)
  require a.felt == ground.temperature(a.spot, a.hour * 60)
  require b.felt == ground.temperature(a.spot, b.hour * 60) and a.spot == b.spot
  require is_quiet(a) or b.hour == a.hour + 12
  require notebook.day_given(a, strength) == notebook.day_given(b, strength)
  claim notebook.day_given(a, strength).steady == ground.steady_heat(a.spot)

  spec sun_alone = ground.terrain.sun_rhythm(a.spot, strength)
  if b.hour == a.hour + 12 {
    sun.opposite_hours_cancel(ground.rhythm(a.spot), a.hour * 60)
  } else {
    quiet_hours_feel_no_sun(ground, a.spot)
    prove sun_alone.at(a.hour * 60) == 0
  }
}

proof fn has_one_steady_heat(notebook: Notebook, reading: Reading, steady: Tenths) {
  require notebook.readings.has(reading)
  require every strength in notebook.possible_suns() {
    notebook.day_given(reading, strength).steady == steady
  }

  claim every day in notebook.possible_days(reading.spot) { day.steady == steady }

  any_reading_will_do(notebook, reading)
}

// Once the sun's strength is known, no probed spot is left in doubt.
pub proof fn settles_every_spot(game: Game, spot: Spot) {
  require Notebook.of(game).possible_suns().size == 1 and has_probed(game, spot)

  spec ground = game.ground()
  spec verdict = Notebook.of(game).verdict(spot)
  claim (verdict == :safe) == hatching.is_safe_all_day(ground, spot)
  claim (verdict == :hot_and_cold) == gets_hot_and_cold(ground, spot)
  claim (verdict == :cold)
    == (ground.steady_heat(spot) < 320 and not gets_hot_and_cold(ground, spot))
  claim (verdict == :hot)
    == (ground.steady_heat(spot) > 350 and not gets_hot_and_cold(ground, spot))
  claim verdict != :doubtful

  keeps_the_truth(game, spot)
  never_misleads(game, spot)
}
