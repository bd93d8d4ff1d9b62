// What the readings prove. This is given only the terrain and the readings, so it can't give away
// anything that the player hasn't paid for.
//
// The sun's timing is known and its strength isn't. So each strength is tried in turn, and kept if
// it explains all the readings.
import ./game { Game, Reading }
import ./ground { Ground, Terrain }
import ./hatching
import ./sun { Rhythm, Strength }
import ./units { Hour, Spot, Tenths }

const strengths: List<Strength> = [8, 9, 10, 11, 12, 13, 14, 15, 16, 17, 18, 19, 20]

pub data Notebook { terrain: Terrain, readings: List<Reading> }

pub fn Notebook.of(game: Game) -> Notebook {
  Notebook { terrain: game.slope.ground.terrain, readings: game.readings }
}

pub fn Notebook.felt(self, spot: Spot, hour: Hour) -> Tenths? {
  @readings.first_where(reading => reading.spot == spot and reading.hour == hour)?.felt
}

// The day that a reading's spot must have, if the sun is this strong.
fn Notebook.day_given(self, reading: Reading, strength: Strength) -> Rhythm {
  sun_alone = @terrain.sun_rhythm(reading.spot, strength)
  Rhythm { ..sun_alone, steady: reading.felt - sun_alone.at(reading.hour * 60) }
}

fn Notebook.allows(self, strength: Strength) -> Bool {
  @readings.all(
    a => @readings.all(b => a.spot != b.spot or @day_given(a, strength) == @day_given(b, strength))
  )
}

pub fn Notebook.possible_suns(self) -> List<Strength> {
  strengths.filter(strength => @allows(strength))
}

// What the sun alone might do to a spot, whether or not it's been probed.
pub fn Notebook.possible_sun_days(self, spot: Spot) -> List<Rhythm> {
  @possible_suns().map(strength => @terrain.sun_rhythm(spot, strength))
}

// It's empty for a spot that hasn't been probed.
pub fn Notebook.possible_days(self, spot: Spot) -> List<Rhythm> {
  reading = @readings.first_where(reading => reading.spot == spot) else return []
  @possible_suns().map(strength => @day_given(reading, strength))
}

// An egg fails in the last three. A `changeable` spot may be right for part of the day.
pub type Verdict = untested | safe | doubtful | cold | hot | changeable

pub fn Notebook.verdict(self, spot: Spot) -> Verdict {
  days = @possible_days(spot)
  if days.is_empty() { return :untested }
  if days.all(hatches) { return :safe }
  if days.any(hatches) { return :doubtful }
  if days.all(day => day.steady < hatching.lowest) { return :cold }
  if days.all(day => day.steady > hatching.highest) { return :hot }
  :changeable
}

fn hatches(day: Rhythm) -> Bool {
  hatching.fate_between(day.coolest(), day.warmest()) == :hatched
}

// Whatever has been ruled out, the real sun and a probed spot's real day are still possible.
pub proof fn keeps_the_truth(game: Game, spot: Spot) {
  spec ground = game.slope.ground
  spec notebook = Notebook.of(game)
  claim notebook.possible_suns().has(ground.sun)
  claim if game.readings.any(reading => reading.spot == spot) {
    notebook.possible_days(spot).has(ground.rhythm(spot))
  }

  prove every reading in game.readings {
    notebook.day_given(reading, ground.sun) == ground.rhythm(reading.spot)
  } by {
    explains(notebook, ground, reading)
  }

  // The real sun gives all the readings of a spot the same day, so nothing rules it out.
  prove notebook.allows(ground.sun)
  prove strengths[ground.sun - sun.weakest] == ground.sun
}

proof fn explains(notebook: Notebook, ground: Ground, reading: Reading) {
  require notebook.terrain == ground.terrain
  require reading.felt == ground.temperature(reading.spot, reading.hour * 60)
  claim notebook.day_given(reading, ground.sun) == ground.rhythm(reading.spot)
}

// The notebook never talks a player into a deadly spot, or out of a safe one.
pub proof fn never_misleads(game: Game, spot: Spot) {
  spec verdict = Notebook.of(game).verdict(spot)
  spec is_safe = hatching.is_safe_all_day(game.slope.ground, spot)
  claim if verdict == :safe { is_safe }
  claim if verdict is :cold | :hot | :changeable { not is_safe }

  keeps_the_truth(game, spot)
  prove hatches(game.slope.ground.rhythm(spot))
    == (hatching.fate(game.slope.ground, spot) == :hatched)
}

// At these two hours the sun's wave is passing through its middle, so a reading is all steady heat.
pub fn quiet_hours(spot: Spot) -> (Hour, Hour) {
  first = (sun.peak_at(spot.depth) / 60 + 6) % 12
  (first, first + 12)
}

pub proof fn quiet_hours_feel_no_sun(ground: Ground, spot: Spot) {
  require ground.terrain.is_diggable(spot)
  claim ground.temperature(spot, quiet_hours(spot).0 * 60) == ground.steady_heat(spot)
  claim ground.temperature(spot, quiet_hours(spot).1 * 60) == ground.steady_heat(spot)
}

// The least and the most that something may be.
pub data Span { low: Int, high: Int }

pub fn span_of(values: [Int]) -> Span? { Span { low: try values.min(), high: try values.max() } }

pub fn Span.middle(self) -> Int { (@low + @high) / 2 }

pub fn Notebook.steady_heat(self, spot: Spot) -> Span? {
  span_of(@possible_days(spot).map(day => day.steady))
}
