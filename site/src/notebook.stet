// What the readings prove. This is given only the terrain and the readings, so it can't give away
// anything that the player hasn't paid for.
//
// The sun's timing is known and its strength isn't. So each strength is tried in turn, and kept if
// it explains all the readings.
import ./game { Game, Reading }
import ./ground { Terrain }
import ./hatching { Fate }
import ./sun { Rhythm, Strength }
import ./units { Hour, Spot, Tenths }

part proofs/notebook

const strengths: List<Strength> = [8, 9, 10, 11, 12, 13, 14, 15, 16, 17, 18, 19, 20]

pub data Notebook { terrain: Terrain, readings: List<Reading> }

pub fn Notebook.of(game: Game) -> Notebook {
  Notebook { terrain: game.terrain(), readings: game.readings }
}

pub fn Notebook.felt(self, spot: Spot, hour: Hour) -> Tenths? {
  @readings.first_where(reading => reading.spot == spot and reading.hour == hour)?.felt
}

// The day that a reading's spot must have, if the sun is this strong.
fn Notebook.day_given(self, reading: Reading, strength: Strength) -> Rhythm {
  sun_alone = @terrain.sun_rhythm(reading.spot, strength)
  Rhythm { ..sun_alone, steady: reading.felt - sun_alone.at(reading.hour * 60) }
}

fn Notebook.allows(self, strength: Strength) -> Bool {
  @readings.all(
    a => @readings.all(b => a.spot != b.spot or @day_given(a, strength) == @day_given(b, strength))
  )
}

// The weakest is first.
pub fn Notebook.possible_suns(self) -> List<Strength> {
  claim result.is_sorted()

  strengths.filter(strength => @allows(strength))
}

// What the sun alone might do to a spot, whether or not it's been probed.
pub fn Notebook.possible_sun_days(self, spot: Spot) -> List<Rhythm> {
  @possible_suns().map(strength => @terrain.sun_rhythm(spot, strength))
}

// It's empty for a spot that hasn't been probed.
pub fn Notebook.possible_days(self, spot: Spot) -> List<Rhythm> {
  reading = @readings.first_where(reading => reading.spot == spot) else return []
  @possible_suns().map(strength => @day_given(reading, strength))
}

// An egg fails in the last four. A `changeable` spot may be right for part of the day.
pub type Verdict = untested | safe | doubtful | hot_and_cold | cold | hot | changeable

pub fn Notebook.verdict(self, spot: Spot) -> Verdict {
  days = @possible_days(spot)
  if days.is_empty() { return :untested }
  if days.all(hatches) { return :safe }
  if days.any(hatches) { return :doubtful }
  if days.all(day => fate_in(day) == :too_changeable) { return :hot_and_cold }
  if days.all(day => day.steady < hatching.lowest) { return :cold }
  if days.all(day => day.steady > hatching.highest) { return :hot }
  :changeable
}

pub type Mark = safe | in_doubt | ruled_out

// It's none for a spot that hasn't been probed.
pub fn Notebook.mark(self, spot: Spot) -> Mark? {
  match @verdict(spot) {
    :untested => none
    :safe => Mark.safe
    :doubtful => Mark.in_doubt
    :hot_and_cold | :cold | :hot | :changeable => Mark.ruled_out
  }
}

fn fate_in(day: Rhythm) -> Fate { hatching.fate_between(day.coolest(), day.warmest()) }

fn hatches(day: Rhythm) -> Bool { fate_in(day) == :hatched }

// At these two hours the sun's wave is passing through its middle, so a reading is all steady heat.
pub fn quiet_hours(spot: Spot) -> (Hour, Hour) {
  first = (sun.peak_at(spot.depth) / 60 + 6) % 12
  (first, first + 12)
}

// The least and the most that something may be.
pub data Span { low: Int, high: Int }

pub fn span_of(values: [Int]) -> Span? {
  claim (result is none) == values.is_empty()
  claim if result is some(span) {
    values.has(span.low) and values.has(span.high) and values.all(it => span.low <= it <= span.high)
  }

  Span { low: try values.min(), high: try values.max() }
}

pub fn Span.middle(self) -> Int { (@low + @high) / 2 }

pub fn Notebook.steady_heat(self, spot: Spot) -> Span? {
  span_of(@possible_days(spot).map(day => day.steady))
}

// A spot's lowest and highest temperatures of the day. It's none until the readings fix them both.
pub fn Notebook.extremes(self, spot: Spot) -> Span? {
  days = @possible_days(spot)
  day = try days.first()
  if days.any(other => other != day) { return none }
  Span { low: day.coolest(), high: day.warmest() }
}
