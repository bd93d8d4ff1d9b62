// A slow, plain account of what readings prove, which shares no code with the notebook.
import ./game { Game }
import ./hatching
import ./island { Address }
import ./sun { Rhythm, Strength }
import ./units { Spot }

// What a spot does in the course of one day.
pub data Day { steady: Int, low: Int, high: Int, gets_hot: Bool, gets_cold: Bool }

// Tries every sun with every steady heat, and keeps those that would have felt the same.
pub fn possible_days(game: Game, spot: Spot) -> List<Day> {
  var days = List<Day>()
  for strength in 8..=20 {
    if game.readings.any(reading => fitting(game, reading.spot, strength).is_empty()) { continue }
    for rhythm in fitting(game, spot, strength) {
      temperatures = List.filled_by(24, hour => rhythm.at(hour * 60))
      days.push(Day {
        steady: rhythm.steady,
        low: temperatures.min() else panic("a day has hours"),
        high: temperatures.max() else panic("a day has hours"),
        gets_hot: temperatures.any(it => it > 350),
        gets_cold: temperatures.any(it => it < 320),
      })
    }
  }

  days
}

fn fitting(game: Game, spot: Spot, strength: Strength) -> List<Rhythm> {
  sun_alone = game.terrain().sun_rhythm(spot, strength)
  here = game.readings.filter(reading => reading.spot == spot)
  List
    .filled_by(1000, steady => Rhythm { ..sun_alone, steady })
    .filter(rhythm => here.all(reading => rhythm.at(reading.hour * 60) == reading.felt))
}

// Probes each spot of a slope in a game of its own, at one hour and then at a second.
pub fn for_each_search(address: Address, look: fn(Game, Spot)) {
  slope = island.slope_at(address)
  for i, spot in hatching.diggable_spots(slope.ground.terrain) {
    var game = Game(slope, 2)
    hours = if slope.rules.has_clock {
      [6 + i % 12, (18 + i * 7 % 11) % 24]
    } else {
      [i % 24, i * 7 % 23]
    }

    for hour in hours {
      expect game.probe(spot, hour) is not none
      look(game, spot)
    }
  }
}
