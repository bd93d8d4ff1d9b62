// What a finished game has earned. There are three feathers to win on each slope.
import ./game { Game }
import ./ground { Vent }
import ./hatching { Fate }
import ./sun { Rhythm }
import ./units { Along, Depth, Spot }

pub const flag_tolerance = 20

// A chick has to dig itself out, so a nest earns a feather for being this near the shallowest.
pub const depth_tolerance = 5

pub data Outcome {
  nest: Spot,
  day: Rhythm,
  fate: Fate,
  vents_found: Int,
  vents: Int,
  shallowest_safe: Depth,
}

pub fn is_found(vent: Vent, flags: [Along]) -> Bool {
  flags.any(flag => (flag - vent.mouth.along).abs() <= flag_tolerance)
}

// It's none until the egg is buried.
pub fn outcome(game: Game) -> Outcome? {
  claim (result is none) == (game.nest is none)
  claim if result is some(it) {
    game.nest == it.nest and it.is_hatched() == hatching.is_safe_all_day(game.ground(), it.nest)
  }

  nest = try game.nest
  slope = try game.revealed()
  ground = slope.ground
  Outcome {
    nest,
    day: ground.rhythm(nest),
    fate: hatching.fate(ground, nest),
    vents_found: ground.vents.count(vent => is_found(vent, game.flags)),
    vents: ground.vents.size,
    shallowest_safe: slope.safe_spots.map(spot => spot.depth).min()
      else panic("a slope always has a safe spot"),
  }
}

pub fn Outcome.is_hatched(self) -> Bool { @fate == :hatched }

pub fn Outcome.has_found_all(self) -> Bool { @vents_found == @vents }

pub fn Outcome.is_easy_climb(self) -> Bool {
  @is_hatched() and @nest.depth <= @shallowest_safe + depth_tolerance
}

pub fn Outcome.feathers(self) -> Int {
  [@is_hatched(), @has_found_all(), @is_easy_climb()].count(is_won => is_won)
}
