// What a finished game has earned. There are three feathers to win on each slope.
import ./game { Game }
import ./ground { Ground, Vent }
import ./hatching { Fate }
import ./sun { Rhythm }
import ./units { Along, Depth, Spot }

pub const flag_tolerance = 20

// A chick has to dig itself out, so a nest earns a feather for being this near the shallowest.
pub const depth_tolerance = 5

pub data Outcome {
  nest: Spot,
  day: Rhythm,
  fate: Fate,
  vents_found: Int,
  vents: Int,
  shallowest_safe: Depth,
}

pub fn is_found(vent: Vent, flags: [Along]) -> Bool {
  flags.any(flag => (flag - vent.mouth.along).abs() <= flag_tolerance)
}

// These two are the second and third feathers, as the help gives them.
spec fn has_flagged_all(game: Game) -> Bool {
  every vent in game.ground().vents {
    any flag in game.flags { vent.mouth.along - 20 <= flag <= vent.mouth.along + 20 }
  }
}

spec fn is_shallow_enough(ground: Ground, nest: Spot) -> Bool {
  hatching.is_safe_all_day(ground, nest) and every spot: Spot {
    if ground.terrain.is_diggable(spot) and hatching.is_safe_all_day(ground, spot) {
      nest.depth <= spot.depth + 5
    }
  }
}

// It's none until the egg is buried.
pub fn outcome(game: Game) -> Outcome? {
  claim (result is none) == (game.nest is none)
  claim if result is some(it) {
    game.nest == it.nest and it.is_hatched() == hatching.is_safe_all_day(game.ground(), it.nest)
  }

  claim if result is some(it) {
    it.fate == hatching.fate(game.ground(), it.nest) and it.day == game.ground().rhythm(it.nest)
  }

  claim if result is some(it) {
    it.has_found_all() == has_flagged_all(game)
      and it.is_easy_climb() == is_shallow_enough(game.ground(), it.nest)
  }

  nest = try game.nest
  slope = try game.revealed()
  ground = slope.ground
  Outcome {
    nest,
    day: ground.rhythm(nest),
    fate: hatching.fate(ground, nest),
    vents_found: ground.vents.count(vent => is_found(vent, game.flags)),
    vents: ground.vents.size,
    shallowest_safe: slope.safe_spots.map(spot => spot.depth).min()
      else panic("a slope always has a safe spot"),
  }
}

pub fn Outcome.is_hatched(self) -> Bool { @fate == :hatched }

pub fn Outcome.has_found_all(self) -> Bool { @vents_found == @vents }

pub fn Outcome.is_easy_climb(self) -> Bool {
  @is_hatched() and @nest.depth <= @shallowest_safe + depth_tolerance
}

pub fn Outcome.feathers(self) -> Int {
  claim result == one_if(@is_hatched()) + one_if(@has_found_all()) + one_if(@is_easy_climb())

  [@is_hatched(), @has_found_all(), @is_easy_climb()].count(is_won => is_won)
}

spec fn one_if(is_won: Bool) -> Int {
  if is_won { 1 } else { 0 }
}
