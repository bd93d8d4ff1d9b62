// What a finished game has earned. There are three feathers to win on each slope.
import ./game { Game }
import ./ground { Ground, Vent }
import ./hatching { Fate }
import ./rules { Rules, are_allowed }
import ./sun { Rhythm }
import ./units { Along, Depth, Spot }

pub const flag_tolerance = 20

// A chick has to dig itself out, so a nest earns a feather for being this near the shallowest.
pub const depth_tolerance = 5

pub data Egg { nest: Spot, day: Rhythm, fate: Fate }

pub fn Egg.is_hatched(self) -> Bool { @fate == :hatched }

pub data Outcome {
  rules: Rules,
  // These are in the order that they were buried.
  eggs: List<Egg>,
  vents_found: Int,
  vents: Int,
  shallowest_safe: Depth,
  // Nests that together would have hatched every egg.
  good_nests: List<Spot>,
}

pub fn is_found(vent: Vent, flags: [Along]) -> Bool {
  flags.any(flag => (flag - vent.mouth.along).abs() <= flag_tolerance)
}

// These two are the second and third feathers, as the help gives them for one egg.
spec fn has_flagged_all(game: Game) -> Bool {
  every vent in game.ground().vents {
    any flag in game.flags { vent.mouth.along - 20 <= flag <= vent.mouth.along + 20 }
  }
}

spec fn is_shallow_enough(ground: Ground, nest: Spot) -> Bool {
  hatching.is_safe_all_day(ground, nest) and every spot: Spot {
    if ground.terrain.is_diggable(spot) and hatching.is_safe_all_day(ground, spot) {
      nest.depth <= spot.depth + 5
    }
  }
}

// These two are the first and third feathers on Laying Day.
spec fn has_any_safe_nest(game: Game) -> Bool {
  any nest in game.nests { hatching.is_safe_all_day(game.ground(), nest) }
}

spec fn has_only_safe_nests(game: Game) -> Bool {
  every nest in game.nests { hatching.is_safe_all_day(game.ground(), nest) }
}

// It's none until the last egg is buried.
pub fn outcome(game: Game) -> Outcome? {
  claim (result is not none) == game.is_over()
  claim if result is some(it) {
    it.rules == game.rules() and it.eggs.size == game.nests.size and every i in 0..it.eggs.size {
      it.eggs[i].nest == game.nests[i]
        and it.eggs[i].is_hatched() == hatching.is_safe_all_day(game.ground(), game.nests[i])
    }
  }

  claim if result is some(it) {
    every egg in it.eggs {
      egg.fate == hatching.fate(game.ground(), egg.nest)
        and egg.day == game.ground().rhythm(egg.nest)
    }
  }

  claim if result is some(it) {
    it.has_hatched_any() == has_any_safe_nest(game)
      and it.has_hatched_all() == has_only_safe_nests(game)
      and it.has_found_all() == has_flagged_all(game)
  }

  claim if result is some(it) and it.rules == :one_egg {
    it.is_easy_climb() == is_shallow_enough(game.ground(), game.nests[0])
  }

  claim if result is some(it) {
    it.good_nests.size == game.nests.size
      and are_allowed(game.rules(), it.good_nests)
      and every nest in it.good_nests {
        game.ground().terrain.is_diggable(nest) and hatching.is_safe_all_day(game.ground(), nest)
      }
  }

  slope = try game.revealed()
  ground = slope.ground
  Outcome {
    rules: slope.rules,
    eggs: game.nests.map(nest => Egg {
      nest,
      day: ground.rhythm(nest),
      fate: hatching.fate(ground, nest),
    }),
    vents_found: ground.vents.count(vent => is_found(vent, game.flags)),
    vents: ground.vents.size,
    shallowest_safe: slope.safe_spots.map(spot => spot.depth).min()
      else panic("a slope always has a safe spot"),
    good_nests: slope.good_nests,
  }
}

// The readings that were left, if all three eggs hatched. Laying Day's record is the most of these.
pub fn spared(game: Game) -> Int? {
  claim (result is not none)
    == (game.rules() == :laying_day and game.nests.size == 3 and has_only_safe_nests(game))
  claim if result is some(left) { left == game.allowance - game.readings.size }

  ending = try outcome(game)
  if ending.rules == :laying_day and ending.has_hatched_all() { game.readings_left() } else { none }
}

pub fn Outcome.has_hatched_any(self) -> Bool { @eggs.any(egg => egg.is_hatched()) }

pub fn Outcome.has_hatched_all(self) -> Bool { @eggs.all(egg => egg.is_hatched()) }

// Laying Day shows how it could have been done, unless it was.
pub fn Outcome.nests_to_show(self) -> List<Spot> {
  if @rules == :laying_day and not @has_hatched_all() { @good_nests } else { [] }
}

// The panels list the eggs as the picture has them.
pub fn Outcome.eggs_from_the_left(self) -> List<Egg> { @eggs.sorted_by(egg => egg.nest.along) }

pub fn Outcome.has_found_all(self) -> Bool { @vents_found == @vents }

pub fn Outcome.is_easy_climb(self) -> Bool {
  @eggs.all(egg => egg.is_hatched() and egg.nest.depth <= @shallowest_safe + depth_tolerance)
}

pub fn Outcome.feathers(self) -> Int {
  claim result
    == one_if(@has_hatched_any()) + one_if(@has_found_all()) + match @rules {
      :one_egg => one_if(@is_easy_climb())
      :laying_day => one_if(@has_hatched_all())
    }

  third = if @rules == :one_egg { @is_easy_climb() } else { @has_hatched_all() }
  [@has_hatched_any(), @has_found_all(), third].count(is_won => is_won)
}

spec fn one_if(is_won: Bool) -> Int {
  if is_won { 1 } else { 0 }
}
