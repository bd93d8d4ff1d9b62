// Whether an egg hatches, and whether a slope is worth playing.
import ./ground { Ground, Terrain, columns }
import ./rules { Rules, are_allowed, have_room }
import ./sun
import ./units { Spot, Tenths, along_step, depth_step, minutes_per_day }

// An egg needs to stay within this range, whose ends are included.
pub const lowest = 320
pub const highest = 350

pub type Fate = hatched | too_cold | too_hot | too_changeable

// This is the rule as the brief gives it. The code below gets there by the day's two extremes.
pub spec fn is_safe_all_day(ground: Ground, spot: Spot) -> Bool {
  every minute in 0..minutes_per_day { 320 <= ground.temperature(spot, minute) <= 350 }
}

pub fn fate_between(coolest: Tenths, warmest: Tenths) -> Fate {
  match (coolest < lowest, warmest > highest) {
    (false, false) => :hatched
    (true, false) => :too_cold
    (false, true) => :too_hot
    (true, true) => :too_changeable
  }
}

pub fn fate(ground: Ground, spot: Spot) -> Fate {
  claim (result == :hatched) == is_safe_all_day(ground, spot)
  claim (result is :too_cold | :too_changeable)
    == any minute in 0..minutes_per_day { ground.temperature(spot, minute) < 320 }
  claim (result is :too_hot | :too_changeable)
    == any minute in 0..minutes_per_day { ground.temperature(spot, minute) > 350 }

  rhythm = ground.rhythm(spot)
  prove ground.temperature(spot, rhythm.peak) == rhythm.warmest()
  prove ground.temperature(spot, sun.opposite(rhythm.peak)) == rhythm.coolest()
  fate_between(rhythm.coolest(), rhythm.warmest())
}

pub fn safe_spots(ground: Ground) -> List<Spot> {
  claim every spot: Spot {
    result.has(spot) == (ground.terrain.is_diggable(spot) and is_safe_all_day(ground, spot))
  }

  diggable_spots(ground.terrain).filter(spot => fate(ground, spot) == :hatched)
}

pub fn diggable_spots(terrain: Terrain) -> List<Spot> {
  claim every spot: Spot { result.has(spot) == terrain.is_diggable(spot) }

  var spots = List<Spot>()
  for column in 0..columns {
    along = column * along_step
    for row in 1..=terrain.ash_depth(along) / depth_step {
      invariant every spot: Spot {
        spots.has(spot)
          == (terrain.is_diggable(spot) and (spot.along, spot.depth) < (along, row * depth_step))
      }

      spots.push(Spot { along, depth: row * depth_step })
    }
  }

  spots
}

// Ground on which every egg can be hatched. A game can only be played on one of these.
pub type Slope {
  pub readonly ground: Ground,
  pub readonly rules: Rules,
  pub readonly safe_spots: List<Spot>,
  // One way to hatch them all.
  pub readonly good_nests: List<Spot>,
}
  claim not @safe_spots.is_empty()
  claim every spot: Spot {
    @safe_spots.has(spot) == (@ground.terrain.is_diggable(spot) and is_safe_all_day(@ground, spot))
  }
  claim @good_nests.size == @rules.eggs and are_allowed(@rules, @good_nests)
  claim every nest in @good_nests {
    @ground.terrain.is_diggable(nest) and is_safe_all_day(@ground, nest)
  }

pub fn Slope.keep(ground: Ground, rules: Rules) -> Slope? {
  claim if rules == :one_egg {
    (result is not none) == any spot: Spot {
      ground.terrain.is_diggable(spot) and is_safe_all_day(ground, spot)
    }
  }

  claim (result is not none) == have_room(rules, safe_spots(ground))
  claim if result is some(slope) { slope.ground == ground and slope.rules == rules }

  found = safe_spots(ground)
  good_nests = try rules.choose_nests(found)
  Slope { ground, rules, safe_spots: found, good_nests }
}
