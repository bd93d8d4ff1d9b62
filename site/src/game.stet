// One try at one slope: the readings that were taken, the vents that were marked, and the nest.
import ./ground { Ground, Terrain }
import ./hatching { Slope }
import ./units { Along, Hour, Spot, Tenths }

pub data Reading { spot: Spot, hour: Hour, felt: Tenths }

pub type Game {
  // This is private, so that no other file can see under the ash until `revealed` lets it.
  slope: Slope,
  pub readonly allowance: Size,
  pub readonly readings: List<Reading> = [],
  pub readonly flags: List<Along> = [],
  pub readonly nest: Spot? = none,
}
  claim @readings.size <= @allowance
  claim every reading in @readings {
    @slope.ground.terrain.is_diggable(reading.spot)
      and reading.felt == @slope.ground.temperature(reading.spot, reading.hour * 60)
  }
  // Nobody can find the vents by flagging the whole slope.
  claim @flags.size <= @slope.ground.vents.size
  claim every later in 0..@flags.size {
    every earlier in 0..later { @flags[earlier] != @flags[later] }
  }
  claim if @nest is some(nest) { @slope.ground.terrain.is_diggable(nest) }

pub fn Game.new(take slope: Slope, allowance: Size) -> Game {
  claim result.ground() == slope.ground and result.allowance == allowance
  claim result.readings_left() == allowance
  claim result.readings.is_empty() and result.flags.is_empty() and result.nest is none

  Game { slope, allowance }
}

// The real ground, for claims to speak of. No code can call this.
pub spec fn Game.ground(self) -> Ground { @slope.ground }

pub fn Game.terrain(self) -> read Terrain { @slope.ground.terrain }

pub fn Game.vent_count(self) -> Size { @slope.ground.vents.size }

// The vents, the sun and the safe spots are given out only here.
pub fn Game.revealed(self) -> read Slope? {
  claim (result is none) == (@nest is none)
  claim if result is some(slope) { slope.ground == @ground() }

  if @nest is none { return none }
  @slope
}

pub fn Game.readings_left(self) -> Int { @allowance - @readings.size }

fn Game.can_dig(self, spot: Spot) -> Bool {
  @nest is none and @slope.ground.terrain.is_diggable(spot)
}

// Returns what the beak felt, or none if it couldn't probe there.
pub fn Game.probe(edit self, spot: Spot, hour: Hour) -> Tenths? {
  claim (result is not none)
    == (old @readings_left() > 0 and old @nest is none and @slope.ground.terrain.is_diggable(spot))
  claim identical(self, Game { ..old self, readings: @readings })
  claim match result {
    some(felt) => @readings == old @readings + [Reading { spot, hour, felt }]
    none => @readings == old @readings
  }

  claim @readings_left() == old @readings_left() - (if result is none { 0 } else { 1 })

  if @readings_left() == 0 or not @can_dig(spot) { return none }
  felt = @slope.ground.temperature(spot, hour * 60)
  @readings.push(Reading { spot, hour, felt })
  felt
}

// A player who reasons from one reading is never contradicted by another.
pub proof fn readings_agree(game: Game) {
  claim every a in game.readings {
    every b in game.readings {
      if a.spot == b.spot and a.hour == b.hour { a.felt == b.felt }
    }
  }
}

pub type FlagMove = plant | lift | move

// There's one flag for each vent. Once they're all planted, marking a new place moves the nearest.
pub fn Game.flag_move(self, along: Along) -> FlagMove {
  if @flags.has(along) { return :lift }
  if @flags.size < @slope.ground.vents.size { :plant } else { :move }
}

// Marking a place lifts its flag, or else plants a spare one there, or else moves the nearest.
pub spec fn is_toggled(before: [Along], after: [Along], along: Along, vents: Int) -> Bool {
  if before.has(along) { return after == before.filter(flag => flag != along) }
  if before.size < vents { return after == before + [along] }
  if before.is_empty() { return after.is_empty() }
  any moved in before {
    after == before.map(flag => if flag == moved { along } else { flag })
      and every flag in before { (moved - along).abs() <= (flag - along).abs() }
  }
}

// Returns false if the egg is already buried.
pub fn Game.toggle_flag(edit self, along: Along) -> Bool {
  claim result == (@nest is none)
  claim identical(self, Game { ..old self, flags: @flags })
  claim if result {
    is_toggled(old @flags, @flags, along, @vent_count())
  } else {
    @flags == old @flags
  }

  if @nest is not none { return false }
  match @flag_move(along) {
    :plant => @flags.push(along)
    :lift => @flags.retain(flag => flag != along)
    :move => {
      nearest = @flags.min_by(flag => (flag - along).abs()) else return true
      @flags = @flags.map(flag => if flag == nearest { along } else { flag })
    }
  }

  true
}

// During the search, a game tells only of its terrain, its number of vents and the moves so far.
// Two that agree on those give the same answers, wherever their vents are and whatever their sun.
pub proof fn hides_the_ground(a: Game, b: Game, along: Along) {
  require a.nest is none and b.nest is none
  require a.slope.ground.terrain == b.slope.ground.terrain
  require a.slope.ground.vents.size == b.slope.ground.vents.size
  require a.allowance == b.allowance and a.readings == b.readings and a.flags == b.flags
  claim a.revealed() is none
  claim a.terrain() == b.terrain() and a.vent_count() == b.vent_count()
  claim a.readings_left() == b.readings_left() and a.flag_move(along) == b.flag_move(along)
}

// Returns false if there's a nest already, or the spot can't be dug.
pub fn Game.bury(edit self, spot: Spot) -> Bool {
  claim result == (old @nest is none and @slope.ground.terrain.is_diggable(spot))
  claim identical(self, Game { ..old self, nest: if result { spot } else { old @nest } })

  if not @can_dig(spot) { return false }
  @nest = spot
  true
}
