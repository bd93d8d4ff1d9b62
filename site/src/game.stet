// One try at one slope: the readings that were taken, the vents that were marked, and the nest.
import ./hatching { Slope }
import ./units { Along, Hour, Spot, Tenths }

pub data Reading { spot: Spot, hour: Hour, felt: Tenths }

pub type Game {
  pub readonly slope: Slope,
  pub readonly allowance: Size,
  pub readonly readings: List<Reading> = [],
  pub readonly flags: List<Along> = [],
  pub readonly nest: Spot? = none,
}
  claim @readings.size <= @allowance
  claim every reading in @readings {
    @slope.ground.terrain.is_diggable(reading.spot)
      and reading.felt == @slope.ground.temperature(reading.spot, reading.hour * 60)
  }
  // Nobody can find the vents by flagging the whole slope.
  claim @flags.size <= @slope.ground.vents.size
  claim if @nest is some(nest) { @slope.ground.terrain.is_diggable(nest) }

pub fn Game.new(take slope: Slope, allowance: Size) -> Game {
  claim result.readings_left() == allowance and result.nest is none

  Game { slope, allowance }
}

pub fn Game.readings_left(self) -> Int { @allowance - @readings.size }

fn Game.can_dig(self, spot: Spot) -> Bool {
  @nest is none and @slope.ground.terrain.is_diggable(spot)
}

// Returns what the beak felt, or none if it couldn't probe there.
pub fn Game.probe(edit self, spot: Spot, hour: Hour) -> Tenths? {
  claim (result is not none)
    == (old @readings_left() > 0 and old @nest is none and @slope.ground.terrain.is_diggable(spot))
  claim identical(self, Game { ..old self, readings: @readings })
  claim match result {
    some(felt) => @readings == old @readings + [Reading { spot, hour, felt }]
    none => @readings == old @readings
  }

  claim @readings_left() == old @readings_left() - (if result is none { 0 } else { 1 })

  if @readings_left() == 0 or not @can_dig(spot) { return none }
  felt = @slope.ground.temperature(spot, hour * 60)
  @readings.push(Reading { spot, hour, felt })
  felt
}

// A player who reasons from one reading is never contradicted by another.
pub proof fn readings_agree(game: Game) {
  claim every a in game.readings {
    every b in game.readings {
      if a.spot == b.spot and a.hour == b.hour { a.felt == b.felt }
    }
  }
}

pub type FlagMove = plant | lift | move

// There's one flag for each vent. Once they're all planted, marking a new place moves the nearest.
pub fn Game.flag_move(self, along: Along) -> FlagMove {
  if @flags.has(along) { return :lift }
  if @flags.size < @slope.ground.vents.size { :plant } else { :move }
}

pub fn Game.toggle_flag(edit self, along: Along) {
  claim identical(self, Game { ..old self, flags: @flags })
  claim if @nest is not none { @flags == old @flags }

  if @nest is not none { return }
  match @flag_move(along) {
    :plant => @flags.push(along)
    :lift => @flags.retain(flag => flag != along)
    :move => {
      nearest = @flags.min_by(flag => (flag - along).abs()) else return
      @flags = @flags.map(flag => if flag == nearest { along } else { flag })
    }
  }
}

// Returns false if there's a nest already, or the spot can't be dug.
pub fn Game.bury(edit self, spot: Spot) -> Bool {
  claim result == (old @nest is none and @slope.ground.terrain.is_diggable(spot))
  claim identical(self, Game { ..old self, nest: if result { spot } else { old @nest } })

  if not @can_dig(spot) { return false }
  @nest = spot
  true
}
