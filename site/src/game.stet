// One try at one slope: the readings that were taken, the vents that were flagged, and the nests.
import ./ground { Ground, Terrain }
import ./hatching { Slope }
import ./rules { Obstacle, Rules, are_allowed }
import ./units { Along, Hour, Spot, Tenths }

pub data Reading { spot: Spot, hour: Hour, felt: Tenths }

pub type Game {
  // This is private, so that no other file can see under the ash until `revealed` lets it.
  slope: Slope,
  pub readonly allowance: Size,
  pub readonly readings: List<Reading> = [],
  pub readonly flags: List<Along> = [],
  pub readonly nests: List<Spot> = [],
}
  claim @readings.size <= @allowance
  claim every reading in @readings {
    @slope.ground.terrain.is_diggable(reading.spot)
      and reading.felt == @slope.ground.temperature(reading.spot, reading.hour * 60)
  }
  // Against the clock, no hour is used twice, and none comes back.
  claim if @slope.rules == :laying_day {
    every later in 0..@readings.size {
      every earlier in 0..later { comes_before(@readings[earlier].hour, @readings[later].hour) }
    }
  }
  // Nobody can find the vents by flagging the whole slope.
  claim @flags.size <= @slope.ground.vents.size
  claim every later in 0..@flags.size {
    every earlier in 0..later { @flags[earlier] != @flags[later] }
  }
  claim every nest in @nests { @slope.ground.terrain.is_diggable(nest) }
  claim are_allowed(@slope.rules, @nests)

// Laying Day runs from 06:00 through 05:00 next morning.
pub spec fn comes_before(a: Hour, b: Hour) -> Bool {
  (if a < 6 { a + 24 } else { a }) < (if b < 6 { b + 24 } else { b })
}

pub fn Game.new(take slope: Slope, allowance: Size) -> Game {
  claim result.ground() == slope.ground and result.rules() == slope.rules
  claim result.allowance == allowance
  claim result.readings_left() == allowance
  claim result.readings.is_empty() and result.flags.is_empty() and result.nests.is_empty()

  Game { slope, allowance }
}

// The real ground, for claims to speak of. No code can call this.
pub spec fn Game.ground(self) -> Ground { @slope.ground }

pub fn Game.terrain(self) -> read Terrain { @slope.ground.terrain }

pub fn Game.vent_count(self) -> Size { @slope.ground.vents.size }

pub fn Game.rules(self) -> Rules { @slope.rules }

pub fn Game.eggs_left(self) -> Int { @rules().eggs - @nests.size }

pub fn Game.is_over(self) -> Bool {
  claim result == (@nests.size == if @rules() == :laying_day { 3 } else { 1 })

  @eggs_left() == 0
}

// The vents, the sun and the safe spots are given out only here.
pub fn Game.revealed(self) -> read Slope? {
  claim (result is not none) == @is_over()
  claim if result is some(slope) { slope.ground == @ground() and slope.rules == @rules() }

  if not @is_over() { return none }
  @slope
}

pub fn Game.readings_left(self) -> Int { @allowance - @readings.size }

// It stays at 0 where there's no clock.
pub fn Game.hours_gone(self) -> Int {
  claim 0 <= result <= 24

  if not @rules().has_clock { return 0 }
  newest = @readings.last() else return 0
  @rules().hours_before(newest.hour) + 1
}

// The first hour that hasn't passed. It's none once the day is over.
pub fn Game.time(self) -> Hour? {
  claim match result {
    some(now) => every hour: Hour {
      @has_passed(hour) == (@rules().hours_before(hour) < @rules().hours_before(now))
    }
    none => every hour: Hour { @has_passed(hour) }
  }

  if @hours_gone() == 24 { return none }
  @rules().hour_at(@hours_gone())
}

// A probe uses up its hour and every earlier one.
pub fn Game.has_passed(self, hour: Hour) -> Bool {
  claim result
    == (@rules() == :laying_day
      and any reading in @readings { not comes_before(reading.hour, hour) })

  @rules().hours_before(hour) < @hours_gone()
}

// There's still a reading to spend, and an hour to spend it in.
pub fn Game.can_probe(self) -> Bool {
  not @is_over() and @readings_left() > 0 and @time() is not none
}

// A probe at this hour would skip some, and leave fewer hours than readings.
pub fn Game.is_costly_wait(self, hour: Hour) -> Bool {
  claim result
    == (@rules() == :laying_day
      and (any skipped: Hour { comes_before(skipped, hour) and not @has_passed(skipped) })
      and (if hour < 6 { 5 - hour } else { 29 - hour }) < @readings_left() - 1)

  is_a_wait = @rules().has_clock and @rules().hours_before(hour) > @hours_gone()
  is_a_wait and @rules().hours_after(hour) < @readings_left() - 1
}

fn Game.can_dig(self, spot: Spot) -> Bool {
  not @is_over() and @slope.ground.terrain.is_diggable(spot)
}

// Returns what the beak felt, or none if it couldn't probe there.
pub fn Game.probe(edit self, spot: Spot, hour: Hour) -> Tenths? {
  claim (result is not none)
    == (old @readings_left() > 0
      and not old @has_passed(hour)
      and not @is_over()
      and @slope.ground.terrain.is_diggable(spot))
  claim identical(self, Game { ..old self, readings: @readings })
  claim match result {
    some(felt) => @readings == old @readings + [Reading { spot, hour, felt }]
    none => @readings == old @readings
  }

  claim @readings_left() == old @readings_left() - (if result is none { 0 } else { 1 })

  if @readings_left() == 0 or @has_passed(hour) or not @can_dig(spot) { return none }
  felt = @slope.ground.temperature(spot, hour * 60)
  @readings.push(Reading { spot, hour, felt })
  felt
}

// A player who reasons from one reading is never contradicted by another.
pub proof fn readings_agree(game: Game) {
  claim every a in game.readings {
    every b in game.readings {
      if a.spot == b.spot and a.hour == b.hour { a.felt == b.felt }
    }
  }
}

pub type FlagMove = plant | lift | move

// There's one flag for each vent. Once they're all planted, flagging a new place moves the nearest.
pub fn Game.flag_move(self, along: Along) -> FlagMove {
  if @flags.has(along) { return :lift }
  if @flags.size < @slope.ground.vents.size { :plant } else { :move }
}

// Flagging a place lifts its flag, or else plants a spare one there, or else moves the nearest.
pub spec fn is_toggled(before: [Along], after: [Along], along: Along, vents: Int) -> Bool {
  if before.has(along) { return after == before.filter(flag => flag != along) }
  if before.size < vents { return after == before + [along] }
  if before.is_empty() { return after.is_empty() }
  any moved in before {
    after == before.map(flag => if flag == moved { along } else { flag })
      and every flag in before { (moved - along).abs() <= (flag - along).abs() }
  }
}

// Returns false if the game is over.
pub fn Game.toggle_flag(edit self, along: Along) -> Bool {
  claim result == not @is_over()
  claim identical(self, Game { ..old self, flags: @flags })
  claim if result {
    is_toggled(old @flags, @flags, along, @vent_count())
  } else {
    @flags == old @flags
  }

  if @is_over() { return false }
  match @flag_move(along) {
    :plant => @flags.push(along)
    :lift => @flags.retain(flag => flag != along)
    :move => {
      nearest = @flags.min_by(flag => (flag - along).abs()) else return true
      @flags = @flags.map(flag => if flag == nearest { along } else { flag })
    }
  }

  true
}

// During the search, a game tells only of its terrain, its number of vents and the moves so far.
// Two that agree on those give the same answers, wherever their vents are and whatever their sun.
pub proof fn hides_the_ground(a: Game, b: Game, along: Along, spot: Spot, hour: Hour) {
  require not a.is_over() and a.rules() == b.rules() and a.nests == b.nests
  require a.slope.ground.terrain == b.slope.ground.terrain
  require a.slope.ground.vents.size == b.slope.ground.vents.size
  require a.allowance == b.allowance and a.readings == b.readings and a.flags == b.flags
  claim a.revealed() is none
  claim a.terrain() == b.terrain() and a.vent_count() == b.vent_count()
  claim a.readings_left() == b.readings_left() and a.flag_move(along) == b.flag_move(along)
  claim not b.is_over() and a.eggs_left() == b.eggs_left() and a.obstacle(spot) == b.obstacle(spot)
  claim a.hours_gone() == b.hours_gone() and a.has_passed(hour) == b.has_passed(hour)
  claim a.time() == b.time() and a.is_costly_wait(hour) == b.is_costly_wait(hour)
  claim a.can_probe() == b.can_probe()
}

pub fn Game.obstacle(self, spot: Spot) -> Obstacle? { @rules().obstacle(@nests, spot) }

// The rules leave an egg for this spot, and let it lie there.
pub spec fn Game.has_room_at(self, spot: Spot) -> Bool {
  @slope.ground.terrain.is_diggable(spot) and match @rules() {
    :one_egg => @nests.is_empty()
    :laying_day => @nests.size < 3
      and spot.depth <= 40
      and every nest in @nests { (nest.along - spot.along).abs() >= 50 }
  }
}

// No two eggs can leave the third with nowhere to go.
pub proof fn never_gets_stuck(game: Game) {
  require not game.is_over()
  require every depth in game.ground().terrain.ash_depths { depth >= 5 }
  claim any spot: Spot { game.has_room_at(spot) }

  // There are at most two eggs so far, and each is near at most one of these three places.
  if game.nests.all(nest => nest.along >= 50) {
    prove game.has_room_at(Spot { along: 0, depth: 5 })
  } else if game.nests.all(nest => nest.along <= 350) {
    prove game.has_room_at(Spot { along: 400, depth: 5 })
  } else {
    prove game.nests.size == 2
    prove (game.nests[0].along - 200).abs() > 150 and (game.nests[1].along - 200).abs() > 150
    prove game.has_room_at(Spot { along: 200, depth: 5 })
  }
}

// Returns false if no egg is left, or the next can't go there.
pub fn Game.bury(edit self, spot: Spot) -> Bool {
  claim result == (old self).has_room_at(spot)
  claim identical(self, Game { ..old self, nests: @nests })
  claim if result { @nests == old @nests + [spot] } else { @nests == old @nests }

  if not @can_dig(spot) or @obstacle(spot) is not none { return false }
  @nests.push(spot)
  true
}
