// What's kept between visits: the moves made on recent slopes, the best score on each level, and
// Laying Day's record.
//
// Temperatures aren't saved. A game is rebuilt by making its moves again, so whatever has been done
// to the saved text, the game that comes out of it keeps the rules.
import json { Json }
import ./game { Game, Reading, comes_before, is_toggled }
import ./hatching { Slope }
import ./island { Address }
import ./levels { Level }
import ./rules { are_allowed }
import ./score
import ./units { Along, Hour, Spot }

const most_visits = 100

data Probe { spot: Spot, hour: Hour }

// `nest` is the egg that ended the game, and any others are in `earlier_nests`. One list would be
// simpler, but journals from before Laying Day have only `nest`, and they still have to open.
data Visit {
  address: Address,
  probes: List<Probe>,
  flags: List<Along>,
  earlier_nests: List<Spot> = [],
  nest: Spot?,
}

fn Visit.of(address: Address, game: Game) -> Visit {
  claim result.address == address and result.tells(game)

  probes = game.readings.map(reading => Probe { spot: reading.spot, hour: reading.hour })
  var earlier_nests = copy game.nests
  nest = if game.is_over() { earlier_nests.pop() } else { none }
  Visit { address, probes, flags: game.flags, earlier_nests, nest }
}

spec fn Visit.nests(self) -> [Spot] {
  if @nest is some(last) { @earlier_nests + [last] } else { @earlier_nests }
}

// The most readings left with all three eggs hatched, where that was, and the record that it beat.
pub data Record { readings_left: Int, address: Address, beaten: Int? }

// The newest visit is last, and `best` is keyed by a level's name.
pub type Journal {
  visits: List<Visit> = [],
  best: Map<Text, Int> = Map(),
  pub readonly best_clutch: Record? = none,
}

pub Journal is Json

pub fn Journal.new() -> Journal { Journal {} }

pub type Move = probe(Spot, Hour) | flag(Along) | bury(Spot)

spec fn is_allowed(game: Game, move: Move) -> Bool {
  not game.is_over() and match move {
    :probe(spot, hour) => game.readings_left() > 0
      and not game.has_passed(hour)
      and game.ground().terrain.is_diggable(spot)
    :flag(_) => true
    :bury(spot) => game.has_room_at(spot)
  }
}

// The move has had its own effect, and no other.
spec fn follows(before: Game, move: Move, after: Game) -> Bool {
  match move {
    :probe(spot, hour) => after.flags == before.flags
      and after.nests == before.nests
      and after.readings
        == before.readings
          + [Reading { spot, hour, felt: before.ground().temperature(spot, hour * 60) }]
    :flag(along) => after.readings == before.readings
      and after.nests == before.nests
      and is_toggled(before.flags, after.flags, along, before.vent_count())
    :bury(spot) => after.readings == before.readings
      and after.flags == before.flags
      and after.nests == before.nests + [spot]
  }
}

// Returns false if the game refuses the move.
pub fn Journal.play(edit self, address: Address, slope: Slope, move: Move) -> Bool {
  // These are about the game that `resume` gives, which is the one that the page shows.
  spec before = (old self).resume(address, slope)
  claim result == is_allowed(before, move)
  claim if result {
    follows(before, move, @resume(address, slope))
  } else {
    identical(self, old self)
  }

  claim @resume(address, slope).readings_left()
    == before.readings_left() - (if result and move is :probe(_, _) { 1 } else { 0 })

  // No move gives back an hour or an egg.
  claim every hour: Hour {
    if before.has_passed(hour) { @resume(address, slope).has_passed(hour) }
  }

  claim @resume(address, slope).eggs_left()
    == before.eggs_left() - (if result and move is :bury(_) { 1 } else { 0 })

  // A move on one slope gives no readings back on another, unless it's the oldest of 100 others.
  claim every other: Address {
    if other != address and not (old self).would_forget(other, address) {
      @visit_to(other) == (old self).visit_to(other)
    }
  }

  claim if result { @latest() == address }

  // A level's best score rises to what a burial there has won, and nothing else changes it.
  claim every level: Level {
    @feathers(level)
      == if result and level == address.level {
        best_of((old self).feathers(level), @resume(address, slope))
      } else {
        (old self).feathers(level)
      }
  }

  claim if result {
    is_kept(old @best_clutch, address, @resume(address, slope), @best_clutch)
  }

  var game = @resume(address, slope)
  match move {
    :probe(spot, hour) => if game.probe(spot, hour) is none { return false }
    :flag(along) => if not game.toggle_flag(along) { return false }
    :bury(spot) => if not game.bury(spot) { return false }
  }

  @raise_best_score(address.level, game)
  @raise_record(address, game)
  @store_visit(address, game)
  proof replays(self, address, slope, game)
  true
}

// It takes the place of any earlier visit to that slope, and may push out the oldest.
fn Journal.store_visit(edit self, address: Address, game: Game) {
  claim identical(self, Journal { ..old self, visits: @visits })
  claim @visit_to(address) is some(visit) and visit.tells(game)
  claim every other: Address {
    if other != address and not (old self).would_forget(other, address) {
      @visit_to(other) == (old self).visit_to(other)
    }
  }

  claim @latest() == address

  @visits.retain(visit => visit.address != address)
  if @visits.size >= most_visits { _ = @visits.remove(0) }
  @visits.push(Visit.of(address, game))
}

fn Journal.raise_best_score(edit self, played: Level, game: Game) {
  claim identical(self, Journal { ..old self, best: @best })
  claim every level: Level {
    @feathers(level)
      == if level == played {
        best_of((old self).feathers(level), game)
      } else {
        (old self).feathers(level)
      }
  }

  outcome = score.outcome(game) else return
  @best[played.name] = max(outcome.feathers(), @feathers(played))
}

fn Journal.raise_record(edit self, address: Address, game: Game) {
  claim identical(self, Journal { ..old self, best_clutch: @best_clutch })
  claim is_kept(old @best_clutch, address, game, @best_clutch)

  readings_left = score.spared(game) else return
  beaten = @best_clutch?.readings_left
  if beaten is some(most) and readings_left <= most { return }
  @best_clutch = Record { readings_left, address, beaten }
}

// The record goes to a full clutch that has more readings left, and nothing else changes it.
spec fn is_kept(before: Record?, address: Address, game: Game, after: Record?) -> Bool {
  left = score.spared(game) else return after == before
  if before is some(record) and record.readings_left >= left { return after == before }
  after is some(new)
    and new.readings_left == left
    and new.address == address
    and new.beaten == before?.readings_left
}

pub fn Journal.resume(self, address: Address, slope: Slope) -> Game {
  claim result.ground() == slope.ground and result.rules() == slope.rules
  claim result.allowance == address.level.readings
  claim if not @has_visited(address) {
    result.readings.is_empty() and result.flags.is_empty() and result.nests.is_empty()
  }

  claim if @visit_to(address) is some(visit) and visit.is_fair(slope) { visit.tells(result) }

  var game = Game(slope, address.level.readings)
  visit = @visit_to(address) else return game
  for at, probe in visit.probes {
    invariant if visit.is_fair(slope) { are_read(visit.probes[..at], game.readings) }

    _ = game.probe(probe.spot, probe.hour)
  }

  for at, flag in visit.flags {
    invariant if visit.is_fair(slope) { game.flags == visit.flags[..at] }

    _ = game.toggle_flag(flag)
  }

  for at, nest in visit.earlier_nests {
    invariant if visit.is_fair(slope) { game.nests == visit.earlier_nests[..at] }

    _ = game.bury(nest)
  }

  if visit.nest is some(nest) { _ = game.bury(nest) }
  game
}

fn Journal.visit_to(self, address: Address) -> read Visit? {
  @visits.first_where(visit => visit.address == address)
}

spec fn Journal.would_forget(self, other: Address, played: Address) -> Bool {
  rest = @visits.filter(visit => visit.address != played)
  rest.size >= 100 and rest[0].address == other
}

spec fn best_of(feathers: Int, game: Game) -> Int {
  if score.outcome(game) is some(outcome) { max(feathers, outcome.feathers()) } else { feathers }
}

// The visit has just the moves that the game has.
spec fn Visit.tells(self, game: Game) -> Bool {
  are_read(@probes, game.readings) and @flags == game.flags and @nests() == game.nests
}

spec fn are_read(probes: [Probe], readings: [Reading]) -> Bool {
  probes.size == readings.size and every i in 0..probes.size {
    probes[i].spot == readings[i].spot and probes[i].hour == readings[i].hour
  }
}

// The rules allow all of its moves, as they do unless the saved text has been edited.
spec fn Visit.is_fair(self, slope: Slope) -> Bool {
  @probes.size <= @address.level.readings
    and (every probe in @probes { slope.ground.terrain.is_diggable(probe.spot) })
    and (if slope.rules == :laying_day {
      every later in 0..@probes.size {
        every earlier in 0..later { comes_before(@probes[earlier].hour, @probes[later].hour) }
      }
    })
    and @flags.size <= slope.ground.vents.size
    and (every later in 0..@flags.size {
      every earlier in 0..later { @flags[earlier] != @flags[later] }
    })
    and (every nest in @nests() { slope.ground.terrain.is_diggable(nest) })
    and are_allowed(slope.rules, @nests())
}

// A game whose visit has been stored comes back as it was.
proof fn replays(journal: Journal, address: Address, slope: Slope, game: Game) {
  require game.ground() == slope.ground and game.rules() == slope.rules
  require game.allowance == address.level.readings
  require journal.visit_to(address) is some(visit) and visit.tells(game)

  spec resumed = journal.resume(address, slope)
  claim resumed.readings == game.readings
    and resumed.flags == game.flags
    and resumed.nests == game.nests
}

pub fn Journal.feathers(self, level: Level) -> Int { @best.get(level.name) else 0 }

pub fn Journal.latest(self) -> Address? { @visits.last()?.address }

pub fn Journal.has_visited(self, address: Address) -> Bool {
  @visits.any(visit => visit.address == address)
}

// The slope that was last played on this level, unless its last egg has been buried.
pub fn Journal.unfinished(self, level: Level) -> Address? {
  visit = try @visits.last_where(visit => visit.address.level == level)
  if visit.nest is none { visit.address } else { none }
}
