// What's kept between visits: the moves made on recent slopes, and the best score on each level.
//
// Temperatures aren't saved. A game is rebuilt by making its moves again, so whatever has been done
// to the saved text, the game that comes out of it keeps the rules.
import json { Json }
import ./game { Game }
import ./hatching { Slope }
import ./island { Address }
import ./levels { Level }
import ./score
import ./units { Along, Hour, Spot }

const most_visits = 100

data Probe { spot: Spot, hour: Hour }
data Visit { address: Address, probes: List<Probe>, flags: List<Along>, nest: Spot? }

// The newest visit is last, and `best` is keyed by a level's name.
pub type Journal { visits: List<Visit> = [], best: Map<Text, Int> = Map() }
pub Journal is Json

pub fn Journal.new() -> Journal { Journal {} }

pub type Move = probe(Spot, Hour) | flag(Along) | bury(Spot)

// Returns false if the game refuses the move.
pub fn Journal.play(edit self, address: Address, slope: Slope, move: Move) -> Bool {
  var game = @resume(address, slope)
  match move {
    :probe(spot, hour) => if game.probe(spot, hour) is none { return false }
    :flag(along) => if not game.toggle_flag(along) { return false }
    :bury(spot) => if not game.bury(spot) { return false }
  }

  @record(address, game)
  true
}

fn Journal.record(edit self, address: Address, game: Game) {
  @visits.retain(visit => visit.address != address)
  if @visits.size >= most_visits { _ = @visits.remove(0) }
  probes = game.readings.map(reading => Probe { spot: reading.spot, hour: reading.hour })
  @visits.push(Visit { address, probes, flags: game.flags, nest: game.nest })
  if score.outcome(game) is some(outcome) {
    @best[address.level.name] = max(outcome.feathers(), @feathers(address.level))
  }
}

pub fn Journal.resume(self, address: Address, slope: Slope) -> Game {
  var game = Game(slope, address.level.readings)
  visit = @visits.first_where(visit => visit.address == address) else return game
  for probe in visit.probes { _ = game.probe(probe.spot, probe.hour) }
  for flag in visit.flags { _ = game.toggle_flag(flag) }
  if visit.nest is some(nest) { _ = game.bury(nest) }
  game
}

pub fn Journal.feathers(self, level: Level) -> Int { @best.get(level.name) else 0 }

pub fn Journal.latest(self) -> Address? { @visits.last()?.address }

pub fn Journal.has_visited(self, address: Address) -> Bool {
  @visits.any(visit => visit.address == address)
}

// The slope that was last played on this level, unless its egg has been buried.
pub fn Journal.unfinished(self, level: Level) -> Address? {
  visit = try @visits.last_where(visit => visit.address.level == level)
  if visit.nest is none { visit.address } else { none }
}
