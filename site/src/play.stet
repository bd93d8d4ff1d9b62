// The game in progress, and all that the player can do to it.
import widgets/dialog
import ./game { Game }
import ./island { Address }
import ./lapse
import ./notebook { Notebook }
import ./score
import ./units { Hour, Spot }
import ./words

pub var address = Address { level: :bank, seed: 1 }
pub var game = Game(island.slope_at(@address), @address.level.readings)
pub var hour: Hour = 9

// This may be in the rock, so that an aim that passes over thin ash comes back to its depth.
var wanted = Spot { along: 200, depth: 30 }

// How many seconds of the time-lapse have played.
var watched = 0.0

pub live terrain = @game.slope.ground.terrain
pub live aim = @terrain.nearest_diggable(@wanted.along, @wanted.depth)
pub live notes = Notebook.of(@game)
pub live outcome = score.outcome(@game)
pub live can_probe = @game.nest is none and @game.readings_left() > 0
pub live time_lapse = @outcome.map(outcome => lapse.at(outcome, @watched))
live lapse_length = @outcome.map(lapse.length) else 0.0
pub live is_incubating = @watched < @lapse_length

// The time-lapse runs for whole days, so it ends at the hour that was chosen.
pub live minute = units.minute_of(F64(@hour) + (@time_lapse?.hours else 0.0))

task incubate {
  run while @is_incubating

  var last_frame = await Window.next_frame()
  loop {
    now = await Window.next_frame()
    @watched += min(now - last_frame, 250.0) / 1000.0
    last_frame = now
  }
}

pub fn skip_lapse() { @watched = @lapse_length }

pub fn replay_lapse() {
  @watched = 0.0
  @wanted = @game.nest else @wanted
}

pub fn choose_hour(chosen: Int) { @hour = chosen.floor_mod(24) }

pub fn aim_at(spot: Spot) { @wanted = spot }

pub fn aim_along(along: Int) { @wanted.along = @terrain.nearest_diggable(along, 0).along }

pub fn aim_down(depth: Int) { @wanted = @terrain.nearest_diggable(@aim.along, depth) }

// A repeat is allowed, but it's usually a double click, and it would waste a reading.
pub action probe() {
  skip if running

  if not @can_probe { return }
  (spot, chosen_hour) = (@aim, @hour)
  if @game.readings.any(reading => reading.spot == spot and reading.hour == chosen_hour) {
    is_meant = await dialog.confirm(
      "Take the same reading again?",
      detail: "The same spot at the same hour always feels the same, and it still costs a reading.",
      accept: "Probe again",
      is_destructive: true,
    )
    if not is_meant { return }
  }

  _ = @game.probe(spot, chosen_hour)
}

pub fn toggle_flag() { @game.toggle_flag(@aim.along) }

// There's no digging it up again, so this asks first.
pub action bury() {
  skip if running

  if @game.nest is not none { return }
  spot = @aim
  is_meant = await dialog.confirm(
    "Bury the egg {words.place(spot)}?",
    detail: words.before_burying(@game, spot),
    accept: "Bury it",
  )
  if not is_meant or not @game.bury(spot) { return }
  replay_lapse()
  if prefers_stillness() { skip_lapse() }
}

pub fn prefers_stillness() -> Bool { Window.matches_media("(prefers-reduced-motion: reduce)") }
