// All that the player can do on a slope, and the time-lapse that follows.
import widgets/dialog
import ./lapse
import ./notebook { Notebook }
import ./refusal
import ./score
import ./travel
import ./units { Hour, Spot }
import ./words

const first_aim = Spot { along: 200, depth: 30 }

pub var hour: Hour = 9

// This may be in the rock, so that an aim that passes over thin ash comes back to its depth.
var wanted = first_aim

// How many seconds of the time-lapse have played, or none if it isn't playing.
var watched: F64? = none

pub data Scores { feathers: List<Int>, record: Int? }

// The scores from before the last egg was buried, which are shown until its fate has been told.
var earlier_scores: Scores? = none
live scores = Scores { feathers: travel.feathers, record: travel.record?.readings_left }

pub live game = travel.game
pub live rules = @game.rules()
pub live terrain = @game.terrain()
pub live aim = @terrain.nearest_diggable(@wanted.along, @wanted.depth)
pub live notes = Notebook.of(@game)
pub live outcome = score.outcome(@game)
pub live can_probe = @game.can_probe()
pub live scores_shown = @earlier_scores else @scores

// The clock moves the chosen hour past each reading, so the page tells of the spot's newest
// instead.
pub live hour_felt = if @rules.has_clock and @notes.felt(@aim, @hour) is none {
  @game.readings.last_where(reading => reading.spot == @aim)?.hour else @hour
} else {
  @hour
}

live lapse_length = @outcome.map(lapse.length) else 0.0
pub live time_lapse = @outcome.map(outcome => lapse.at(outcome, @watched else @lapse_length))
pub live is_incubating = @watched is not none

// The time-lapse runs for whole days, so it ends at the hour that was chosen.
pub live minute = units.minute_of(F64(@hour) + (@time_lapse?.hours else 0.0))

task arrive {
  restart on travel.address

  // A question that's still open was about the slope that has been left.
  probe.stop()
  bury.stop()
  end_lapse()
  @wanted = @game.nests.last() else first_aim
}

// The chosen hour follows the clock, whichever tab has moved it. It stops at the day's last.
task keep_time {
  run while @rules.has_clock
  restart on travel.address, @game.hours_gone()

  @hour = @game.time() else @rules.last_hour()
}

task incubate {
  run while @is_incubating

  var last_frame = await Window.next_frame()
  loop {
    now = await Window.next_frame()
    seconds = (@watched else return) + min(now - last_frame, 250.0) / 1000.0
    last_frame = now
    if seconds < @lapse_length { @watched = seconds } else { end_lapse() }
  }
}

pub fn start_lapse() {
  @wanted = @game.nests.last() else return
  @watched = 0.0
}

pub fn end_lapse() {
  @watched = none
  @earlier_scores = none
}

pub fn prefers_stillness() -> Bool { Window.matches_media("(prefers-reduced-motion: reduce)") }

pub fn choose_hour(chosen: Int) {
  if not @is_incubating { @hour = chosen.floor_mod(24) }
}

// Against the clock, a step back from the day's first hour doesn't land on its last.
pub fn step_hour(step: Int) {
  if not @rules.has_clock or -@rules.hours_before(@hour) <= step <= @rules.hours_after(@hour) {
    choose_hour(@hour + step)
  }
}

pub fn aim_at(spot: Spot) { @wanted = spot }

pub fn aim_along(along: Int) { @wanted.along = @terrain.nearest_diggable(along, 0).along }

pub fn aim_down(depth: Int) { @wanted = @terrain.nearest_diggable(@aim.along, depth) }

// A repeat is allowed, but it's usually a double click, and it would waste a reading.
pub action probe() {
  skip if running

  (spot, chosen_hour) = (@aim, @hour)
  if not @can_probe or @game.has_passed(chosen_hour) {
    return explain(words.too_late(@game, chosen_hour))
  }

  if @notes.felt(spot, chosen_hour) is not none {
    is_meant = await dialog.confirm(
      "Take the same reading again?",
      detail: "The same spot at the same hour always feels the same, and it still costs a reading.",
      accept: "Probe again",
      is_destructive: true,
    )
    if not is_meant { return }
  }

  if @game.is_costly_wait(chosen_hour) {
    is_meant = await dialog.confirm(
      "Wait until {words.clock(chosen_hour * 60)}?",
      detail: words.before_waiting(@game, chosen_hour),
      accept: "Wait and probe",
      is_destructive: true,
    )
    if not is_meant { return }
  }

  // Another tab may have used the hour while a question was open.
  if not travel.make(:probe(spot, chosen_hour)) { explain(words.too_late(@game, chosen_hour)) }
}

fn explain(reason: Text?) {
  if reason is some(text) and not @game.is_over() { refusal.show(text) }
}

pub fn toggle_flag() { _ = travel.make(:flag(@aim.along)) }

// There's no digging it up again, so this asks first.
pub action bury() {
  skip if running

  if @game.is_over() { return }
  (spot, eggs_left) = (@aim, @game.eggs_left())
  if words.no_room(@game, spot) is some(reason) { return explain(reason) }
  is_meant = await dialog.confirm(
    "Bury the egg {words.place(spot)}?",
    detail: words.before_burying(@game, spot),
    accept: "Bury it",
  )
  if not is_meant { return }

  // The yes was for one egg, and the next might end the game.
  if @game.eggs_left() != eggs_left {
    return explain("Another tab has just buried an egg, so this one wasn't buried.")
  }

  before = @scores
  if not travel.make(:bury(spot)) or not @game.is_over() { return }
  @earlier_scores = before
  start_lapse()
  if prefers_stillness() { end_lapse() }
}
