// Which slope the page is on, and its game. The slope is in the page's address, so it can be
// shared, and Back returns to the one before.
import browser
import router
import widgets/toasts
import ./island { Address }
import ./journal { Move }
import ./levels { Level }
import ./refusal
import ./saving

live saved = saving.open(on.recovery: return_to_the_last_move())

live linked = Address.parse(router.query("slope") else "")

// This is where the page opens if its address names no slope.
var fallback = @saved.journal.value.latest() else fresh_address(:bank)

// It's true once the player has followed a link or chosen a slope.
var has_chosen = @linked is not none

pub live address = @linked else @fallback
live slope = island.slope_at(@address)

// The game is read from the journal, so reloading or opening a second tab gives no readings back.
pub live game = @saved.journal.value.resume(@address, @slope)
pub live feathers = Level.all.map(level => @saved.journal.value.feathers(level))
pub live record = @saved.journal.value.best_clutch

task name_the_slope {
  run while @linked is none

  if router.query("slope") is not none {
    refusal.show("That link names no slope, so here's another.")
  }

  router.replace("?slope={@fallback.code()}")
}

// After a crash, the fallback was picked before the real journal had come back.
fn return_to_the_last_move() {
  if @has_chosen { return }
  latest = @saved.journal.value.latest() else return
  if latest != @address { router.replace("?slope={latest.code()}") }
}

pub fn make(move: Move) -> Bool { @saved.play(@address, @slope, move) }

fn fresh_address(level: Level) -> Address {
  loop {
    fresh = Address { level, seed: Random.below(island.seeds) }
    if not @saved.journal.value.has_visited(fresh) { return fresh }
  }
}

fn go_to(destination: Address) {
  @has_chosen = true
  if destination != @address { router.push("?slope={destination.code()}") }
}

pub fn go_to_level(level: Level) {
  if level == @address.level { return go_to(@address) }
  go_to(@saved.journal.value.unfinished(level) else fresh_address(level))
}

pub fn go_to_new_slope() { go_to(fresh_address(@address.level)) }

pub action copy_link() {
  skip if running

  if await Clipboard.write(window.location.href) {
    toasts.show("Link copied. A friend who opens it gets this same slope.", kind: :success)
  } else {
    refusal.show("This browser wouldn't copy it. The link is in the address bar.")
  }
}
