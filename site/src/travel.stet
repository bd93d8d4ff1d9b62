// Which slope the page is on, and the journal that's kept in the browser. The slope is in the
// page's address, so it can be shared, and Back returns to the one before.
import browser
import page
import router
import storage
import widgets/toasts
import ./island { Address }
import ./journal { Journal, Move }
import ./levels { Level }
import ./refusal

// Only :unsent outlasts a crash of the browser. Earlier pages saved in :local, so a journal that's
// there stands in until the first move carries it over.
live earlier = storage.slot("journal", Journal(), area: :local)

live saved = storage.slot(
  "journal",
  @earlier.value,
  area: :unsent,
  on.outside_change: return_to_the_last_move(),
)

// This is where the page opens if its address names no slope.
var home = @saved.value.latest() else fresh_address(:bank)

live linked = Address.parse(router.query("slope") else "")

// It's true once the player has followed a link, chosen a slope or made a move.
var has_chosen = @linked is not none

// Each move leaves a new stamp, which tells another tab's move from a journal that has come back.
var stamp_at_opening = Storage.get(:local, "stamp")

pub live address = @linked else @home
live slope = island.slope_at(@address)

// The game is read from the journal, so reloading or opening a second tab gives no readings back.
pub live game = @saved.value.resume(@address, @slope)
pub live feathers = Level.all.map(level => @saved.value.feathers(level))
pub live record = @saved.value.best_clutch

task name_the_slope {
  run while @linked is none

  if router.query("slope") is not none {
    refusal.show("That link names no slope, so here's another.")
  }

  router.replace("?slope={@home.code()}")
}

live is_unreadable = @saved.is_unreadable or (@saved.found is none and @earlier.is_unreadable)

// A move saves a new journal or else fails to. Either stops this, and the toast goes with it.
task tell_of_an_unreadable_journal {
  run while @is_unreadable and not @saved.has_failed

  from = if @earlier.found is none { "" } else { " from an older copy" }
  _ = await toasts.show_with_button(
    "Your saved games couldn't be read, so the page has started afresh{from}.",
    "OK",
    kind: :warning,
    duration: 0s,
  )
}

// After a crash, the journal comes back a moment after the page has opened.
fn return_to_the_last_move() {
  if @has_chosen or Storage.get(:local, "stamp") != @stamp_at_opening { return }
  latest = @saved.value.latest() else return
  if latest != @address { router.replace("?slope={latest.code()}") }
}

// The move is made on the newest journal, which another tab may have added to.
pub fn make(move: Move) -> Bool {
  @has_chosen = true
  _ = Storage.set(:local, "stamp", page.uuid())
  (here, ground) = (@address, @slope)
  @saved.change(journal => journal.play(here, ground, move))
}

fn fresh_address(level: Level) -> Address {
  loop {
    fresh = Address { level, seed: Random.below(island.seeds) }
    if not @saved.value.has_visited(fresh) { return fresh }
  }
}

fn go_to(destination: Address) {
  @has_chosen = true
  if destination != @address { router.push("?slope={destination.code()}") }
}

pub fn go_to_level(level: Level) {
  if level == @address.level { return go_to(@address) }
  go_to(@saved.value.unfinished(level) else fresh_address(level))
}

pub fn go_to_new_slope() { go_to(fresh_address(@address.level)) }

pub action copy_link() {
  skip if running

  if await Clipboard.write(window.location.href) {
    toasts.show("Link copied. A friend who opens it gets this same slope.", kind: :success)
  } else {
    refusal.show("This browser wouldn't copy it. The link is in the address bar.")
  }
}
