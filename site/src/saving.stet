// Keeps the journal in the browser, and notices when it comes back after a crash.
//
// A crash can leave the page to open with an old journal, or none. The browser puts the real one
// back a moment later, which is heard as a change from outside, just as another tab's move is. To
// tell those apart, each move leaves a new stamp. So a change that comes when no tab has moved is
// the journal coming back, and `on.recovery` is called.
import page
import storage
import widgets/toasts
import ./hatching { Slope }
import ./island { Address }
import ./journal { Journal, Move }

const stamp_key = "stamp"

pub helper open(on.recovery) {
  // Only :unsent outlasts a crash. The first version of the page saved in :local, so a journal
  // that's there stands in until a move carries it over.
  live first_version = storage.slot("journal", Journal(), area: :local)

  pub live journal = storage.slot(
    "journal",
    @first_version.value,
    area: :unsent,
    on.outside_change: if not has_any_tab_moved() { on.recovery() },
  )

  var stamp_at_opening = Storage.get(:local, stamp_key)

  // A move counts even if there's no room to save its stamp.
  var has_this_tab_moved = false

  fn has_any_tab_moved() -> Bool {
    @has_this_tab_moved or Storage.get(:local, stamp_key) != @stamp_at_opening
  }

  // The move is made on the newest journal, which another tab may have added to.
  pub fn play(address: Address, slope: Slope, move: Move) -> Bool {
    @has_this_tab_moved = true
    _ = Storage.set(:local, stamp_key, page.uuid())
    @journal.change(newest => newest.play(address, slope, move))
  }

  live is_unreadable =
    @journal.is_unreadable or (@journal.found is none and @first_version.is_unreadable)

  // A move saves a new journal or else fails to. Either stops this, and the toast goes with it.
  task tell_of_an_unreadable_journal {
    run while @is_unreadable and not @journal.has_failed

    from = if @first_version.found is none { "" } else { " from an older copy" }
    _ = await toasts.show_with_button(
      "Your saved games couldn't be read, so the page has started afresh{from}.",
      "OK",
      kind: :warning,
      duration: 0s,
    )
  }
}
