// Which slope the page is on, when a player comes back to it.
import test_tabs { wait }
import ./player { open_after_crash, open_slope, probe }

with test_tabs

test "after a crash, the bare address opens the slope of the last move, and a link its own" {
  tab = open_slope("3-5")
  probe(tab, 200, 20, 5)
  open_after_crash(tab, "/", () => wait(1s))
  expect tab.address() == "/?slope=3-5" and tab.is_visible("10 readings left")
  open_after_crash(tab, "/?slope=1-1", () => wait(1s))
  expect tab.address() == "/?slope=1-1"
}
