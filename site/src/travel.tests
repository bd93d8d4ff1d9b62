import test_tabs { open_tab }
import ./player { bury_and_skip, bury_and_watch, open_slope, probe, probe_button, text_of }

with test_tabs

test "a first visit opens the first level, and a later one picks up where it left off" {
  tab = open_tab("/")
  link = tab.address()
  expect link.starts_with("/?slope=1-")
  tab.click(probe_button)
  tab.visit("/")
  expect tab.address() == link and tab.is_visible("9 readings left")
}

test "going back to another slope calls off a repeated probe" {
  tab = open_slope()
  tab.click("New slope")
  tab.click(probe_button)
  tab.click(probe_button)
  expect tab.is_visible("Probe again")
  tab.back()
  expect not tab.is_visible("Probe again") and tab.is_visible("10 readings left")
  tab.forward()
  expect tab.is_visible("9 readings left")
}

test "leaving a search for another level or slope loses nothing" {
  tab = open_slope()
  probe(tab, 100, 50, 5)
  tab.click("Thin Ash, 0 of 3 feathers")
  expect tab.is_visible("7 readings left")
  tab.click("Warm Bank, 0 of 3 feathers")
  expect tab.is_visible("9 readings left")
  tab.click("New slope")
  expect tab.is_visible("10 readings left")
  tab.back()
  expect tab.address() == "/?slope=1-1" and tab.is_visible("9 readings left")
}

test "a new slope is never one that's in the journal" {
  // With all but ten of the level's slopes saved, chance alone would hardly find one of those.
  visits = List.filled_by(
    9990,
    seed => `{"address":{"level":"bank","seed":` + "{seed}" + `},"probes":[],"flags":[]}`,
  )
  tab = open_slope()
  tab.store(:local, "journal", `{"visits":[` + visits.join(",") + "]}")
  tab.reload()
  tab.click("New slope")
  expect tab.address().starts_with("/?slope=1-999") and tab.address().size == 14
}

test "leaving in the middle of the time-lapse stops it, and keeps the result" {
  tab = open_slope()
  bury_and_watch(tab, 100, 50)
  tab.click("New slope")
  expect tab.is_enabled("Hour") and tab.is_enabled(probe_button)
  tab.back()
  expect text_of(tab, ".ending h2") == "The egg went cold"
  tab.click("Try another slope")
  expect tab.address().starts_with("/?slope=1-") and tab.is_visible("10 readings left")
}

test "going back to another slope calls off a burial" {
  tab = open_slope()
  tab.click("New slope")
  tab.click("Bury the egg")
  expect tab.is_visible("Bury it")
  tab.back()
  expect not tab.is_visible("Bury it")
  expect tab.address() == "/?slope=1-1" and tab.is_enabled(probe_button)
}

test "a link can be copied, and a broken one says so" {
  tab = open_slope("9-banana")
  expect tab.is_visible("That link names no slope, so here's another.")
  tab.click("Copy a link to this slope")
  expect (tab.copied() else "").ends_with(tab.address()) and tab.address().starts_with("/?slope=1-")
}

test "going on to the next level returns to its unfinished slope, whose link can be copied" {
  tab = open_slope("2-4821")
  tab.click(probe_button)
  tab.visit("/?slope=1-4821")
  bury_and_skip(tab, 100, 50)
  tab.click("On to Twin Vents")
  expect tab.address() == "/?slope=2-4821" and tab.is_visible("12 readings left")
  tab.click("Copy a link to this slope")
  expect tab.is_visible("Link copied. A friend who opens it gets this same slope.")
  expect (tab.copied() else "").ends_with("/?slope=2-4821")
}
