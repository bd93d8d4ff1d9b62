import test_tabs { BrowserTab, TabStorageArea, css, open_tab }
import ./player {
  aim, bury_and_skip, bury_and_watch, crash, open_slope, probe, probe_button, text_of,
}

with test_tabs

test "a first visit opens the first level, and a later one picks up where it left off" {
  tab = open_tab("/")
  link = tab.address()
  expect link.starts_with("/?slope=1-")
  tab.click(probe_button)
  tab.visit("/")
  expect tab.address() == link and tab.is_visible("9 readings left")
}

test "two tabs on one slope spend the same readings" {
  (tab, other) = (open_slope(), open_slope())
  probe(tab, 100, 50, 5)
  probe(other, 200, 35, 14)
  probe(tab, 220, 60, 7)
  tab.reload()
  for each in [tab, other] {
    expect each.is_visible("7 readings left")
    expect text_of(each, "tbody b") == "45.4° | 33.5° | 28.9°"
  }
}

test "two tabs that both reach for the last reading get only one" {
  set_time_limit(120s)
  (tab, other) = (open_slope("4-0"), open_slope("4-0"))
  for hour in 0..6 { probe(tab, 100, 50, hour) }
  tab.click(probe_button)
  probe(other, 140, 35, 14)
  tab.click("Probe again")
  for each in [tab, other] {
    expect each.is_visible("0 readings left") and each.count(css("tbody tr")) == 7
    expect text_of(each, "tbody tr").starts_with("7 1.4 m 35 cm 14:00")
  }
}

test "going back to another slope calls off a repeated probe" {
  tab = open_slope()
  tab.click("New slope")
  tab.click(probe_button)
  tab.click(probe_button)
  expect tab.is_visible("Probe again")
  tab.back()
  expect not tab.is_visible("Probe again") and tab.is_visible("10 readings left")
  tab.forward()
  expect tab.is_visible("9 readings left")
}

test "an egg that's buried in another tab can't be buried again" {
  (tab, other) = (open_slope(), open_slope())
  aim(tab, 100, 50)
  tab.click("Bury the egg")
  bury_and_skip(other, 200, 35)
  tab.click("Bury it")
  expect text_of(tab, ".ending h2") == "It hatched!"
}

test "feathers are shown once they're told, and are kept" {
  tab = open_slope()
  bury_and_watch(tab, 200, 35)
  expect tab.is_visible("Warm Bank, 0 of 3 feathers")
  tab.click("Skip to the end")
  expect tab.count(css("nav .won")) == 2
  tab.click("On to Twin Vents")
  expect tab.address().starts_with("/?slope=2-") and tab.is_visible("13 readings left")
  tab.reload()
  expect tab.is_visible("Warm Bank, 2 of 3 feathers")
}

test "leaving a search for another level or slope loses nothing" {
  tab = open_slope()
  probe(tab, 100, 50, 5)
  tab.click("Thin Ash, 0 of 3 feathers")
  expect tab.is_visible("7 readings left")
  tab.click("Warm Bank, 0 of 3 feathers")
  expect tab.is_visible("9 readings left")
  tab.click("New slope")
  expect tab.is_visible("10 readings left")
  tab.back()
  expect tab.address() == "/?slope=1-1" and tab.is_visible("9 readings left")
}

test "a new slope is never one that's in the journal" {
  // With all but ten of the level's slopes saved, chance alone would hardly find one of those.
  visits = List.filled_by(
    9990,
    seed => `{"address":{"level":"bank","seed":` + "{seed}" + `},"probes":[],"flags":[]}`,
  )
  tab = open_slope()
  tab.store(:local, "journal", `{"visits":[` + visits.join(",") + "]}")
  tab.reload()
  tab.click("New slope")
  expect tab.address().starts_with("/?slope=1-999") and tab.address().size == 14
}

test "leaving in the middle of the time-lapse stops it, and keeps the result" {
  tab = open_slope()
  bury_and_watch(tab, 100, 50)
  tab.click("New slope")
  expect tab.is_enabled("Hour") and tab.is_enabled(probe_button)
  tab.back()
  expect text_of(tab, ".ending h2") == "The egg went cold"
  tab.click("Try another slope")
  expect tab.address().starts_with("/?slope=1-") and tab.is_visible("10 readings left")
}

test "going back to another slope calls off a burial" {
  tab = open_slope()
  tab.click("New slope")
  tab.click("Bury the egg")
  expect tab.is_visible("Bury it")
  tab.back()
  expect not tab.is_visible("Bury it")
  expect tab.address() == "/?slope=1-1" and tab.is_enabled(probe_button)
}

test "a link can be copied, and a broken one says so" {
  tab = open_slope("9-banana")
  expect tab.is_visible("That link names no slope, so here's another.")
  tab.click("Copy a link to this slope")
  expect (tab.copied() else "").ends_with(tab.address()) and tab.address().starts_with("/?slope=1-")
}

test "the game goes on when the journal is unreadable, or can't be saved" {
  tab = open_slope()
  tab.store(each(TabStorageArea.local, :unsent), "journal", "not a journal")
  tab.reload()
  tab.set_storage_full(true)
  probe(tab, 100, 50, 5)
  probe(tab, 200, 35, 14)
  expect tab.is_visible("8 readings left")
}

test "a finished game and its feathers outlast a crash of the browser" {
  tab = open_slope()
  probe(tab, 200, 35, 14)
  bury_and_skip(tab, 200, 35)
  crash(tab)
  expect text_of(tab, ".ending h2, tbody b") == "It hatched! | 33.5°"
  expect tab.is_visible("Warm Bank, 2 of 3 feathers")
}

fn expect_to_outlast_a_crash(tab: BrowserTab) {
  progress = ".brief h2, .readings-left, .flagged, tbody tr, .ending"
  before = (text_of(tab, progress), tab.count(css("nav .won")))
  crash(tab)
  expect (text_of(tab, progress), tab.count(css("nav .won"))) == before
}

test "a crash after any kind of move, on any level, takes nothing back" {
  set_time_limit(120s)
  tab = open_slope("{each(1..=5)}-1")
  probe(tab, 100, 20, 5)
  expect_to_outlast_a_crash(tab)
  for button in ["Flag a vent", "Remove flag"] {
    tab.click(button)
    expect_to_outlast_a_crash(tab)
  }

  bury_and_skip(tab, 200, 35)
  expect_to_outlast_a_crash(tab)
}
