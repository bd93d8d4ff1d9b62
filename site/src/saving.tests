// What's saved is the same in every tab, and outlasts a crash of the browser.
import test_tabs { BrowserTab, css }
import ./player { aim, bury_and_skip, crash, open_slope, probe, probe_button, text_of }

with test_tabs

test "two tabs on one slope spend the same readings" {
  (tab, other) = (open_slope(), open_slope())
  probe(tab, 100, 50, 5)
  probe(other, 200, 35, 14)
  probe(tab, 220, 60, 7)
  tab.reload()
  for each in [tab, other] {
    expect each.is_visible("7 readings left")
    expect text_of(each, "tbody b") == "45.4° | 33.5° | 28.9°"
  }
}

test "two tabs that both reach for the last reading get only one" {
  set_time_limit(120s)
  (tab, other) = (open_slope("4-0"), open_slope("4-0"))
  for hour in 0..6 { probe(tab, 100, 50, hour) }
  tab.click(probe_button)
  probe(other, 140, 35, 14)
  tab.click("Probe again")
  for each in [tab, other] {
    expect each.is_visible("0 readings left") and each.count(css("tbody tr")) == 7
    expect text_of(each, "tbody tr").starts_with("7 1.4 m 35 cm 14:00")
  }
}

test "an egg that's buried in another tab can't be buried again" {
  (tab, other) = (open_slope(), open_slope())
  aim(tab, 100, 50)
  tab.click("Bury the egg")
  bury_and_skip(other, 200, 35)
  tab.click("Bury it")
  expect text_of(tab, ".ending h2") == "It hatched!"
}

test "a finished game and its feathers outlast a crash of the browser" {
  tab = open_slope()
  probe(tab, 200, 35, 14)
  bury_and_skip(tab, 200, 35)
  crash(tab)
  expect text_of(tab, ".ending h2, tbody b") == "It hatched! | 33.5°"
  expect tab.is_visible("Warm Bank, 2 of 3 feathers")
}

fn expect_to_outlast_a_crash(tab: BrowserTab) {
  progress = ".brief h2, .readings-left, .flagged, tbody tr, .ending"
  before = (text_of(tab, progress), tab.count(css("nav .won")))
  crash(tab)
  expect (text_of(tab, progress), tab.count(css("nav .won"))) == before
}

test "a crash after any kind of move, on any level, takes nothing back" {
  set_time_limit(120s)
  tab = open_slope("{each(1..=5)}-1")
  probe(tab, 100, 20, 5)
  expect_to_outlast_a_crash(tab)
  for button in ["Flag a vent", "Remove flag"] {
    tab.click(button)
    expect_to_outlast_a_crash(tab)
  }

  bury_and_skip(tab, 200, 35)
  expect_to_outlast_a_crash(tab)
}
