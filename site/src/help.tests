// What the page says about finding vents, and about Laying Day.
import test_tabs { css }
import ./levels { Level }
import ./player { bury_and_skip, flag, open_slope, probe, probe_button, text_of }

with test_tabs

const warning = "A vent near a stronger one may show only as a shoulder, with no peak of its own. Vents are at least 1 m apart."

test "on a slope where a vent makes no peak, the player is warned, and can flag it" {
  tab = open_slope("5-24")
  probe(tab, 60, 40, 3)
  expect tab.has_text(css("main"), warning)
  for along in [60, 160, 300] { flag(tab, along, 30) }

  bury_and_skip(tab, 200, 20)
  expect text_of(tab, ".won small") == "3 of 3 flagged to within 20 cm"
}

test "on every level, the first steps and the help both warn of a shoulder" {
  set_time_limit(120s)
  tab = open_slope("{each(1..=6)}-24")
  expect tab.has_text(css(".first-steps"), warning)
  tab.click("How to play")
  expect tab.has_text(css(".help"), warning)
}

test "wherever there are several vents, the warning stays by the flags throughout the search" {
  set_time_limit(120s)
  level = Level.all[each(0..Level.all.size)]
  tab = open_slope("{level.number()}-24")
  expect tab.has_text(css(".controls"), warning) == (level.vents > 1)
  for button in [probe_button, "Flag a vent"] {
    tab.click(button)
    expect tab.has_text(css(".controls"), warning) == (level.vents > 1)
  }
}

test "Laying Day's rules are on its own level, and in the help on every level" {
  is_laying_day = each(true, false)
  tab = open_slope(if is_laying_day { "6-1" } else { "1-1" })
  for rule in [
    "three nests",
    "40 cm down at most",
    "50 cm apart",
    "its hour and every earlier one",
  ] {
    expect tab.has_text(css(".page"), rule) == is_laying_day
  }

  tab.click("How to play")
  for rule in [
    "06:00 through 05:00",
    "40 cm down at most",
    "50 cm apart",
    "hatching all three",
    "record",
  ] {
    expect tab.has_text(css(".help .laying-day"), rule)
  }
}
