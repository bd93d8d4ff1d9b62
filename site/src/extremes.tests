// A probed spot's low and high, and how near a miss it is, on the page.
import test_tabs { BrowserTab, css }
import ./expected { too_deep }
import ./player { aim, bury_an_egg, bury_button, choose_hour, open_slope, probe, text_of }

with test_tabs

fn measure_the_sun(tab: BrowserTab, hours: [Int]) {
  for hour in hours { probe(tab, 200, 5, hour) }
}

fn finding(tab: BrowserTab) -> Text { text_of(tab, ".finding") }

fn expect_question(tab: BrowserTab, along: Int, depth: Int, detail: Str) {
  aim(tab, along, depth)
  tab.click(bury_button)
  expect tab.is_visible(detail)
}

test "a probed spot tells its low and high at any hour, for free, and the ending agrees" {
  set_time_limit(120s)
  tab = open_slope("1-4821")
  measure_the_sun(tab, [14, 2])
  expect finding(tab)
    == "You felt 13.7° at 02:00. The steady heat here is 26.7°. It gets both too hot and too cold for an egg. Over a day it runs from 13.7° to 39.7°. That's 18.3° too cold and 4.7° too hot."

  near_misses = [
    (110, 45, "Over a day it runs from 31.3° to 34.5°. That's 0.7° too cold."),
    (130, 50, "Over a day it runs from 33.8° to 36.2°. That's 1.2° too hot."),
    (130, 45, "Over a day it runs from 31.9° to 35.1°. That's 0.1° too cold and 0.1° too hot."),
  ]
  for (along, depth, told) in near_misses {
    probe(tab, along, depth, 9)
    expect finding(tab).ends_with(told)
  }

  tab.reload()
  choose_hour(tab, 20)
  for (along, depth, told) in near_misses {
    aim(tab, along, depth)
    expect finding(tab).ends_with(told)
  }

  expect text_of(tab, ".readings-left") == "5 readings left"

  aim(tab, 300, 30)
  expect finding(tab) == "You haven't probed this spot."
  probe(tab, 100, 50, 5)
  safe =
    "An egg would be safe all day. Over a day it runs from 32.2° to 34.6°. That's 0.2° to spare."
  expect finding(tab) == "You felt 33.4° at 05:00. The steady heat here is 33.4°. {safe}"
  expect_question(tab, 100, 50, "{safe} You still have 1 vent to flag.")
  tab.click("Bury it")
  tab.click("Skip to the end")
  expect text_of(tab, ".story").starts_with("The nest stayed between 32.2° and 34.6°.")
}

test "Laying Day tells a spot's low and high even where no egg can go, and its ending agrees" {
  set_time_limit(120s)
  tab = open_slope("6-5")
  measure_the_sun(tab, [6, 14])
  on_the_edge = "Over a day it runs from 32.0° to 33.0°. That's nothing to spare."
  for (along, depth, hour, told) in [
    (300, 40, 15, on_the_edge),
    (150, 40, 16, "Over a day it runs from 34.4° to 35.2°. That's 0.2° too hot."),
    (110, 50, 17, "Over a day it runs from 34.2° to 35.0°. That's nothing to spare."),
  ] {
    probe(tab, along, depth, hour)
    expect finding(tab).ends_with(told)
  }

  expect text_of(tab, ".reasons") == too_deep
  expect text_of(tab, ".readings-left, .clock strong") == "9 readings left | It's 18:00"

  expect_question(
    tab,
    300,
    40,
    "An egg would be safe all day. {on_the_edge} You still have 2 vents to flag. This is egg 1 of 3, and it can't be moved.",
  )
  tab.click("Bury it")
  expect finding(tab).ends_with(on_the_edge)
  expect text_of(tab, ".reasons").starts_with("An egg lies here.")
  bury_an_egg(tab, 150, 40)
  expect_question(
    tab,
    200,
    5,
    "This spot is too cold for an egg. Over a day it runs from 21.5° to 33.9°. That's 10.5° too cold. You still have 2 vents to flag. This is your last egg, and it ends the game.",
  )
  expect text_of(tab, ".readings-left, .clock strong") == "9 readings left | It's 18:00"
  tab.click("Bury it")
  tab.click("Skip to the end")
  expect text_of(tab, ".fates b") == "34.4–35.2° | 21.5–33.9° | 32.0–33.0°"
}

test "a low and high that would give away the sun aren't told until it's measured" {
  set_time_limit(120s)
  tab = open_slope("1-4821")
  probe(tab, 100, 50, 5)
  unsure = "An egg would be safe all day. Measure the sun to learn its low and high."
  expect finding(tab) == "You felt 33.4° at 05:00. The steady heat here is 33.4°. {unsure}"
  expect_question(tab, 100, 50, "{unsure} You still have 1 vent to flag.")
  tab.click("Cancel")

  measure_the_sun(tab, [14, 2])
  aim(tab, 100, 50)
  expect finding(tab).ends_with("Over a day it runs from 32.2° to 34.6°. That's 0.2° to spare.")
}

const measure = "Measure the sun to learn its low and high."
const unknown = "Your readings leave its low and high unknown."

test "the first steps say how to measure the sun, and what's learned outlasts the readings" {
  set_time_limit(120s)
  tab = open_slope("1-4821")
  expect tab.texts(css(".first-steps li"))[1]
    == "Take away the sun. Probe when it adds nothing, or measure it: probe one spot 5 cm down at 14:00 and 02:00."
  measure_the_sun(tab, [14, 2])
  expect text_of(tab, ".sun") == "Sun at the surface: ±17°"
  for along in 60..=130 by 10 { probe(tab, along, 50, 5) }
  aim(tab, 100, 50)
  expect text_of(tab, ".readings-left") == "0 readings left"
  expect finding(tab).ends_with("Over a day it runs from 32.2° to 34.6°. That's 0.2° to spare.")
}

test "the advice to measure the sun lasts just until the last reading is spent" {
  set_time_limit(120s)
  tab = open_slope("1-4821")
  for along in 60..=140 by 10 { probe(tab, along, 50, 5) }
  aim(tab, 100, 50)
  expect text_of(tab, ".readings-left") == "1 reading left" and finding(tab).ends_with(measure)
  probe(tab, 150, 50, 5)
  aim(tab, 100, 50)
  unsure = "An egg would be safe all day. {unknown}"
  expect finding(tab) == "You felt 33.4° at 05:00. The steady heat here is 33.4°. {unsure}"
  expect_question(tab, 100, 50, "{unsure} You still have 1 vent to flag.")
}

test "the advice to measure the sun stops once Laying Day's day is over" {
  tab = open_slope("6-77")
  probe(tab, 200, 30, 5)
  tab.click("Wait and probe")
  expect text_of(tab, ".readings-left, .clock strong") == "13 readings left | The day is over"
  expect finding(tab)
    == "You felt 28.9° at 05:00. The steady heat here is 30.2° to 32.4°. It leaves the hatching range for some of the day. {unknown}"
}
