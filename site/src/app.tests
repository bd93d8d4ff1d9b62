import test_tabs
import ./player { aim, bury_an_egg, open_slope, probe, text_of }

with test_tabs

test "the page says what to do" {
  tab = open_slope()
  expect text_of(tab, ".masthead p")
    == "Find ash that stays at 32–35 °C all day, and bury your egg there."
}

test "the short game in README.md goes just as it's shown" {
  set_time_limit(120s)
  tab = open_slope("1-4821")
  expect text_of(tab, ".readings-left") == "10 readings left"
  for (hour, felt) in [(14, "39.7°"), (2, "13.7°")] {
    probe(tab, 200, 5, hour)
    expect text_of(tab, ".finding").starts_with("You felt {felt}")
  }

  expect text_of(tab, ".sun") == "Sun at the surface: ±17°"
  aim(tab, 70, 50)
  expect text_of(tab, ".quiet") == "It adds nothing at 05:00 and 17:00"
  for along in [70, 190] {
    probe(tab, along, 50, 5)
    expect text_of(tab, ".finding").starts_with("You felt 30.8°")
    expect text_of(tab, ".finding").contains("This spot is too cold for an egg.")
  }

  probe(tab, 130, 50, 5)
  expect text_of(tab, ".finding").starts_with("You felt 35.0°")
  expect text_of(tab, ".finding")
    .ends_with("Over a day it runs from 33.8° to 36.2°. That's 1.2° too hot.")
  tab.click("Flag a vent")

  probe(tab, 100, 50, 5)
  expect text_of(tab, ".finding").starts_with("You felt 33.4°")
  expect text_of(tab, ".finding").ends_with(
    "An egg would be safe all day. Over a day it runs from 32.2° to 34.6°. That's 0.2° to spare."
  )
  for button in ["Bury the egg", "Bury it", "Skip to the end"] { tab.click(button) }
  expect text_of(tab, ".ending h2") == "It hatched!"
  expect tab.is_visible("Warm Bank, 3 of 3 feathers")
}

test "random clicks, keys and reloads break nothing" {
  set_time_limit(120s)
  open_slope("5-1").run_random_steps(40)
}

test "random clicks, keys and reloads break nothing on Laying Day" {
  set_time_limit(120s)
  tab = open_slope("6-1")
  bury_an_egg(tab, 100, 20)
  tab.run_random_steps(40)
}
