import test_tabs { css, wait }
import ./player { bury_and_watch, color_of, open_slope, text_of }

with test_tabs

test "the nest's temperature pulses through the day, and then the story is told" {
  set_time_limit(120s)
  tab = open_slope()
  bury_and_watch(tab, 220, 35)
  expect text_of(tab, ".incubating h2") == "Day 1" and tab.is_disabled("Hour")
  var seen = Set<Text>()
  while tab.count(css(".incubating")) == 1 {
    seen.add(text_of(tab, ".temperature"))

    // The nest is over 35° for just under three hours to either side of 20:00.
    hour = tab.value("Hour").to_int() else panic("a slider holds a number")
    if hour != 17 and hour != 22 {
      expect text_of(tab, ".temperature").ends_with("Too hot") == (18 <= hour <= 21)
    }

    wait(250ms)
  }

  expect seen.has("35.4° Too hot") and seen.has("32.8° Just right")
  expect text_of(tab, ".ending h2") == "The egg overheated"
  expect tab.value("Hour") == "9" and tab.is_enabled("Hour")
}

test "the time-lapse can be watched again, and the ground's colors pulse through it" {
  tab = open_slope()
  bury_and_watch(tab, 200, 35)
  tab.click("Skip to the end")
  tab.click("Watch again")
  expect text_of(tab, ".incubating h2") == "Day 1"

  // Each look takes a second, which is nearly a third of a day.
  wait(1s)
  reds = List.filled_by(4, _ => color_of(tab, 35, 4).r).sorted()
  expect reds[0] < 70 and reds[3] > 70
  expect text_of(tab, ".incubating h2") == "Day 20"
}

test "someone who asks for less motion goes straight to the result" {
  tab = open_slope()
  tab.set_reduced_motion(true)
  bury_and_watch(tab, 200, 35)
  expect text_of(tab, ".ending h2") == "It hatched!"
}

test "the ground's heat fades in while the egg sinks" {
  tab = open_slope()
  hidden = color_of(tab, 225, 55).r
  bury_and_watch(tab, 100, 50)
  sinking = color_of(tab, 225, 55).r
  expect hidden + 20 < sinking < color_of(tab, 225, 55).r - 20
}
