import test_tabs { css }
import ./player { aim, bury, color_of, open_slope, probe, probe_button, text_of }

with test_tabs

test "a flagged vent and a shallow, safe nest win all three feathers" {
  tab = open_slope()
  aim(tab, 240, 35)
  tab.click("Flag a vent")
  bury(tab, 200, 35)
  expect text_of(tab, ".ending h2") == "It hatched!"
  expect text_of(tab, ".story")
    == "The nest stayed between 32.1° and 34.9°. The chick dug up through 35 cm of ash, ready to fly."
  expect tab.texts(css(".won small")) == [
    "Steady heat 33.5°, and the sun ±1.4°",
    "1 of 1 flagged to within 20 cm",
    "Hatch at 40 cm or less. Yours lay at 35 cm.",
  ]
  expect tab.count(probe_button) == 0
}

test "an egg that's fine when it's buried still fails at another hour" {
  tab = open_slope()
  probe(tab, 220, 35, 14)
  expect text_of(tab, ".finding").starts_with("You felt 34.1° at 14:00.")
  bury(tab, 220, 35)
  expect text_of(tab, ".ending h2") == "The egg overheated"
  expect text_of(tab, ".story")
    == "Each day the nest rose to 35.5° at 20:00. It needed less heat from the vents."
  expect tab.count(css(".won")) == 0
}

test "a cold egg can still earn the feather for vents, with a flag that was moved" {
  tab = open_slope()
  aim(tab, 50, 35)
  tab.click("Flag a vent")
  expect text_of(tab, ".flagged") == "1 of 1 vent flagged"
  tab.click("Remove flag")
  expect text_of(tab, ".flagged") == "0 of 1 vent flagged"
  tab.click("Flag a vent")
  aim(tab, 200, 35)
  tab.click("Move flag here")
  bury(tab, 100, 50)
  expect text_of(tab, ".story")
    == "Each day the nest fell to 28.3° at 11:00. It needed more heat from the vents."
  expect text_of(tab, ".won small") == "1 of 1 flagged to within 20 cm"
}

test "burying asks first, says what's known, and can be called off" {
  tab = open_slope()
  probe(tab, 220, 60, 7)
  tab.click("Bury the egg")
  expect tab.is_visible("Bury the egg 2.2 m along, 60 cm down?")
  expect tab.is_visible("This spot is too hot for an egg. You still have 1 vent to flag.")
  tab.press("escape")
  expect tab.is_enabled(probe_button) and tab.count(css(".ending")) == 0
}

test "the vent's heat is hidden until the egg is buried, and then drawn where it is" {
  tab = open_slope()
  tab.type("Hour", "13")
  expect color_of(tab, 225, 55).r < 110
  bury(tab, 100, 50)
  (hot, right, cold) = (color_of(tab, 225, 55), color_of(tab, 155, 53), color_of(tab, 35, 55))
  expect hot.r > 150 and hot.g < 80
  expect right.g > 200 and right.r > 170
  expect cold.b > 140 and cold.r < 70
  safe_spot = color_of(tab, 280, 50)
  expect (safe_spot.r, safe_spot.g, safe_spot.b) == (0x17, 0x6b, 0x34)
}
