import test_tabs { css }
import ./expected { cold_egg_color, flag_color, vent_color }
import ./island { Address }
import ./player {
  aim, bury_and_skip, canvas, color_of, flag, open_slope, point_of, point_to, probe, probe_button,
  text_of,
}

with test_tabs

test "a flagged vent and a shallow, safe nest win all three feathers" {
  tab = open_slope()
  flag(tab, 240, 35)
  bury_and_skip(tab, 200, 35)
  expect text_of(tab, ".ending h2") == "It hatched!"
  expect text_of(tab, ".story")
    == "The nest stayed between 32.1° and 34.9°. The chick dug up through 35 cm of ash, ready to fly."
  expect tab.texts(css(".won small")) == [
    "Steady heat 33.5°, and the sun ±1.4°",
    "1 of 1 flagged to within 20 cm",
    "Hatch at 40 cm or less. Yours lay at 35 cm.",
  ]
  expect tab.count(probe_button) == 0
}

test "an egg that's fine when it's buried still fails at another hour" {
  tab = open_slope()
  probe(tab, 220, 35, 14)
  expect text_of(tab, ".finding").starts_with("You felt 34.1° at 14:00.")
  bury_and_skip(tab, 220, 35)
  expect text_of(tab, ".ending h2") == "The egg overheated"
  expect text_of(tab, ".story")
    == "Each day the nest rose to 35.5° at 20:00. It needed less heat from the vents."
  expect tab.count(css(".won")) == 0
}

test "a cold egg can still earn the feather for vents, with a flag that was moved" {
  tab = open_slope()
  flag(tab, 50, 35)
  expect text_of(tab, ".flagged") == "1 of 1 vent flagged"
  tab.click("Remove flag")
  expect text_of(tab, ".flagged") == "0 of 1 vent flagged"
  tab.click("Flag a vent")
  aim(tab, 200, 35)
  tab.click("Move flag here")
  bury_and_skip(tab, 100, 50)
  expect text_of(tab, ".story")
    == "Each day the nest fell to 28.3° at 11:00. It needed more heat from the vents."
  expect text_of(tab, ".won small") == "1 of 1 flagged to within 20 cm"
}

test "burying asks first, says what's known, and can be called off" {
  tab = open_slope()
  probe(tab, 220, 60, 7)
  tab.click("Bury the egg")
  expect tab.is_visible("Bury the egg 2.2 m along, 60 cm down?")
  expect tab.is_visible(
    "This spot is too hot for an egg. Measure the sun to learn its low and high. You still have 1 vent to flag."
  )
  tab.press("escape")
  expect tab.is_enabled(probe_button) and tab.count(css(".ending")) == 0
}

test "the question before burying is about the egg's own spot, and not the newest reading's" {
  set_time_limit(120s)
  tab = open_slope()
  probe(tab, 220, 60, 7)
  probe(tab, 200, 35, 20)
  probe(tab, 200, 35, 8)
  for (along, depth, question, known) in [
    (
      220,
      60,
      "Bury the egg 2.2 m along, 60 cm down?",
      "This spot is too hot for an egg. Over a day it runs from 45.1° to 45.7°. That's 10.7° too hot.",
    ),
    (
      200,
      35,
      "Bury the egg 2.0 m along, 35 cm down?",
      "An egg would be safe all day. Over a day it runs from 32.1° to 34.9°. That's 0.1° to spare.",
    ),
    (200, 60, "Bury the egg 2.0 m along, 60 cm down?", "You haven't probed this spot."),
  ] {
    aim(tab, along, depth)
    tab.click("Bury the egg")
    expect tab.is_visible(question) and tab.is_visible("{known} You still have 1 vent to flag.")
    tab.click("Cancel")
  }
}

test "the flag, the egg and the vent are each drawn in their own place" {
  tab = open_slope()
  flag(tab, 330, 35)
  bury_and_skip(tab, 100, 50)
  expect color_of(tab, 220, 85) == vent_color
  expect color_of(tab, 100, 50) == cold_egg_color
  (x, y) = point_of(tab, 330, 0)
  expect tab.color_at(canvas, x + 6.0, y - 31.0) == flag_color
}

test "a shallow egg is lost to the sun, and afterward any spot's day can be seen" {
  // At 30 cm down, over the vent, the steady heat is 32.5°, with a swing of 1.8°.
  tab = open_slope()
  bury_and_skip(tab, 220, 30)
  expect text_of(tab, ".story")
    == "Each day the nest fell to 30.7° at 07:00. The sun reaches too strongly here for any egg."
  expect text_of(tab, ".day h2") == "A day in the nest"
  point_to(tab, 220, 60)
  expect text_of(tab, ".day h2") == "A day at this spot"
  expect text_of(tab, ".tick") == "32.0° | 35.0° | 45.7°"
}

test "a failed egg that lay shallow enough isn't told that it met the goal" {
  tab = open_slope("5-77")
  bury_and_skip(tab, 200, 20)
  expect text_of(tab, ".ending li:last-child")
    == "Missed: Spare the chick a long dig Hatch at 35 cm or less. Yours didn't hatch."
}

test "a hatch on Crater Rim offers to go on to Laying Day" {
  tab = open_slope("5-77")
  nest = island.slope_at(Address { level: :rim, seed: 77 }).safe_spots[0]
  bury_and_skip(tab, nest.along, nest.depth)
  tab.click("On to Laying Day")
  expect tab.address().starts_with("/?slope=6-") and tab.is_visible("14 readings left")
}

test "an egg that's too hot and then too cold is told both, and wins only the vents' feather" {
  tab = open_slope("1-4821")
  flag(tab, 130, 45)
  bury_and_skip(tab, 130, 45)
  expect text_of(tab, ".ending h2") == "Too hot, then too cold"
  expect text_of(tab, ".story")
    == "Each day the nest rose to 35.1° at 22:00, and fell to 31.9° at 10:00. The sun reaches too strongly here for any egg."
  expect text_of(tab, ".ending .won strong") == "Won: Flag every vent"
  expect text_of(tab, ".ending button") == "Try another slope | Watch again"
}
