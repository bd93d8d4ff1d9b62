// How Laying Day ends.
//
// Slope 6-5 has vents at 1.5 m and 2.7 m, palms at 1.5 m and 2.9 m, and a sun of 10°.
import test_tabs { BrowserTab, css, wait }
import ./expected { cold_egg_color, good_nest_color, vent_color }
import ./island { Address }
import ./player {
  bury_an_egg, bury_and_skip, bury_and_watch, canvas, color_of, flag, open_slope, point_of, text_of,
}
import ./samples { at }

with test_tabs

fn is_ringed(tab: BrowserTab, along: Int, depth: Int) -> Bool {
  wait(1s)
  (x, y) = point_of(tab, along, depth)
  tab.color_at(canvas, x + 14.0, y) == good_nest_color
}

// The lowest and highest of a nest's 1,440 minutes.
fn extremes(along: Int, depth: Int) -> Text {
  ground = island.slope_at(Address { level: :laying, seed: 5 }).ground
  day = List.filled_by(1440, minute => ground.temperature(at(along, depth), minute)).sorted()
  "{day[0] / 10}.{day[0] % 10}–{day[1439] / 10}.{day[1439] % 10}°"
}

test "each egg has its own fate, and a failure shows and names three nests that would have worked" {
  set_time_limit(120s)
  tab = open_slope("6-5")
  bury_an_egg(tab, 100, 40)
  bury_an_egg(tab, 150, 40)
  bury_and_skip(tab, 50, 5)
  expect text_of(tab, ".ending h2") == "No egg hatched"
  expect tab.texts(css(".fates button")) == [
    "Too cold {extremes(50, 5)} 0.5 m along, 5 cm down",
    "Too cold {extremes(100, 40)} 1.0 m along, 40 cm down",
    "Too hot {extremes(150, 40)} 1.5 m along, 40 cm down",
  ]
  expect text_of(tab, ".ending li:last-child") == "Missed: Hatch all three 0 of 3 hatched"
  expect text_of(tab, ".good button")
    == "1.2 m along, 40 cm down | 1.7 m along, 35 cm down | 3.0 m along, 40 cm down"
  expect is_ringed(tab, 120, 40) and is_ringed(tab, 170, 35) and is_ringed(tab, 300, 40)
  expect not is_ringed(tab, 230, 40)
  expect color_of(tab, 270, 89) == vent_color
  tab.click(css(".good button:last-child"))
  expect tab.name_of(canvas).ends_with("Your aim is 3.0 m along, 40 cm down.")
}

test "eggs in the nests that an ending names all hatch, and with both vents win three feathers" {
  set_time_limit(120s)
  tab = open_slope("6-5")
  for along in [150, 270] { flag(tab, along, 20) }

  bury_an_egg(tab, 120, 40)
  bury_an_egg(tab, 170, 35)
  bury_and_skip(tab, 300, 40)
  expect text_of(tab, ".ending h2, .fates strong")
    == "All three hatched! | Hatched | Hatched | Hatched"
  expect tab.count(css(".ending .won")) == 3 and tab.is_visible("Laying Day, 3 of 3 feathers")
  expect tab.count(css(".good")) == 0 and not is_ringed(tab, 120, 40)
  tab.click("Try another slope")
  expect tab.address().starts_with("/?slope=6-") and text_of(tab, ".eggs-left") == "3 eggs left"
}

test "three eggs incubate in one time-lapse, each at its own temperature" {
  set_time_limit(120s)
  tab = open_slope("6-5")
  bury_an_egg(tab, 220, 40)
  bury_an_egg(tab, 150, 40)
  bury_and_watch(tab, 0, 40)
  expect text_of(tab, ".incubating small") == "0.0 m along | 1.5 m along | 2.2 m along"
  expect not is_ringed(tab, 170, 35)
  var seen = Set<(Int, Text)>()
  while tab.count(css(".incubating")) == 1 {
    expect tab.count(css("nav .won, .good")) == 0
    for i, text in tab.texts(css(".temperature")) { seen.add((i, text.cut(' ').1 else "")) }
    wait(500ms)
  }

  expect seen.size == 4 and seen.has((0, "Too cold")) and seen.has((2, "Just right"))
  expect seen.has((1, "Too hot")) and seen.has((1, "Just right"))
  expect text_of(tab, ".ending h2, .won strong") == "One egg hatched | Won: Hatch at least one egg"
  expect is_ringed(tab, 170, 35)

  // The cold egg is still whole, and has turned blue.
  expect color_of(tab, 0, 40) == cold_egg_color
}

test "the picture's key follows Laying Day to its ending, and watching again keeps the feather" {
  set_time_limit(120s)
  key = css("figcaption")
  tab = open_slope("6-1")
  expect tab.has_text(key, "The next egg can't go here")
  bury_an_egg(tab, 220, 35)
  bury_an_egg(tab, 160, 30)
  bury_and_skip(tab, 60, 40)
  expect text_of(tab, ".fates strong, .fates b")
    == "Hatched | 33.8–34.8° | Hot and cold | 31.5–35.1° | Hatched | 33.5–34.5°"
  expect tab.has_text(key, "No egg below this") and not tab.has_text(key, "Your readings:")
  expect tab.has_text(key, "Three nests that would have worked")

  tab.click("Watch again")
  expect tab.count(css(".incubating")) == 1 and tab.has_text(key, "No egg below this")
  expect not tab.has_text(key, "Three nests that would have worked")
  expect tab.is_visible("Laying Day, 1 of 3 feathers") and tab.count(css("nav .won")) == 1
}
