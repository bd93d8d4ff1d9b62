// Laying Day's eggs, until the last is buried.
import test_tabs { BrowserTab, css, wait }
import ./expected { too_deep, too_near }
import ./player {
  aim, bury_an_egg, bury_button, canvas, color_of, crash, open_slope, point_of, probe, refusal,
  text_of,
}

with test_tabs

fn expect_egg_refused(tab: BrowserTab, along: Int, depth: Int, reason: Str) {
  left = text_of(tab, ".eggs-left")
  aim(tab, along, depth)
  expect text_of(tab, ".reasons") == reason
  tab.click(bury_button)
  expect tab.has_text(refusal, reason) and tab.count(css("dialog")) == 0
  expect text_of(tab, ".eggs-left") == left
}

test "an egg is refused where it's too deep or too near, and those that are buried are saved" {
  set_time_limit(120s)
  tab = open_slope("6-5")
  expect text_of(tab, ".eggs-left") == "3 eggs left"
  bury_an_egg(tab, 100, 40)
  expect text_of(tab, ".reasons").starts_with("An egg lies here.")
  expect_egg_refused(tab, 140, 10, too_near)
  for along in [100, 250] { expect_egg_refused(tab, along, 45, too_deep) }
  bury_an_egg(tab, 150, 40)
  probe(tab, 100, 40, 6)
  if each(true, false) { tab.reload() } else { crash(tab) }
  expect text_of(tab, ".readings-left, .clock strong, .eggs-left")
    == "13 readings left | It's 07:00 | 1 egg left"
  expect tab.name_of(canvas)
    .ends_with(" An egg lies 1.0 m along, 40 cm down. An egg lies 1.5 m along, 40 cm down.")
  expect tab.count(css(".ending, .incubating, nav .won")) == 0

  // The first egg is under its reading's bead.
  expect color_of(tab, 100, 43).r > 230 and color_of(tab, 150, 40).r > 230
}

test "a spot that's marked safe still gives the reason that no egg can go there" {
  tab = open_slope("6-5")
  probe(tab, 200, 5, 6)
  probe(tab, 200, 5, 14)
  probe(tab, 110, 45, 15)
  expect text_of(tab, ".finding").ends_with(
    "An egg would be safe all day. Over a day it runs from 32.8° to 34.0°. That's 0.8° to spare."
  )
  expect_egg_refused(tab, 110, 45, too_deep)
}

test "each egg gets the usual question, which says whether it's the last" {
  tab = open_slope("6-5")
  for (along, place, which) in [
    (0, "0.0 m", "This is egg 1 of 3, and it can't be moved."),
    (50, "0.5 m", "This is egg 2 of 3, and it can't be moved."),
    (100, "1.0 m", "This is your last egg, and it ends the game."),
  ] {
    aim(tab, along, 20)
    tab.press("b")
    expect tab.is_visible("Bury the egg {place} along, 20 cm down?")
    expect tab.is_visible("You haven't probed this spot. You still have 2 vents to flag. {which}")
    tab.click("Bury it")
  }
}

test "a yes to the second egg doesn't bury the last, if another tab got there first" {
  (tab, other) = (open_slope("6-5"), open_slope("6-5"))
  bury_an_egg(tab, 0, 20)
  aim(tab, 100, 20)
  tab.click(bury_button)
  bury_an_egg(other, 200, 20)
  tab.click("Bury it")
  expect tab.is_visible("Another tab has just buried an egg, so this one wasn't buried.")
  for each in [tab, other] { expect text_of(each, ".eggs-left") == "1 egg left" }
}

// The stripes are 9 pixels apart. One that falls between pixels adds only 27 to their red.
fn is_striped(tab: BrowserTab, along: Int, depth: Int) -> Bool {
  (x, y) = point_of(tab, along, depth)
  reds = List.filled_by(11, i => Int(tab.color_at(canvas, x + F64(i - 5), y + 3.0).r))
  (reds.max() else 0) - (reds.min() else 0) > 22
}

test "the picture is striped just where the next egg can't go" {
  set_time_limit(120s)
  tab = open_slope("6-5")
  spots = [(50, 20), (60, 20), (140, 35), (150, 35), (200, 40), (200, 45), (260, 25), (340, 25)]
  var seen = List<List<(Int, Int)>>()
  for along in [400, 100, 300] {
    if along < 400 { bury_an_egg(tab, along, 10) }
    aim(tab, 400, 5)
    wait(1s)
    seen.push(spots.filter(((x, y)) => is_striped(tab, x, y)))
  }

  expect seen[0] == [(200, 45)] and seen[1] == [(60, 20), (140, 35), (200, 45)]
  expect seen[2] == seen[1] + [(260, 25), (340, 25)]
}
