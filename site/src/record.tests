// Laying Day's record, on the page.
import test_tabs { BrowserTab }
import ./island { Address }
import ./player { bury_an_egg, bury_and_skip, crash, flag, open_slope, probe_button, text_of }

with test_tabs

// It leaves the time-lapse playing. An egg that's 5 cm down never hatches.
fn play(tab: BrowserTab, seed: Int, readings: Int, good_eggs: Int) {
  slope = island.slope_at(Address { level: :laying, seed })
  tab.visit("/?slope=6-{seed}")
  for _ in 0..readings { tab.click(probe_button) }
  for vent in slope.ground.vents { flag(tab, vent.mouth.along, 5) }

  for i, nest in slope.good_nests {
    bury_an_egg(tab, nest.along, if i < good_eggs { nest.depth } else { 5 })
  }
}

const eleven = "Record: 11 readings left, with all three hatched"

test "the record is the most readings left with all three hatched, and the page says when it's beaten" {
  set_time_limit(240s)
  tab = open_slope("6-5")
  play(tab, 5, 3, 3)
  expect text_of(tab, ".record") == ""
  tab.click("Skip to the end")
  expect text_of(tab, ".record, .spared") == "{eleven} | Your first record: 11 readings left."
  expect tab.is_visible("Laying Day, 3 of 3 feathers")

  play(tab, 6, 12, 3)
  tab.click("Skip to the end")
  expect text_of(tab, ".record, .spared")
    == "{eleven} | You had 2 readings left. Your record is 11."
  play(tab, 7, 0, 2)
  tab.click("Skip to the end")
  expect text_of(tab, ".record, .ending h2, .spared") == "{eleven} | Two eggs hatched"

  // The new record isn't given away while the eggs incubate, nor lost if the page is.
  play(tab, 8, 2, 3)
  expect text_of(tab, ".record") == eleven
  crash(tab)
  expect text_of(tab, ".record, .spared")
    == "Record: 12 readings left, with all three hatched | A new record: 12 readings left. It was 11."

  tab.click("New slope")
  expect text_of(tab, ".record").starts_with("Record: 12 ")
  tab.visit("/?slope=3-5")
  expect text_of(tab, ".record") == ""
}

test "a tie leaves the record with the slope that set it" {
  set_time_limit(120s)
  tab = open_slope("6-5")
  bury_an_egg(tab, 120, 40)
  bury_an_egg(tab, 170, 35)
  bury_and_skip(tab, 300, 40)
  tab.visit("/?slope=6-1")
  bury_an_egg(tab, 60, 40)
  bury_an_egg(tab, 120, 40)
  bury_and_skip(tab, 220, 35)
  expect text_of(tab, ".spared") == "You had 14 readings left. Your record is 14."
  tab.visit("/?slope=6-5")
  expect text_of(tab, ".spared") == "Your first record: 14 readings left."
}
