// The row of levels, and the brief of the one that's open.
import test_tabs { css }
import ./player { bury_and_watch, open_slope, probe, text_of }

with test_tabs

test "Thin Ash's brief stops advising on the sun with the last reading, and the buttons stay put" {
  set_time_limit(120s)
  tab = open_slope("4-1")
  for along in 50..=300 by 50 { probe(tab, along, 35, 2) }
  advice = "The rock is close, so there's no digging away from the sun."
  expect text_of(tab, ".brief p") == "{advice} Learn how strong it is."
  buttons = tab.bounding_boxes(css(".actions button"))
  probe(tab, 350, 35, 2)
  expect text_of(tab, ".brief p") == advice
  expect tab.bounding_boxes(css(".actions button")) == buttons
}

test "feathers are shown once they're told, and are kept" {
  tab = open_slope()
  bury_and_watch(tab, 200, 35)
  expect tab.is_visible("Warm Bank, 0 of 3 feathers")
  tab.click("Skip to the end")
  expect tab.count(css("nav .won")) == 2
  tab.click("On to Twin Vents")
  expect tab.address().starts_with("/?slope=2-") and tab.is_visible("13 readings left")
  tab.reload()
  expect tab.is_visible("Warm Bank, 2 of 3 feathers")
}
