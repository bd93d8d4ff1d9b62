import test_tabs { css }
import ./player { bury_an_egg, bury_and_skip, open_slope, probe, probe_button, text_of }

with test_tabs

test "the page says what to do" {
  tab = open_slope()
  expect text_of(tab, ".masthead p")
    == "Find ash that stays at 32–35 °C all day, and bury your egg there."
}

test "on a phone, the picture and the controls fit on the first screen" {
  tab = open_slope()
  tab.resize(390, 800)
  tab.type("Time", "14")
  expect tab.value("Hour") == "14"
  button = tab.bounding_box(probe_button)
  expect button.y + button.height < 800.0
  probe(tab, 200, 35, 20)
  expect not tab.overflows_horizontally(css("html"))
  bury_and_skip(tab, 200, 35)
  expect not tab.overflows_horizontally(css("html"))
}

test "random clicks, keys and reloads break nothing" {
  set_time_limit(120s)
  open_slope("5-1").run_random_steps(40)
}

test "random clicks, keys and reloads break nothing on Laying Day" {
  set_time_limit(120s)
  tab = open_slope("6-1")
  bury_an_egg(tab, 100, 20)
  tab.run_random_steps(40)
}
