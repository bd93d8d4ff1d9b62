import test_tabs
import ./player { bury_an_egg, open_slope, text_of }

with test_tabs

test "the page says what to do" {
  tab = open_slope()
  expect text_of(tab, ".masthead p")
    == "Find ash that stays at 32–35 °C all day, and bury your egg there."
}

test "random clicks, keys and reloads break nothing" {
  set_time_limit(120s)
  open_slope("5-1").run_random_steps(40)
}

test "random clicks, keys and reloads break nothing on Laying Day" {
  set_time_limit(120s)
  tab = open_slope("6-1")
  bury_an_egg(tab, 100, 20)
  tab.run_random_steps(40)
}
