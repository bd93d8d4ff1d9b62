import test_tabs
import ./player { open_slope, text_of }

with test_tabs

test "the page says what to do" {
  tab = open_slope()
  expect text_of(tab, ".masthead p")
    == "Find ash that stays at 32–35 °C all day, and bury your egg there."
}
