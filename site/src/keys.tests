import test_tabs { css }
import ./player { aim, canvas, choose_hour, open_slope, refusal, slider, text_of }

with test_tabs

test "a whole game can be played from the keyboard" {
  tab = open_slope()
  tab.focus(canvas)
  for key in ["right", "right", "f", "left", "left", "down", "down", "up", ",", "enter"] {
    tab.press(key)
  }

  expect text_of(tab, ".finding").starts_with("You felt 32.1° at 08:00.")
  tab.press(".")
  tab.press("p")
  expect text_of(tab, "tbody tr").starts_with("2 2.0 m 35 cm 09:00")
  tab.press("b")
  expect tab.is_focused("Cancel")
  tab.press("tab")
  tab.press("enter")
  tab.click("Skip to the end")
  expect tab.count(css(".ending .won")) == 3 and tab.is_focused(css(".ending h2"))

  // The keys do nothing more to a finished game.
  for key in ["p", "f", "b"] { tab.press(key) }
  expect tab.count(css("tbody tr")) == 2 and tab.count(css("dialog")) == 0
}

test "a key that's held down spends only one reading" {
  tab = open_slope()
  tab.focus(canvas)
  for key in ["p", "enter"] {
    tab.press(".")
    tab.key_down(key)
    for _ in 0..5 { tab.key_repeat(key) }
    tab.key_up(key)
  }

  expect tab.is_visible("8 readings left") and tab.count(css("dialog")) == 0
}

test "the hour wraps at midnight, and the arrows on a slider move only that slider" {
  tab = open_slope()
  choose_hour(tab, 0)
  tab.press(",")
  expect tab.value("Hour") == "23"
  tab.press_in(slider("Depth"), "right")
  expect text_of(tab, ".slider b") == "2.0 m | 35 cm"
}

test "the help opens and closes, and keys don't play behind it" {
  tab = open_slope()
  tab.click("How to play")
  expect tab.is_visible("Telling them apart")
  tab.press("p")
  tab.click("Back to the slope")
  expect not tab.is_visible("Telling them apart") and tab.is_visible("10 readings left")
}

test "Laying Day can be played from the keyboard" {
  set_time_limit(120s)
  tab = open_slope("6-5")
  tab.focus(canvas)
  for key in ["enter", ",", "enter"] { tab.press(key) }
  expect tab.has_text(refusal, "06:00 has passed") and tab.is_visible("13 readings left")

  // The aim starts 2.0 m along and 30 cm down, and each egg is 50 cm on from the last.
  for key in ["down", "down"] { tab.press(key) }
  for steps in [0, 5, 5] {
    for _ in 0..steps { tab.press("right") }
    for key in ["b", "tab", "enter"] { tab.press(key) }
  }

  for key in ["tab", "enter"] { tab.press(key) }
  expect tab.is_focused(css(".ending h2", text: "All three hatched!"))
  for key in ["tab", "enter"] { tab.press(key) }
  expect tab.name_of(canvas).ends_with("Your aim is 2.0 m along, 40 cm down.")
}

test "a right click and keys with Ctrl are left to the browser, and ? opens the help" {
  tab = open_slope("1-4821")
  aim(tab, 100, 50)
  tab.right_click(canvas)
  tab.focus(canvas)
  for key in ["ctrl+right", "ctrl+enter"] { tab.press(key) }
  expect text_of(tab, ".readings-left, .slider b") == "10 readings left | 1.0 m | 50 cm"
  tab.press("?")
  expect text_of(tab, ".help h2") == "How to play"
  tab.press("escape")
  expect text_of(tab, ".help h2") == ""
}
