// A refusal can be read at once, and is in the way of nothing.
import test_tabs { BrowserTab, css, open_blank_tab }
import ./player { aim, bury_button, probe_button, text_of }

with test_tabs

const too_deep = "Too deep for an egg. A chick can't dig out from below 40 cm."

fn open_on(width: Int, height: Int, code: Str = "6-5") -> BrowserTab {
  tab = open_blank_tab()
  tab.set_frame_rate(4)
  tab.add_touch_screen()
  tab.resize(width, height)
  tab.visit("/?slope={code}")
  tab
}

// A row of the notebook is all one button.
const controls = css(".masthead button, .board button, .board input, .board tbody tr")

fn expect_in_the_clear(tab: BrowserTab, reason: Str) {
  box = tab.bounding_box(css(".toast", showing: reason))
  expect tab.bounding_boxes(controls).filter(control => control.overlaps(box)) == []
}

fn expect_in_sight(tab: BrowserTab, reason: Str, width: Int, height: Int) {
  box = tab.bounding_box(css(".toast", showing: reason))
  expect 0.0 <= box.x and box.x + box.width <= F64(width)
  expect 0.0 <= box.y.round() and (box.y + box.height).round() <= F64(height)
  expect_in_the_clear(tab, reason)
}

test "on a phone, an egg that's too deep is refused without covering what's needed next" {
  set_time_limit(120s)
  (width, height) = each((390, 800), (360, 740))
  tab = open_on(width, height)
  aim(tab, 200, 50)
  tab.tap(bury_button)
  expect_in_sight(tab, too_deep, width, height)
  expect text_of(tab, ".eggs-left") == "3 eggs left"
  expect not tab.bounding_box(css(".toast")).overlaps(tab.bounding_box(css(".eggs-left")))

  aim(tab, 200, 40)
  for button in [probe_button, "Flag a vent", bury_button] {
    expect_in_the_clear(tab, too_deep)
    tab.tap(button)
  }

  tab.tap("Bury it")
  expect text_of(tab, ".readings-left, .tallies p")
    == "13 readings left | 1 of 2 vents flagged | 2 eggs left"
}
