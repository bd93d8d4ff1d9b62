// A refusal can be read at once, and is in the way of nothing.
import test_tabs { BrowserTab, css, role, wait }
import ./expected { too_deep, too_near }
import ./player {
  aim, bury_an_egg, bury_button, notices, open_slope, probe, probe_button, refusal, text_of,
}
import ./screens { screens }

with test_tabs

// A row of the notebook is all one button.
const controls = css(".masthead button, .board button, .board input, .board tbody tr")

fn expect_in_the_clear(tab: BrowserTab, reason: Str) {
  box = tab.bounding_box(css(".refusal p", showing: reason))
  expect tab.bounding_boxes(controls).filter(control => control.overlaps(box)) == []
}

fn expect_in_sight(tab: BrowserTab, reason: Str, width: Int, height: Int) {
  box = tab.bounding_box(css(".refusal p", showing: reason))
  expect 0.0 <= box.x and box.x + box.width <= F64(width)
  expect 0.0 <= box.y.round() and (box.y + box.height).round() <= F64(height)
  expect_in_the_clear(tab, reason)
}

test "on a phone, an egg that's too deep is refused without covering what's needed next" {
  set_time_limit(120s)
  (width, height) = each((390, 800), (360, 740))
  tab = open_slope("6-5", touch_screen: (width, height))
  aim(tab, 200, 50)
  tab.tap(bury_button)
  expect_in_sight(tab, too_deep, width, height)
  expect text_of(tab, ".eggs-left") == "3 eggs left"
  expect not tab.bounding_box(refusal).overlaps(tab.bounding_box(css(".eggs-left")))

  aim(tab, 200, 40)
  for button in [probe_button, "Flag a vent", bury_button] {
    expect_in_the_clear(tab, too_deep)
    tab.tap(button)
  }

  tab.tap("Bury it")
  expect text_of(tab, ".readings-left, .tallies p")
    == "13 readings left | 1 of 2 vents flagged | 2 eggs left"
}

fn scroll_by(tab: BrowserTab, pixels: Int) { tab.scroll_by(css("body"), 0.0, F64(pixels)) }

test "on any screen, however it's scrolled, the longest refusal is in sight and covers nothing" {
  set_time_limit(120s)
  (width, height) = (screens + [(1280, 800)])[each(0..=screens.size)]
  tab = open_slope("6-5", touch_screen: (width, height))
  for hour in 6..9 { probe(tab, 200, 30, hour) }
  bury_an_egg(tab, 100, 40)
  aim(tab, 120, 40)
  scroll_by(tab, -2000)
  for _ in 0..20 {
    tab.press("b")
    expect_in_sight(tab, too_near, width, height)
    scroll_by(tab, 55)
    expect_in_the_clear(tab, too_near)
  }
}

test "a bad link, a past hour and a near egg are refused in the clear, even as the page changes" {
  set_time_limit(120s)
  (width, height) = each((320, 460), (568, 260), (1280, 800))
  tab = open_slope("nowhere", touch_screen: (width, height))
  expect_in_sight(tab, "That link names no slope", width, height)
  tab.visit("/?slope=6-5")
  for _ in 0..2 { probe(tab, 200, 30, 6) }
  expect_in_sight(tab, "06:00 has passed", width, height)
  for along in [100, 200] { bury_an_egg(tab, along, 40) }
  aim(tab, 120, 40)
  tab.tap(bury_button)
  expect_in_sight(tab, too_near, width, height)

  // The page changes under a refusal that's still showing.
  bury_an_egg(tab, 300, 40)
  for button in ["Skip to the end", "Watch again", "Skip to the end", "New slope"] {
    wait(250ms)
    expect_in_the_clear(tab, too_near)
    tab.click(button)
  }
}

test "a screen reader is told of each refusal, which takes the last one's place for five seconds" {
  tab = open_slope("6-5", touch_screen: (390, 800))
  bury_an_egg(tab, 100, 40)
  for (depth, reason) in [(50, too_deep), (40, too_near)] {
    aim(tab, 120, depth)
    tab.tap(bury_button)
    wait(4s)
    expect notices(tab) == reason and tab.has_text(role(:alert), reason)
  }

  wait(2s)
  expect tab.count(css(".toast, .refusal p")) == 0
}
