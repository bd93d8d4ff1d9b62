// The page on touch screens of many sizes.
import test_tabs { BoundingBox, BrowserTab, css, wait }
import ./player {
  aim, bury_an_egg, bury_and_skip, bury_and_watch, canvas, open_slope, point_of, probe,
  probe_button, text_of,
}

with test_tabs

// What a browser's bars leave of phones and tablets, upright and then sideways.
pub const screens: List<(Int, Int)> = [
  (320, 460), (375, 550), (390, 750), (768, 950),
  (568, 260), (667, 330), (844, 390), (900, 340), (932, 400), (1024, 690),
]

test "on a phone that's held sideways, a finger can scroll on past the picture" {
  tab = open_slope(touch_screen: (844, 390))
  tab.scroll_by(canvas, 0.0, tab.bounding_box(canvas).y)
  top = tab.bounding_box(canvas).y

  // The swipe starts at the bottom of the screen, on whatever is there.
  board = css(".board")
  tab.finger_down(board, 400.0, 375.0 - top)
  tab.finger_move(board, 400.0, 175.0 - top)
  tab.finger_up()
  expect tab.bounding_box(canvas).y < top - 100.0
}

test "two fingers on the picture are left to the browser, to zoom and pan with" {
  tab = open_slope(touch_screen: (390, 750))
  tab.finger_down(canvas, 150.0, 180.0)
  tab.finger_down(canvas, 200.0, 180.0, finger: 2)
  tab.finger_move(canvas, 260.0, 180.0, finger: 2)
  aimed = tab.value("Along")
  tab.finger_move(canvas, 340.0, 180.0, finger: 2)
  expect tab.value("Along") == aimed
}

test "on every screen, the picture fits and leaves a finger's room to scroll by" {
  tab = open_slope(touch_screen: (390, 750))
  for (width, height) in screens {
    tab.resize(width, height)
    expect 180.0 <= tab.bounding_box(canvas).height <= F64(height) - 60.0
    expect not tab.overflows_horizontally(css("html"))
  }
}

test "one finger on the picture aims, and doesn't scroll" {
  tab = open_slope(touch_screen: (844, 390))
  top = tab.bounding_box(canvas).y
  (from, to) = (point_of(tab, 100, 60), point_of(tab, 120, 10))
  tab.finger_down(canvas, from.0, from.1)
  tab.finger_move(canvas, to.0, to.1)
  tab.finger_up()
  expect (tab.value("Along"), tab.value("Depth")) == ("120", "10")
  expect tab.bounding_box(canvas).y == top
}

fn expect_the_lapse_in_sight(tab: BrowserTab, screen_height: Int) {
  wait(1s)
  expect tab.count(css(".incubating")) == 1
  picture = tab.bounding_box(canvas)
  expect 0.0 <= picture.y.round() and (picture.y + picture.height).round() <= F64(screen_height)
}

test "on a phone that's held sideways, the incubation plays in sight" {
  tab = open_slope(touch_screen: (844, 390))
  bury_and_watch(tab, 200, 35)
  expect_the_lapse_in_sight(tab, 390)
}

test "on every screen, the whole picture is in sight whenever the time-lapse starts" {
  set_time_limit(120s)
  (width, height) = screens[each(0..screens.size)]
  tab = open_slope(touch_screen: (width, height))
  bury_and_watch(tab, 200, 35)
  expect_the_lapse_in_sight(tab, height)
  tab.click("Skip to the end")
  tab.click("Watch again")
  expect_the_lapse_in_sight(tab, height)
}

test "on every screen, the six levels are in one row, and each is big enough to tap" {
  tab = open_slope(touch_screen: (390, 750))
  for (width, height) in screens + [(461, 800), (801, 800), (901, 800)] {
    tab.resize(width, height)
    levels = tab.bounding_boxes(css("nav button"))
    expect levels.size == 6 and not tab.overflows_horizontally(css("nav, nav button"))
    expect levels.all(box => box.y == levels[0].y and box.width >= 44.0)
    expect levels[5].x + levels[5].width <= F64(width)

    // Nor do they push the help onto a row of its own.
    expect tab.bounding_box("How to play").y < levels[0].y + levels[0].height
  }
}

fn expect_to_fit(tab: BrowserTab, panels: Str) {
  for (width, height) in screens {
    tab.resize(width, height)
    expect not tab.overflows_horizontally(css("html, {panels}"))
    expect tab.bounding_box(css(".notes")).height >= 130.0
  }
}

test "Laying Day fits every screen, from its first probe to its ending" {
  set_time_limit(120s)
  tab = open_slope("6-5", touch_screen: (390, 750))
  expect_to_fit(tab, ".controls, .clock, .actions button")
  probe(tab, 200, 45, 5)
  tab.click("Wait and probe")
  expect_to_fit(tab, ".controls, .clock")
  bury_an_egg(tab, 100, 40)
  bury_an_egg(tab, 150, 5)
  bury_and_watch(tab, 300, 40)
  expect_to_fit(tab, ".incubating")
  tab.click("Skip to the end")
  expect_to_fit(tab, ".ending, .nests button")
}

// Its sentences are as long as any spot's.
fn open_at_wordy_spot() -> BrowserTab {
  tab = open_slope("1-4821", touch_screen: (390, 800))
  for hour in [14, 2] { probe(tab, 200, 5, hour) }
  expect text_of(tab, ".finding").ends_with("That's 18.3° too cold and 4.7° too hot.")
  tab
}

fn buttons_in_sight(tab: BrowserTab) -> List<BoundingBox> {
  buttons = tab.bounding_boxes(css(".actions button"))
  expect buttons.size == 3 and buttons.all(box => 0.0 <= box.y and box.y + box.height <= 800.0)
  buttons
}

test "on a phone, the buttons stay put as a spot's text comes and goes" {
  set_time_limit(120s)
  tab = open_at_wordy_spot()
  tab.scroll_by(css(".finding"), 0.0, -2000.0)
  at_the_top = buttons_in_sight(tab)
  for (along, depth) in [(300, 30), (200, 5)] {
    aim(tab, along, depth)
    expect buttons_in_sight(tab) == at_the_top
  }
}

// A text that shrank would shorten the page, and so pull the buttons down the screen.
test "the buttons stay put as a spot's text changes, even with the page scrolled to its foot" {
  set_time_limit(120s)
  tab = open_at_wordy_spot()
  tab.resize(390, 900)
  tab.focus(canvas)
  tab.scroll_by(css(".finding"), 0.0, 2000.0)
  at_the_foot = buttons_in_sight(tab)
  for (key, ending) in [("right", "You haven't probed this spot."), ("left", "4.7° too hot.")] {
    tab.press(key)
    expect text_of(tab, ".finding").ends_with(ending) and buttons_in_sight(tab) == at_the_foot
  }
}

fn expect_room_for_the_text(tab: BrowserTab, along: Int, depth: Int) {
  for (width, height) in screens + [(351, 640), (390, 800), (461, 800), (1280, 800)] {
    tab.resize(width, height)
    aim(tab, 300, 30)
    kept = tab.bounding_box(css(".finding")).height
    aim(tab, along, depth)
    (text, panel) = (tab.bounding_box(css(".finding")), tab.bounding_box(css(".controls")))
    expect text.height == kept and text.y + text.height <= panel.y + panel.height
    expect not tab.overflows_horizontally(css("html, .controls, .finding"))
  }
}

test "on every screen, a spot's longest text fits the room that's kept for it" {
  set_time_limit(120s)
  expect_room_for_the_text(open_at_wordy_spot(), 200, 5)
}

test "on every screen, a spot's longest text fits its room once the readings have run out" {
  set_time_limit(120s)
  tab = open_slope(touch_screen: (390, 800))
  for along in 110..=200 by 10 { probe(tab, along, 35, 20) }
  expect text_of(tab, ".finding")
    == "You felt 34.9° at 20:00. The steady heat here is 31.7° to 33.7°. It may be safe, depending on how strong the sun is. Your readings leave its low and high unknown."
  expect_room_for_the_text(tab, 200, 35)
}

test "on a phone, the picture and the controls fit on the first screen" {
  tab = open_slope()
  tab.resize(390, 800)
  tab.type("Time", "14")
  expect tab.value("Hour") == "14"
  button = tab.bounding_box(probe_button)
  expect button.y + button.height < 800.0
  probe(tab, 200, 35, 20)
  expect not tab.overflows_horizontally(css("html"))
  bury_and_skip(tab, 200, 35)
  expect not tab.overflows_horizontally(css("html"))
}

test "the notebook's widest rows fit beside their marks, on a desktop and on a phone" {
  tab = open_slope("5-77")
  probe(tab, 400, 5, 14)
  probe(tab, 200, 30, 9)
  for width in [1280, 360] {
    tab.resize(width, 800)
    (notes, icons) = (tab.bounding_box(css(".notes")), tab.bounding_boxes(css("tbody svg")))
    expect icons.size == 2
    for box in icons + tab.bounding_boxes(css("tbody b")) {
      expect box.x + box.width <= notes.x + notes.width - 14.0
    }
  }
}
