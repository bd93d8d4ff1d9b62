// Steps for the page tests.
//
// They play slope 1-1, whose one vent is 2.2 m along and 85 cm down, and adds 32.4° at its mouth.
// The sun swings its surface by 9°. Worked out by hand, that gives these spots:
//
//     along   depth   steady heat   swing   peak
//     2.0 m   35 cm   33.5°         1.4°    20:00
//     2.2 m   35 cm   34.1°         1.4°    20:00
//     2.2 m   60 cm   45.4°         0.3°    01:00
//     1.0 m   50 cm   28.9°         0.6°    23:00
import math { tau }
import test_tabs { BrowserTab, TabStorageArea, TestColor, css, open_blank_tab, wait }
import ./paint/frame { Frame }
import ./units { Spot }

pub const canvas = css("canvas")
pub const refusal = css(".refusal p")
pub const probe_button = css("button", showing: "Probe at")
pub const bury_button = css(".actions button", showing: "Bury")

// Every frame has to be painted, so a low rate keeps the tests quick.
pub fn blank_tab(browser: Str = "tab") -> BrowserTab {
  tab = open_blank_tab(browser: browser)
  tab.set_frame_rate(4)
  tab
}

// `touch_screen` is a width and a height. Without one, it's a desktop with a mouse.
pub fn open_slope(
  code: Str = "1-1",
  browser: Str = "tab",
  touch_screen: (Int, Int)? = none,
) -> BrowserTab {
  tab = blank_tab(browser: browser)
  if touch_screen is some((width, height)) {
    tab.add_touch_screen()
    tab.resize(width, height)
  }

  tab.visit("/?slope={code}")
  tab
}

// The notebook's headings have the same names as the sliders.
pub fn slider(name: Str) -> Text { css("input[aria-label={name}]") }

pub fn aim(tab: BrowserTab, along: Int, depth: Int) {
  tab.type(slider("Along"), "{along}")
  tab.type(slider("Depth"), "{depth}")
}

// Aims with the mouse, which also works once the game is over and the sliders have gone.
pub fn point_to(tab: BrowserTab, along: Int, depth: Int) {
  (x, y) = point_of(tab, along, depth)
  tab.point_at(canvas, x, y)
  tab.pointer_down()
  tab.pointer_up()
}

// Laying Day's slider starts at 06:00, and runs on past midnight.
pub fn choose_hour(tab: BrowserTab, hour: Int) {
  is_next_morning = hour < 6 and tab.address().starts_with("/?slope=6-")
  tab.type(slider("Hour"), "{if is_next_morning { hour + 24 } else { hour }}")
}

pub fn probe(tab: BrowserTab, along: Int, depth: Int, hour: Int) {
  aim(tab, along, depth)
  choose_hour(tab, hour)
  tab.click(probe_button)
}

// Plants a spare flag. The depth only moves the aim.
pub fn flag(tab: BrowserTab, along: Int, depth: Int) {
  aim(tab, along, depth)
  tab.click("Flag a vent")
}

// Buries any egg, and says yes to the question.
pub fn bury_an_egg(tab: BrowserTab, along: Int, depth: Int) {
  aim(tab, along, depth)
  tab.click(bury_button)
  tab.click("Bury it")
}

// Buries the last egg, and leaves the time-lapse playing.
pub fn bury_and_watch(tab: BrowserTab, along: Int, depth: Int) {
  bury_an_egg(tab, along, depth)
  expect tab.count(css(".incubating, .ending")) == 1
}

// Buries the last egg, and skips to the ending.
pub fn bury_and_skip(tab: BrowserTab, along: Int, depth: Int) {
  bury_and_watch(tab, along, depth)
  tab.click("Skip to the end")
}

// Opens an address as if the browser had been killed before any of its texts reached the disk.
// Only those in :unsent come back, once `meanwhile` has run.
pub fn open_after_crash(tab: BrowserTab, address: Str, meanwhile: fn()) {
  kept = Map.of(tab.stored_keys(:unsent), key => (key, tab.stored(:unsent, key)))
  for area in [TabStorageArea.local, :session, :unsent] {
    for key in tab.stored_keys(area) { tab.store(area, key, none, is_heard: false) }
  }

  tab.visit(address)
  meanwhile()
  for key, text in kept { tab.store(:unsent, key, text) }
}

pub fn crash(tab: BrowserTab) {
  open_after_crash(tab, tab.address(), () => {})
}

pub fn text_of(tab: BrowserTab, selector: Str) -> Text { tab.texts(css(selector)).join(" | ") }

// All that the page is saying for the moment, in a toast or a refusal.
pub fn notices(tab: BrowserTab) -> Text { text_of(tab, ".toast, .refusal p") }

pub fn point_of(tab: BrowserTab, along: Int, depth: Int) -> (F64, F64) {
  box = tab.bounding_box(canvas)
  Frame { width: box.width, height: box.height }.point(Spot { along, depth })
}

// It waits for the picture to settle first.
pub fn colors_at(tab: BrowserTab, spots: [Spot]) -> List<TestColor> {
  wait(1s)
  spots.map(spot => {
    (x, y) = point_of(tab, spot.along, spot.depth)
    tab.color_at(canvas, x, y)
  })
}

pub fn color_of(tab: BrowserTab, along: Int, depth: Int) -> TestColor {
  colors_at(tab, [Spot { along, depth }])[0]
}

// Whether the ring's pale line can be seen all the way around.
pub fn shows_whole_ring(tab: BrowserTab, along: Int, depth: Int) -> Bool {
  wait(1s)
  (x, y) = point_of(tab, along, depth)
  angles = List.filled_by(24, i => F64(i) * tau / 24.0)
  angles.all(angle => tab.color_at(canvas, x + 10.0 * angle.cos(), y + 10.0 * angle.sin()).b > 200)
}
