import test_tabs { BrowserTab, css, wait }
import ./player {
  aim, bury_an_egg, bury_and_skip, canvas, choose_hour, color_of, open_slope, point_of, point_to,
  probe, shows_whole_ring,
}

with test_tabs

test "the sky follows the chosen hour" {
  tab = open_slope()
  choose_hour(tab, 12)
  wait(1s)
  expect tab.color_at(canvas, 15.0, 15.0).b > 180
  choose_hour(tab, 0)
  wait(1s)
  expect tab.color_at(canvas, 15.0, 15.0).b < 60
}

test "dragging aims, spends nothing, and ends when the button is let go" {
  tab = open_slope()
  (x, y) = point_of(tab, 120, 20)
  tab.point_at(canvas, x, y)
  tab.pointer_down()
  expect (tab.value("Along"), tab.value("Depth")) == ("120", "20")
  (rock_x, rock_y) = point_of(tab, 300, 80)
  tab.point_at(canvas, rock_x, rock_y)
  tab.pointer_up()
  tab.point_at(canvas, x, y)
  expect (tab.value("Along"), tab.value("Depth")) == ("300", "60")
  expect tab.is_visible("10 readings left")
}

test "a touch that's interrupted leaves the aim alone" {
  tab = open_slope()
  (x, y) = point_of(tab, 120, 20)
  tab.finger_down(canvas, x, y)
  tab.cancel_touch()
  tab.point_at(canvas, x + 200.0, y)
  expect tab.value("Along") == "120"
}

test "a reading leaves a bead in the color of its steady heat" {
  tab = open_slope()
  probe(tab, 220, 60, 7)
  probe(tab, 100, 50, 5)
  probe(tab, 200, 35, 14)
  (hot, cold, right) = (color_of(tab, 220, 60), color_of(tab, 100, 50), color_of(tab, 200, 35))
  expect hot.r > 160 and hot.g < 70
  expect cold.b > 160 and cold.r < 70
  expect right.g > 230 and right.r > 190
}

test "the sun's wave is drawn sinking: warm on top by day, and warm below by night" {
  tab = open_slope()
  choose_hour(tab, 13)
  by_day = color_of(tab, 300, 3)
  expect by_day.r > by_day.b + 80
  choose_hour(tab, 23)
  (top, below) = (color_of(tab, 300, 3), color_of(tab, 300, 45))
  expect top.b > top.r + 80 and below.r > below.b + 15
}

test "the sun's wave is drawn weaker under a palm" {
  // Slope 3-5 has palms at 1.1 m and 2.7 m.
  tab = open_slope("3-5")
  choose_hour(tab, 14)
  for palm in [110, 270] {
    expect color_of(tab, palm, 6).r < color_of(tab, 190, 6).r - 20
  }
}

// Whether there's pale writing on a dark plate, this many pixels below a spot.
fn has_label(tab: BrowserTab, along: Int, depth: Int, below: F64) -> Bool {
  wait(1s)
  (x, y) = point_of(tab, along, depth)
  blues = List.filled_by(25, i => tab.color_at(canvas, x + F64(i - 12), y + below).b)
  blues.any(blue => blue > 170) and blues.any(blue => blue < 50)
}

test "a label is drawn under each probed spot, and afterward under just the aimed one" {
  tab = open_slope()
  expect not has_label(tab, 100, 50, 20.0)
  probe(tab, 100, 50, 5)
  probe(tab, 220, 60, 7)
  expect has_label(tab, 100, 50, 20.0) and has_label(tab, 220, 60, 20.0)

  bury_and_skip(tab, 40, 30)
  expect has_label(tab, 40, 30, 27.0) and not has_label(tab, 350, 30, 27.0)
  point_to(tab, 350, 30)
  expect has_label(tab, 350, 30, 27.0) and not has_label(tab, 40, 30, 27.0)
}

test "no reading's label hides the ring of the aim" {
  set_time_limit(120s)
  tab = open_slope("6-5")
  tab.resize(1280, 800, pixel_ratio: 2.0)
  for i, along in [40, 120, 200, 280] { probe(tab, along, 40, 6 + i) }
  probe(tab, 200, 5, 10)
  bury_an_egg(tab, 100, 40)
  for (along, depth) in [(130, 30), (130, 35), (120, 40), (200, 45)] {
    aim(tab, along, depth)
    expect shows_whole_ring(tab, along, depth)
  }
}

test "the revealed picture's label doesn't hide the ring of the aim, even on a small screen" {
  set_time_limit(120s)
  tab = open_slope()
  bury_and_skip(tab, 200, 35)
  tab.resize(568, 260, pixel_ratio: 2.0)
  point_to(tab, 100, 30)
  expect shows_whole_ring(tab, 100, 30)
}
