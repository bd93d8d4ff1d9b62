import test_tabs { css, role }
import ./player { open_slope, probe, text_of }

with test_tabs

test "the notebook lists the readings, newest first, and sharpens the old ones" {
  tab = open_slope()
  expect tab.count(css(".first-steps")) == 1
  probe(tab, 100, 50, 23)
  probe(tab, 200, 35, 20)
  expect tab.count(css(".first-steps")) == 0
  expect text_of(tab, ".sun") == "Sun at the surface: ±8–20°"
  expect tab.texts(css("tbody tr"))
    == ["2 2.0 m 35 cm 20:00 34.9° 31.7–33.7°", "1 1.0 m 50 cm 23:00 29.5° 28.1–29.0°"]
  probe(tab, 200, 35, 8)
  expect text_of(tab, ".sun") == "Sun at the surface: ±9°"
  expect text_of(tab, "tbody b") == "33.5° | 33.5° | 28.9°"
  expect tab.count(css(".verdict-safe")) == 2 and tab.count(css(".verdict-cold")) == 1
}

test "the readings sort by place, and a row takes the aim back to its spot" {
  tab = open_slope()
  probe(tab, 100, 50, 5)
  probe(tab, 220, 60, 7)
  probe(tab, 90, 35, 2)
  tab.click(role(:button, "Along"))
  expect text_of(tab, "tbody button") == "3 | 1 | 2"
  tab.click("Aim at reading 2")
  expect text_of(tab, ".slider b") == "2.2 m | 60 cm"
}

test "the readings sort by steady heat, apart from what was felt" {
  // The cooler spot is probed at its warmest, and the warmer one at its coolest.
  tab = open_slope()
  probe(tab, 200, 35, 20)
  probe(tab, 220, 35, 8)
  tab.click(role(:button, "Steady"))
  expect text_of(tab, "tbody button") == "1 | 2"
  tab.click(role(:button, "Felt"))
  expect text_of(tab, "tbody button") == "2 | 1"
}
