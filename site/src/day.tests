import test_tabs { css }
import ./player { aim, open_slope, probe, text_of }

with test_tabs

test "an unprobed spot shows what the sun might do there, and its quiet hours" {
  tab = open_slope()
  aim(tab, 200, 35)
  expect text_of(tab, ".day h2") == "The sun at 35 cm"
  expect text_of(tab, ".about p")
    == "The sun's warmth peaks here at 20:00, and swings the ash by 1.2° to 3.2° either way. | It adds nothing at 02:00 and 14:00"
  expect text_of(tab, ".tick") == "−3.2° | −1.5° | +1.5° | +3.2°"
  tab.click("14:00")
  tab.click("Probe at 14:00")
  expect text_of(tab, ".finding")
    .starts_with("You felt 33.5° at 14:00. The steady heat here is 33.5°.")
}

test "a probed spot's chart holds every day that's still possible" {
  tab = open_slope()
  probe(tab, 200, 35, 14)
  expect text_of(tab, ".about p").contains("swings the ash by 1.2° to 3.2° either way")
  expect text_of(tab, ".tick") == "30.3° | 32.0° | 35.0° | 36.7°"
}

test "measuring the sun at one spot sharpens the chart at another" {
  tab = open_slope()
  probe(tab, 0, 5, 14)
  probe(tab, 0, 5, 2)
  aim(tab, 300, 35)
  expect text_of(tab, ".about p").contains("swings the ash by 1.4° either way")
}

test "a probed spot plots its own readings, at their hours and temperatures" {
  tab = open_slope()
  probe(tab, 100, 50, 5)
  probe(tab, 220, 35, 20)
  probe(tab, 220, 35, 8)
  expect text_of(tab, ".day h2") == "A day at this spot"
  expect text_of(tab, ".tick") == "32.0° | 35.0°"

  // The plot runs from 35.5° at a tenth of its height to 32.0° at nine tenths.
  plot = tab.bounding_box(css(".plot"))
  dots = tab.bounding_boxes(css(".dot")).map(
    dot => (
      ((dot.x + dot.width / 2.0 - plot.x) / plot.width * 24.0).round(),
      ((dot.y + dot.height / 2.0 - plot.y) / plot.height * 100.0).round(),
    )
  )
  expect dots == [(20.0, 10.0), (8.0, 74.0)]
  expect (tab.attribute(css(".plot polygon"), "points") else "").contains(" 83.3,10.0 ")
}

test "the hatching range and the chosen hour are drawn where they belong" {
  tab = open_slope()
  probe(tab, 220, 35, 20)
  probe(tab, 220, 35, 6)
  plot = tab.bounding_box(css(".plot"))
  band = tab.bounding_box(css(".band"))

  // With 35.5° at a tenth of the height and 32.0° at nine tenths, 35.0° is at 21%.
  edges = [band.y, band.y + band.height].map(y => ((y - plot.y) / plot.height * 100.0).round())
  expect edges == [21.0, 90.0]
  expect tab.bounding_box(css(".now")).x.is_near(plot.x + plot.width / 4.0, 1.0)
  expect text_of(tab, ".now") == "06:00"
}
