// What the page says about finding vents.
import test_tabs { css }
import ./player { aim, bury, open_slope, probe, text_of }

with test_tabs

const warning = "A vent near a stronger one may show only as a shoulder, with no peak of its own. Vents are at least 1 m apart."

test "on a slope where a vent makes no peak, the player is warned, and can flag it" {
  tab = open_slope("5-24")
  probe(tab, 60, 40, 3)
  expect tab.has_text(css("main"), warning)
  for along in [60, 160, 300] {
    aim(tab, along, 30)
    tab.click("Flag a vent")
  }

  bury(tab, 200, 20)
  expect text_of(tab, ".won small") == "3 of 3 flagged to within 20 cm"
}
