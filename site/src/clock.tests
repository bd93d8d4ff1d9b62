// Laying Day's clock, on the page.
import test_tabs { BrowserTab, css, wait }
import ./player {
  aim, bury_an_egg, choose_hour, crash, open_slope, probe, probe_button, refusal, slider, text_of,
}

with test_tabs

fn progress(tab: BrowserTab) -> Text {
  text_of(tab, ".readings-left, .clock strong, .clock small, .probe")
}

fn expect_probe_refused(tab: BrowserTab, hour: Int, reason: Str) {
  left = text_of(tab, ".readings-left")
  probe(tab, 200, 5, hour)
  expect text_of(tab, ".reasons") == reason and tab.has_text(refusal, reason)
  expect text_of(tab, ".now") == "{hour.zero_pad(2)}:00" and tab.count(css("dialog")) == 0
  expect text_of(tab, ".readings-left") == left
}

test "a probe uses up its hour and those before, in every tab and after a reload or a crash" {
  set_time_limit(120s)
  (tab, watching) = (open_slope("6-1"), open_slope("6-1"))
  expect progress(tab) == "14 readings left | It's 06:00 | 24 hours left | Probe at 06:00"
  aim(tab, 200, 5)
  tab.double_click(probe_button)
  expect progress(tab) == "13 readings left | It's 07:00 | 23 hours left | Probe at 07:00"
  expect text_of(tab, ".finding")
    .starts_with("You felt {text_of(tab, "tbody td:nth-child(5)")} at 06:00.")
  probe(tab, 200, 5, 14)
  expect text_of(tab, ".finding").contains("° at 14:00.") and text_of(tab, ".reasons") == ""
  expect text_of(tab, ".sun") == "Sun at the surface: ±9°"

  seen = match each("here", "watching", "opened", "reloaded", "crashed") {
    "watching" => watching
    "opened" => open_slope("6-1")
    "reloaded" => {
      tab.reload()
      tab
    }
    "crashed" => {
      crash(tab)
      tab
    }
    else => tab
  }

  expect progress(seen) == "12 readings left | It's 15:00 | 15 hours left | Probe at 15:00"
  expect_probe_refused(seen, 10, "10:00 has passed, so you can look but not probe. It's 15:00.")
  expect_probe_refused(seen, 14, "14:00 has passed, so you can look but not probe. It's 15:00.")
}

test "on Laying Day, a double tap on Probe takes one reading" {
  tab = open_slope("6-1", touch_screen: (1280, 800))
  tab.tap(probe_button)
  tab.tap(probe_button)
  expect tab.is_visible("13 readings left")
  wait(1s)
  tab.tap(probe_button)
  expect tab.is_visible("12 readings left")
}

test "a wait that leaves as many hours as readings isn't questioned" {
  tab = open_slope("6-2")
  probe(tab, 200, 5, 16)
  expect progress(tab) == "13 readings left | It's 17:00 | 13 hours left | Probe at 17:00"
}

test "a wait that leaves fewer hours than readings asks first, and 05:00 ends the day" {
  set_time_limit(120s)
  tab = open_slope("6-3")
  probe(tab, 200, 5, 17)
  expect tab.is_visible("Wait until 17:00?")
  expect tab.is_visible("After that probe you'd have 13 readings, and only 12 hours to probe in.")
  tab.click("Cancel")
  expect progress(tab) == "14 readings left | It's 06:00 | 24 hours left | Probe at 17:00"
  probe(tab, 200, 5, 17)
  tab.click("Wait and probe")
  tab.click("Probe at 18:00")
  expect progress(tab) == "12 readings left | It's 19:00 | 11 hours left | Probe at 19:00"
  probe(tab, 200, 5, 5)
  expect tab.is_visible("That probe would end the day, with 11 readings unused.")
  tab.click("Wait and probe")
  expect progress(tab) == "11 readings left | The day is over | 0 hours left | Probe at 05:00"
  for hour in [5, 6, 0] {
    choose_hour(tab, hour)
    tab.press("p")
    expect tab.is_disabled(probe_button) and tab.is_visible("11 readings left")
    expect text_of(tab, ".reasons") == "The day is over. You can still place flags and eggs."
  }

  tab.click("Flag a vent")
  bury_an_egg(tab, 200, 20)
  expect text_of(tab, ".tallies p") == "1 of 2 vents flagged | 2 eggs left"
}

test "the day runs on past midnight, and only the quiet hours to come are offered" {
  set_time_limit(120s)
  tab = open_slope("6-4")
  aim(tab, 200, 35)
  expect text_of(tab, ".quiet") == "It adds nothing at 14:00 and 02:00"
  probe(tab, 200, 35, 23)
  tab.click("Wait and probe")
  expect progress(tab) == "13 readings left | It's 00:00 | 6 hours left | Probe at 00:00"
  expect_probe_refused(tab, 22, "22:00 has passed, so you can look but not probe. It's 00:00.")
  expect_probe_refused(tab, 7, "07:00 has passed, so you can look but not probe. It's 00:00.")
  aim(tab, 200, 35)
  expect text_of(tab, ".quiet") == "It adds nothing at 02:00"
  tab.click("02:00")
  tab.click("Probe at 02:00")
  tab.click("Wait and probe")
  expect text_of(tab, ".quiet") == "The hours when it adds nothing here have passed."
}

test "the chart starts at 06:00, and it and the clock show which hours are gone" {
  tab = open_slope("6-1")
  expect tab.count(css(".gone")) == 0
    and text_of(tab, ".hours span") == "06:00 | 12:00 | 18:00 | 00:00"
  probe(tab, 200, 5, 14)
  expect tab.count(css(".clock .gone")) == 9
  expect tab.name_of(css(".clock [role=img]")) == "06:00 to 14:00 are gone"
  (plot, dot) = (tab.bounding_box(css(".plot")), tab.bounding_box(css(".dot")))
  hour = plot.width / 24.0
  expect tab.bounding_box(css(".plot .gone")).width.is_near(9.0 * hour, 1.0)
  expect tab.bounding_box(css(".now")).x.is_near(plot.x + 9.0 * hour, 1.0)
  expect (dot.x + dot.width / 2.0).is_near(plot.x + 8.0 * hour, 1.0)

  // This depth is warmest at 14:00, a third of the way through the day.
  tops = (tab.attribute(css(".plot polygon"), "points") else "").words()
    .list()[..73]
    .map(point => point.cut(',').1?.to_float() else 100.0)
  expect tops[24] == tops.min()
}

test "a wait is refused if another tab has used its hour in the meantime" {
  (tab, other) = (open_slope("6-1"), open_slope("6-1"))
  probe(tab, 200, 5, 20)
  probe(other, 100, 5, 20)
  other.click("Wait and probe")
  tab.click("Wait and probe")
  expect text_of(tab, "tbody td:nth-child(2)") == "1.0 m"
  expect tab.is_visible("20:00 has passed, so you can look but not probe. It's 21:00.")
}

test "the keys step through the day in order, and each slope has its own time" {
  tab = open_slope("6-1")
  tab.press(",")
  expect text_of(tab, ".now") == "06:00"
  for key in ["p", "p"] { tab.press(key) }
  expect progress(tab) == "12 readings left | It's 08:00 | 22 hours left | Probe at 08:00"
  for _ in 0..23 { tab.press(".") }
  expect text_of(tab, ".now") == "05:00"
  tab.click("New slope")
  expect progress(tab) == "14 readings left | It's 06:00 | 24 hours left | Probe at 06:00"
  tab.back()
  expect text_of(tab, ".now") == "08:00"
}

test "both sliders keep the chosen hour on the way between Laying Day and another level" {
  tab = open_slope("6-1")
  tab.resize(390, 800)
  probe(tab, 200, 5, 1)
  tab.click("Wait and probe")
  tab.click("Warm Bank, 0 of 3 feathers")
  expect (tab.value("Time"), tab.value("Hour")) == ("2", "2") and tab.count(css(".clock")) == 0
  tab.back()
  expect (tab.value("Time"), tab.value(slider("Hour"))) == ("26", "26")
}

test "a screen reader is told which hours are gone, from none to all but the last" {
  hours = css(".clock [role=img]")
  tab = open_slope("6-1")
  expect tab.name_of(hours) == "No hour is gone"
  probe(tab, 200, 30, 6)
  expect tab.name_of(hours) == "06:00 is gone"
  probe(tab, 200, 30, 4)
  expect tab.is_visible("After that probe you'd have 12 readings, and only 1 hour to probe in.")
  tab.click("Wait and probe")
  expect tab.name_of(hours) == "06:00 to 04:00 are gone"
  expect text_of(tab, ".clock strong, .clock small") == "It's 05:00 | 1 hour left"
}
