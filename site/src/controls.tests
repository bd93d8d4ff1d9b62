import test_tabs { css }
import ./player { aim, flag, open_slope, probe, probe_button, text_of }

with test_tabs

test "a probe spends one reading, and says what it felt and what that proves" {
  tab = open_slope()
  expect text_of(tab, ".readings-left") == "10 readings left"
  expect text_of(tab, ".finding") == "You haven't probed this spot."
  probe(tab, 200, 35, 20)
  expect text_of(tab, ".readings-left") == "9 readings left" and tab.count(css(".spent")) == 1
  expect text_of(tab, ".finding")
    == "You felt 34.9° at 20:00. The steady heat here is 31.7° to 33.7°. It may be safe, depending on how strong the sun is. Measure the sun to learn its low and high."
  probe(tab, 200, 35, 8)
  expect text_of(tab, ".finding")
    == "You felt 32.1° at 08:00. The steady heat here is 33.5°. An egg would be safe all day. Over a day it runs from 32.1° to 34.9°. That's 0.1° to spare."
}

test "a repeated probe asks first, costs a reading and feels the same" {
  tab = open_slope()
  probe(tab, 100, 50, 5)
  tab.click(probe_button)
  tab.click("Cancel")
  expect text_of(tab, ".readings-left") == "9 readings left"
  tab.click(probe_button)
  tab.click("Probe again")
  expect text_of(tab, ".readings-left") == "8 readings left"
  expect text_of(tab, ".finding").starts_with("You felt 28.9° at 05:00.")
}

test "Probe is disabled once the readings have run out" {
  tab = open_slope()
  for hour in 0..10 {
    expect tab.is_enabled(probe_button)
    probe(tab, 100, 50, hour)
  }

  expect text_of(tab, ".readings-left") == "0 readings left" and tab.is_disabled(probe_button)
}

test "the aim rides over thin ash, and comes back to its depth" {
  tab = open_slope()
  aim(tab, 200, 70)
  tab.type("Along", "0")
  expect tab.value("Depth") == "60"
  tab.type("Along", "210")
  expect tab.value("Depth") == "70"
}

test "a spot that has just felt too hot isn't called too cold" {
  tab = open_slope("5-77")
  probe(tab, 400, 5, 14)
  expect text_of(tab, ".finding")
    == "You felt 37.9° at 14:00. The steady heat here is 22.5° to 31.8°. It gets both too hot and too cold for an egg. Measure the sun to learn its low and high."
}

test "of two flags that are equally near, the one that was planted first is moved" {
  tab = open_slope("2-4821")
  for along in [270, 130] { flag(tab, along, 30) }
  aim(tab, 200, 30)
  tab.click("Move flag here")
  offers = [130, 200, 270].map(along => {
    aim(tab, along, 30)
    text_of(tab, ".actions button:nth-child(2)")
  })

  expect offers == ["Remove flag", "Remove flag", "Move flag here"]
}
