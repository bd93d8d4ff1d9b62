// Which slope the page is on, when a player comes back to it.
import test_tabs { BrowserTab, css, wait }
import ./player { aim, bury_and_skip, open_after_crash, open_slope, probe, probe_button }

with test_tabs

test "after a crash, the bare address opens the slope of the last move, and a link its own" {
  tab = open_slope("3-5")
  probe(tab, 200, 20, 5)
  open_after_crash(tab, "/", () => wait(1s))
  expect tab.address() == "/?slope=3-5" and tab.is_visible("10 readings left")
  open_after_crash(tab, "/?slope=1-1", () => wait(1s))
  expect tab.address() == "/?slope=1-1"
}

test "an address that names no slope ends on that of the last move, whatever a crash had left" {
  set_time_limit(120s)
  tab = open_slope("2-7")
  tab.click("Flag a vent")
  older = tab.stored(:unsent, "journal")
  tab.visit("/?slope=3-5")
  tab.click(probe_button)
  newest = tab.stored(:unsent, "journal")
  tab.visit("/?slope=4-0")

  for left in [none, older, newest] {
    for address in ["/", "/?slope=banana"] {
      tab.store(:unsent, "journal", left, is_heard: false)
      tab.visit(address)

      // Looking around isn't a move.
      aim(tab, 100, 20)
      tab.store(:unsent, "journal", newest)
      expect tab.address() == "/?slope=3-5" and tab.is_visible("10 readings left")

      // The slope that stood in has left nothing in the history.
      tab.back()
      expect tab.address() == "/?slope=4-0"
    }
  }
}

type Choice = link | new_slope | other_level | same_level | back | probe | flag | bury | other_tab

fn choose(tab: BrowserTab, choice: Choice) {
  match choice {
    :link => tab.visit(tab.address())
    :new_slope => tab.click("New slope")
    :other_level => tab.click("Thin Ash, 0 of 3 feathers")
    :same_level => tab.click("Warm Bank, 0 of 3 feathers")
    :back => {
      tab.click("New slope")
      tab.back()
    }
    :probe => tab.click(probe_button)
    :flag => tab.click("Flag a vent")
    :bury => bury_and_skip(tab, 200, 35)
    :other_tab => {
      address = tab.address()
      open_slope("2-7").click(probe_button)
      expect tab.address() == address
    }
  }
}

test "a player who has chosen a slope or made a move is left where they are" {
  set_time_limit(120s)
  tab = open_slope("3-5")
  tab.click(probe_button)
  var chosen = ""
  open_after_crash(tab, "/", () => {
    choose(tab, Choice.all[each(0..Choice.all.size)])
    chosen = tab.address()
  })

  wait(1s)
  expect tab.address() == chosen and chosen != "/?slope=3-5"
}

test "after a crash, a move that there was no room to save also leaves a player where they are" {
  tab = open_slope("3-5")
  tab.click(probe_button)
  var chosen = ""
  open_after_crash(tab, "/", () => {
    tab.set_storage_full(true)
    tab.click(probe_button)
    tab.set_storage_full(false)
    chosen = tab.address()
  })

  wait(1s)
  expect tab.address() == chosen and chosen != "/?slope=3-5"
}

test "returning to the last slope calls off a burial that was meant for another" {
  tab = open_slope("3-5")
  tab.click(probe_button)
  open_after_crash(tab, "/", () => {
    tab.click("Bury the egg")
    expect tab.is_visible("Bury it")
  })

  expect tab.address() == "/?slope=3-5"
  expect not tab.is_visible("Bury it") and tab.count(css(".controls")) == 1
}
