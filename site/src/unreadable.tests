// What the page does with a journal that it can't read.
import test_tabs { TabStorageArea, css, wait }
import ./player { bury_and_skip, canvas, notices, open_slope, probe, probe_button }

with test_tabs

const notice = "Your saved games couldn't be read, so the page has started afresh."

test "feathers that can't be read aren't lost without a word" {
  tab = open_slope()
  bury_and_skip(tab, 200, 35)
  tab.store(:unsent, "journal", "not a journal")
  tab.reload()
  expect tab.is_visible(notice) and tab.count(css("nav .won")) == 0
  probe(tab, 100, 50, 5)
  tab.reload()
  expect notices(tab) == "" and tab.is_visible("9 readings left")
}

const one_feather = `{"best":{"bank":1}}`

test "the page tells of a damaged journal, whatever the damage and wherever it was saved" {
  set_time_limit(120s)
  tab = open_slope()
  expect notices(tab) == ""
  damaged = [
    "",
    "null",
    "[]",
    `{"best":{"bank":1`,
    `{"best":{"bank":"one"}}`,
    `{"visits":[{"address":{"level":"moon","seed":1},"probes":[],"flags":[]}]}`,
    `{"visits":[{"address":{"level":"bank","seed":1},"probes":[],"flags":[401]}]}`,
  ]

  area = each(TabStorageArea.local, :unsent)
  for text in damaged {
    tab.store(area, "journal", text, is_heard: false)
    tab.reload()
    expect tab.is_visible(notice)
  }

  tab.store(area, "journal", one_feather, is_heard: false)
  tab.reload()
  expect notices(tab) == "" and tab.count(css("nav .won")) == 1
}

test "what the first page saved matters only if it has to stand in" {
  tab = open_slope()
  tab.store(:local, "journal", "not a journal", is_heard: false)
  tab.store(:unsent, "journal", one_feather, is_heard: false)
  tab.reload()
  expect notices(tab) == "" and tab.count(css("nav .won")) == 1

  tab.store(:local, "journal", one_feather, is_heard: false)
  tab.store(:unsent, "journal", "not a journal", is_heard: false)
  tab.reload()
  expect tab.is_visible(
    "Your saved games couldn't be read, so the page has started afresh from an older copy."
  )
  expect tab.count(css("nav .won")) == 1
}

test "the notice of an unreadable journal stays until it's dismissed or a move is made, saved or not" {
  set_time_limit(120s)
  tab = open_slope()
  tab.set_frame_rate(1)
  tab.resize(390, 750)
  tab.store(:unsent, "journal", "not a journal", is_heard: false)
  tab.reload()
  tab.click("New slope")
  tab.click("Bury the egg")
  tab.click("Cancel")
  wait(1m)
  tab.scroll_by(canvas, 0.0, 2000.0)
  box = tab.bounding_box(css(".toast", showing: notice))
  expect 0.0 <= box.y and box.y + box.height <= 750.0

  match each("dismiss", "probe", "flag", "bury", "no room") {
    "dismiss" => tab.click("Dismiss")
    "probe" => tab.click(probe_button)
    "flag" => tab.click("Flag a vent")
    "bury" => bury_and_skip(tab, 200, 35)
    else => {
      tab.set_storage_full(true)
      tab.click(probe_button)
    }
  }

  expect not tab.is_visible(notice)
  tab.click("New slope")
  expect not tab.is_visible(notice)
}

test "the game goes on when the journal is unreadable, or can't be saved" {
  tab = open_slope()
  tab.store(each(TabStorageArea.local, :unsent), "journal", "not a journal")
  tab.reload()
  tab.set_storage_full(true)
  probe(tab, 100, 50, 5)
  probe(tab, 200, 35, 14)
  expect tab.is_visible("8 readings left")
}
