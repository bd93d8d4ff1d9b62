// What the page does with a journal that it can't read.
import test_tabs { css }
import ./player { bury, open_slope, probe, text_of }

with test_tabs

const notice = "Your saved games couldn't be read, so the page has started afresh."

test "feathers that can't be read aren't lost without a word" {
  tab = open_slope()
  bury(tab, 200, 35)
  tab.store(:unsent, "journal", "not a journal")
  tab.reload()
  expect tab.is_visible(notice) and tab.count(css("nav .won")) == 0
  probe(tab, 100, 50, 5)
  tab.reload()
  expect text_of(tab, ".toast") == "" and tab.is_visible("9 readings left")
}
