import test_tabs { css, open_tab, wait }
import ./page_helpers { agree_to_carry_on, hold_set, holds_and_records }

with test_tabs

test "the sample stock gets older between visits" {
  tab = open_tab("/")
  expect tab.texts(css(".age"))[0] == "379 days in stock on average"
  tab.close()
  wait(48h)
  expect open_tab("/").texts(css(".age"))[0] == "381 days in stock on average"
}

test "a tab that's opened a day later has the same records, whatever had been saved" {
  first = open_tab("/")
  left = each(none, some("nonsense"))
  first.store(:unsent, "warehouse", left)
  if each(false, true) {
    if left is not none { agree_to_carry_on(first) }
    hold_set(first, 1, "Ben")
  }

  wait(25h)
  expect holds_and_records(open_tab("/")) == holds_and_records(first)
}
