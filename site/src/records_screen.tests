import test_tabs { css, role }
import ./page_helpers { column_of, hold_set, open_small_stock, open_with_a_hold, sell_hold }

with test_tabs

test "each record shows its readings and its status, and a held one's readings are locked" {
  tab = open_small_stock()
  hold_set(tab, 1, "Ada")
  tab.click("Test records")
  expect column_of(tab, 3)[2..4] == ["Held Ada", "Available"]
  expect column_of(tab, 3)[9..11] == ["Damaged Swollen", "Untested"]
  expect column_of(tab, 4)[..2] == ["50.0", "50.1"] and column_of(tab, 5)[..2] == ["1.50", "1.53"]
  for (name, is_held) in [("KE-0003", true), ("KE-0004", false)] {
    tab.click("Edit {name}")
    expect tab.is_disabled("Measured capacity, Ah") == is_held
    expect tab.is_disabled("Internal resistance, mΩ") == is_held
    tab.click("Cancel")
  }
}

test "a sold module's record names its customer, can be filtered for, and can't be edited" {
  set_time_limit(120s)
  tab = open_with_a_hold()
  hold_set(tab, 1, "Ben")
  sell_hold(tab, 1)
  tab.click("Test records")
  expect tab.texts(css("tbody td:nth-child(3)"))[..4]
    == ["Sold Ada", "Sold Ada", "Sold Ada", "Held Ben"]
  expect not tab.is_visible("Edit KE-0003") and tab.is_visible("Edit KE-0004")
  if each(true, false) {
    tab.type(css("input[type=search]"), "Ada")
  } else {
    tab.click("Filter by Status")
    tab.click(role(:checkbox, "Sold"))
  }

  expect tab.texts(css("tbody td:first-child")) == ["KE-0001", "KE-0002", "KE-0003"]
}
