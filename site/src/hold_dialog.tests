import test_tabs { css, open_tab, role }
import ./page_helpers {
  ask_for_threes, enter, fill_in_record, headline, hold_set, open_small_stock, open_with_a_delivery,
  problem, replace_stock_elsewhere, saved_stock,
}

with test_tabs

test "a set's modules are listed before it's held, and canceling holds nothing" {
  tab = open_small_stock()
  tab.click(each("Hold set 2", css(".flag", text: "2")))
  expect tab.texts(css("dialog td:first-child")) == ["KE-0004", "KE-0005", "KE-0006"]
  expect tab.texts(css("dialog td"))[..5] == ["KE-0004", "A-01", "45.0", "1.80", "2026-05-05"]
  tab.type("Customer", "Ada")
  tab.click("Cancel")
  expect headline(tab) == "2 full sets of 3 × Kestrel 60"
}

test "a held set's modules leave every other search, even after a reload" {
  tab = open_small_stock()
  hold_set(tab, 2, " Ada ")
  expect tab.is_visible("Held 3 modules for Ada.")
  expect tab.texts(css(".set .range")) == ["50.0–50.2 Ah", "1.50–1.53 mΩ"]
  expect tab.count(css(".dot .held")) == 3
  tab.reload()
  enter(tab, "Modules in a set", "2")
  expect tab.texts(css(".tally")) == ["6 modules qualify: 4 in sets, and 2 left over."]
}

test "a hold needs a customer, and sorting the table doesn't make one" {
  tab = open_small_stock()
  tab.click("Hold set 1")
  enter(tab, "Customer", "  ")
  expect tab.is_disabled("Hold this set")
  tab.type("Customer", "Ada")
  tab.click(role(:button, "mΩ"))
  expect tab.texts(css("dialog td:first-child")) == ["KE-0001", "KE-0003", "KE-0002"]
}

test "of two tabs that have the same set open, only the first can hold it" {
  (first, second) = (open_small_stock(), open_tab("/"))
  ask_for_threes(second)
  second.click("Hold set 1")
  second.type("Customer", "Ben")
  hold_set(first, 1, "Ada")
  second.click("Hold this set")
  expect second.has_text(css("dialog .alert"), "has just been held")
  second.click("Cancel")
  expect headline(first) == "1 full set of 3 × Kestrel 60" and headline(second) == headline(first)
}

test "the count falls by one with each hold, down to none" {
  tab = open_tab("/")
  for left in reverse 0..tab.count(css(".set")) {
    hold_set(tab, left + 1, "Ada")
    expect tab.count(css(".set")) == left
  }

  expect headline(tab) == "0 full sets of 12 × Kestrel 60"
}

test "double clicks hold just one set" {
  tab = open_small_stock()
  tab.double_click("Hold set 1")
  tab.type("Customer", "Ada")
  tab.double_click("Hold this set")
  expect tab.is_visible("Held (1)")
}

test "the clerk is told if a hold couldn't be saved" {
  tab = open_small_stock()
  tab.set_storage_full(true)
  hold_set(tab, 1, "Ada")
  expect tab.screen().contains("Your changes couldn't be saved")
  expect not tab.is_visible("Held 3 modules for Ada.")
}

test "every module of the largest set is listed" {
  tab = open_tab("/")
  enter(tab, "Modules in a set", "48")
  enter(tab, "Capacity spread", "5")
  enter(tab, "Resistance spread", "0.3")
  tab.click("Hold set 1")
  expect tab.count(css("dialog td:first-child")) == 48
}

test "a save that fails doesn't leave a set held for two customers" {
  first = open_small_stock()
  first.set_storage_full(true)
  hold_set(first, 1, "Ada")
  first.press("escape")
  first.set_storage_full(false)

  second = open_tab("/")
  ask_for_threes(second)
  hold_set(second, 1, "Ben")
  for tab in [first, second] {
    tab.click("Held (1)")
    expect tab.texts(css(".hold h3")) == ["Ben"]
  }
}

test "a set that's open can't be held once one of its modules is another model" {
  set_time_limit(120s)
  (first, second) = (open_with_a_delivery(), open_tab("/"))
  first.click("Hold set 2")
  first.type("Customer", "Ada")
  fill_in_record(second, "N-1", [("Model", "Marlin 75")])
  second.click("Save")
  first.click("Hold this set")
  expect problem(first).contains("given another model") and saved_stock(first).holds.is_empty()
}

test "a made-up set that's left open while its stock is removed stays as shown, and can't be held" {
  tab = open_small_stock()
  tab.click("Hold set 1")
  tab.type("Customer", "Ada")
  stock = replace_stock_elsewhere(tab, each(1, 3))
  expect tab.texts(css("dialog td:nth-child(2)")) == ["A-01", "A-01", "A-01"]
  tab.click("Hold this set")
  expect tab.has_text(css("dialog .alert"), "elsewhere") and saved_stock(tab) == stock
}
