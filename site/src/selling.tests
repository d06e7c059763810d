// Selling a held set, and what the rest of the page then does with its modules.
import json
import test_tabs { BrowserTab, css, open_tab, role }
import ./helpers
import ./page_helpers {
  headline, hold_set, open_small_stock, save_elsewhere, sell_hold, show_holds,
}
import ./warehouse { Warehouse }

with test_tabs

fn open_with_a_hold() -> BrowserTab {
  tab = open_small_stock()
  hold_set(tab, 1, "Ada")
  tab
}

fn saved(tab: BrowserTab) -> Text { tab.stored(:unsent, "warehouse") else panic("it's saved") }

fn choose_swollen(tab: BrowserTab) {
  tab.click("Test records")
  tab.click("Edit KE-0002")
  tab.type("Damage", "Swollen")
}

test "selling asks first, and then the set's modules leave the search and the map for good" {
  set_time_limit(120s)
  tab = open_with_a_hold()
  hold_set(tab, 1, "Ben")
  before = saved(tab)
  show_holds(tab)
  tab.click("Sell hold 1")
  expect tab.texts(css("dialog h2")) == ["Sell the set to Ada?"]
  expect tab.has_text(css("dialog"), "This can't be undone.")
  tab.click("Cancel")
  expect saved(tab) == before

  sell_hold(tab, 1)
  expect tab.is_visible("Sold 3 modules to Ada.") and tab.texts(css(".hold h3")) == ["Ben"]
  tab.click("Release hold 2")
  tab.click("Release the set")
  tab.reload()
  expect headline(tab) == "1 full set of 3 × Kestrel 60"
  expect tab.texts(css(".tally")) == ["6 modules qualify: 3 in sets, and 3 left over."]
  expect tab.count(css(".dot")) == 8 and tab.count(css("[data-tip^=KE-0001]")) == 0
  hold_set(tab, 1, "Cy")
  show_holds(tab)
  expect tab.texts(css(".hold p")) == ["Hold 3 · 3 × Kestrel 60 · Mar 1, 2027"]
}

test "a sold module's record names its customer, can be filtered for, and can't be edited" {
  tab = open_with_a_hold()
  hold_set(tab, 1, "Ben")
  sell_hold(tab, 1)
  tab.click("Test records")
  expect tab.texts(css("tbody td:nth-child(3)"))[..4]
    == ["Sold Ada", "Sold Ada", "Sold Ada", "Held Ben"]
  expect not tab.is_visible("Edit KE-0003") and tab.is_visible("Edit KE-0004")
  if each(true, false) {
    tab.type(css("input[type=search]"), "Ada")
  } else {
    tab.click("Filter by Status")
    tab.click(role(:checkbox, "Sold"))
  }

  expect tab.texts(css("tbody td:first-child")) == ["KE-0001", "KE-0002", "KE-0003"]
}

// What the clerk has left open while another tab sells the set.
type Pending = release | sale | held_form | damage_question

test "nothing that was left open undoes or repeats a sale, even if the tab was frozen" {
  set_time_limit(120s)
  tab = open_with_a_hold()
  pending = each(Pending.all)
  match pending {
    :release | :sale => {
      show_holds(tab)
      tab.click(if pending == :sale { "Sell hold 1" } else { "Release hold 1" })
    }
    :held_form | :damage_question => choose_swollen(tab)
  }

  if pending == :damage_question { tab.click("Save") }
  var stock = json.decode<Warehouse>(saved(tab))
  expect stock.sell(copy stock.holds[0], helpers.today)
  save_elsewhere(tab, stock, is_heard: each(true, false))
  (button, answer) = match pending {
    :release => ("Release the set", "no longer held, so nothing was released")
    :sale => ("Sell the set", "no longer held, so nothing was sold")
    :held_form => ("Save", "has just been sold, so nothing was done")
    :damage_question => ("Note it and release the set", "has just been sold, so nothing was done")
  }

  tab.click(button)
  expect tab.screen().contains(answer) and saved(tab) == json.encode(stock)
}

test "a form that was opened before its module was held isn't saved once that's sold" {
  (first, second) = (open_small_stock(), open_tab("/"))
  choose_swollen(second)
  hold_set(first, 1, "Ada")
  sell_hold(first, 1)
  before = saved(first)
  second.click("Save")
  expect second.has_text(css("dialog .alert"), "has just been sold") and saved(first) == before
}

test "a yes sells nothing if another tab has noted damage on the set since the question" {
  (first, second) = (open_with_a_hold(), open_tab("/"))
  show_holds(first)
  first.click("Sell hold 1")
  choose_swollen(second)
  second.click("Save")
  second.click("Note it and release the set")
  before = saved(first)
  first.click("Sell the set")
  expect first.is_visible("The set for Ada is no longer held, so nothing was sold.")
  expect saved(first) == before
}
