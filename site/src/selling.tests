// Selling a held set, and what the rest of the page then does with its modules.
import json
import test_tabs { css, open_tab, role, wait }
import ./helpers
import ./page_helpers {
  download_pick_list, fill_in_record, headline, hold_set, open_small_stock, open_with_a_hold,
  save_elsewhere, saved_stock, saved_text, sell_hold, show_holds,
}

with test_tabs

test "selling asks first, and then the set's modules leave the search and the map for good" {
  set_time_limit(120s)
  tab = open_with_a_hold()
  hold_set(tab, 1, "Ben")
  before = saved_text(tab)
  show_holds(tab)
  tab.click("Sell hold 1")
  expect tab.texts(css("dialog h2")) == ["Sell the set to Ada?"]
  expect tab.has_text(css("dialog"), "This can't be undone.")
  tab.click("Cancel")
  expect saved_text(tab) == before

  sell_hold(tab, 1)
  expect tab.is_visible("Sold 3 modules to Ada.") and tab.texts(css(".hold h3")) == ["Ben"]
  tab.click("Release hold 2")
  tab.click("Release the set")
  tab.reload()
  expect headline(tab) == "1 full set of 3 × Kestrel 60"
  expect tab.texts(css(".tally")) == ["6 modules qualify: 3 in sets, and 3 left over."]
  expect tab.count(css(".dot")) == 8 and tab.count(css("[data-tip^=KE-0001]")) == 0
  hold_set(tab, 1, "Cy")
  show_holds(tab)
  expect tab.texts(css(".hold p")) == ["Hold 3 · 3 × Kestrel 60 · Mar 1, 2027"]
}

test "a sold module's record names its customer, can be filtered for, and can't be edited" {
  set_time_limit(120s)
  tab = open_with_a_hold()
  hold_set(tab, 1, "Ben")
  sell_hold(tab, 1)
  tab.click("Test records")
  expect tab.texts(css("tbody td:nth-child(3)"))[..4]
    == ["Sold Ada", "Sold Ada", "Sold Ada", "Held Ben"]
  expect not tab.is_visible("Edit KE-0003") and tab.is_visible("Edit KE-0004")
  if each(true, false) {
    tab.type(css("input[type=search]"), "Ada")
  } else {
    tab.click("Filter by Status")
    tab.click(role(:checkbox, "Sold"))
  }

  expect tab.texts(css("tbody td:first-child")) == ["KE-0001", "KE-0002", "KE-0003"]
}

test "the sales are listed, last sold first, each with its hold's number and its own date" {
  set_time_limit(120s)
  tab = open_with_a_hold()
  hold_set(tab, 1, "Ben")
  tab.click("Sold (0)")
  expect tab.has_text(css(".empty"), "No sets have been sold.")
  sell_hold(tab, 2)
  expect tab.is_visible("Held (1)") and tab.is_visible("Sold (1)")
  tab.close()
  wait(24h)
  later = open_tab("/")
  sell_hold(later, 1)
  later.click("Sold (2)")
  expect later.is_visible("2 sets sold, with 6 modules in all")
  expect later.texts(css(".hold h3")) == ["Ada", "Ben"]
  expect later.texts(css(".hold p"))
    == ["Sale 1 · 3 × Kestrel 60 · Mar 2, 2027", "Sale 2 · 3 × Kestrel 60 · Mar 1, 2027"]
  expect later.texts(css(".used")) == ["0.2 of 1.0", "0.03 of 0.10", "1.0 of 1.0", "0.05 of 0.10"]
  expect later.texts(css(".hold button")) == ["Pick list", "Pick list"]
}

test "a sale has the pick list and the CSV that its hold had" {
  tab = open_with_a_hold()
  show_holds(tab)
  held = download_pick_list(tab, "hold 1")
  sell_hold(tab, 1)
  tab.click("Sold (1)")
  expect download_pick_list(tab, "sale 1") == held and tab.downloads().size == 2
  expect held.rows[0] == "Ada,KE-0001,A-01,50.0,1.50"
}

// What the clerk has left open while another tab sells the set.
type Pending = release | sale | held_form | damage_question

test "nothing that was left open undoes or repeats a sale, even if the tab was frozen" {
  set_time_limit(120s)
  tab = open_with_a_hold()
  pending = each(Pending.all)
  match pending {
    :release | :sale => {
      show_holds(tab)
      tab.click(if pending == :sale { "Sell hold 1" } else { "Release hold 1" })
    }
    :held_form | :damage_question => fill_in_record(tab, "KE-0002", [("Damage", "Swollen")])
  }

  if pending == :damage_question { tab.click("Save") }
  var stock = saved_stock(tab)
  expect stock.sell(copy stock.holds[0], helpers.today)
  save_elsewhere(tab, stock, is_heard: each(true, false))
  (button, answer) = match pending {
    :release => ("Release the set", "no longer held, so nothing was released")
    :sale => ("Sell the set", "no longer held, so nothing was sold")
    :held_form => ("Save", "has just been sold, so nothing was done")
    :damage_question => ("Note it and release the set", "has just been sold, so nothing was done")
  }

  tab.click(button)
  expect tab.screen().contains(answer) and saved_text(tab) == json.encode(stock)
}

test "a form that was opened before its module was held isn't saved once that's sold" {
  set_time_limit(120s)
  (first, second) = (open_small_stock(), open_tab("/"))
  fill_in_record(second, "KE-0002", [("Damage", "Swollen")])
  hold_set(first, 1, "Ada")
  sell_hold(first, 1)
  before = saved_text(first)
  second.click("Save")
  expect second.has_text(css("dialog .alert"), "has just been sold") and saved_text(first) == before
}

test "a yes sells nothing if another tab has noted damage on the set since the question" {
  set_time_limit(120s)
  (first, second) = (open_with_a_hold(), open_tab("/"))
  show_holds(first)
  first.click("Sell hold 1")
  fill_in_record(second, "KE-0002", [("Damage", "Swollen")])
  second.click("Save")
  second.click("Note it and release the set")
  before = saved_text(first)
  first.click("Sell the set")
  expect first.is_visible("The set for Ada is no longer held, so nothing was sold.")
  expect saved_text(first) == before
}
