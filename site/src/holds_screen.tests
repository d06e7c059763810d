import json
import test_tabs { css, open_tab }
import ./helpers
import ./page_helpers {
  agree_to_carry_on, enter, fill_in_record, headline, hold_set, open_small_stock, open_with_a_hold,
  save_elsewhere, saved_stock, saved_text, sell_hold, show_holds,
}

with test_tabs

test "with nothing held, the page leads back to the search" {
  tab = open_small_stock()
  tab.click("Held (0)")
  tab.click("Find a set")
  expect headline(tab) == "2 full sets of 3 × Kestrel 60"
}

test "each hold keeps the limits that it was found with, and the newest comes first" {
  tab = open_small_stock()
  hold_set(tab, 2, "Ada")
  enter(tab, "Capacity spread", "0.3")
  hold_set(tab, 1, "Ben")
  tab.click("Held (2)")
  expect tab.is_visible("2 sets held, with 6 modules in all")
  expect tab.texts(css(".hold h3")) == ["Ben", "Ada"]
  expect tab.texts(css(".hold p"))[0] == "Hold 2 · 3 × Kestrel 60 · Mar 1, 2027"
  expect tab.texts(css(".used")) == ["0.2 of 0.3", "0.03 of 0.10", "1.0 of 1.0", "0.05 of 0.10"]
}

test "releasing asks about that set's customer first, and brings back only that set" {
  tab = open_small_stock()
  hold_set(tab, 1, "Ada")
  hold_set(tab, 1, "Ben")
  tab.click("Held (2)")
  tab.click("Release hold 1")
  expect tab.texts(css("dialog h2")) == ["Release the set for Ada?"]
  tab.click("Cancel")
  tab.click("Release hold 2")
  expect tab.texts(css("dialog h2")) == ["Release the set for Ben?"]
  tab.click("Release the set")
  expect tab.texts(css(".hold h3")) == ["Ada"]
  tab.click("Find sets")
  expect tab.texts(css(".set .range")) == ["45.0–46.0 Ah", "1.80–1.85 mΩ"]
}

test "a yes to releasing one customer's set doesn't release another's that has its number" {
  first = open_small_stock()
  hold_set(first, 1, "Ada")
  first.click("Held (1)")
  first.click("Release hold 1")

  // Once the saved data is cleared or spoiled, holds are numbered from 1 again.
  left = each(none, some("nonsense"))
  first.store(:unsent, "warehouse", left)
  second = open_tab("/")
  if left is not none { agree_to_carry_on(second) }
  hold_set(second, 1, "Ben")
  first.click("Release the set")
  expect first.texts(css(".hold h3")) == ["Ben"]
  expect first.is_visible("The set for Ada is no longer held, so nothing was released.")
}

test "selling asks first, and then the set's modules leave the search and the map for good" {
  set_time_limit(120s)
  tab = open_with_a_hold()
  hold_set(tab, 1, "Ben")
  before = saved_text(tab)
  show_holds(tab)
  tab.click("Sell hold 1")
  expect tab.texts(css("dialog h2")) == ["Sell the set to Ada?"]
  expect tab.has_text(css("dialog"), "This can't be undone.")
  tab.click("Cancel")
  expect saved_text(tab) == before

  sell_hold(tab, 1)
  expect tab.is_visible("Sold 3 modules to Ada.") and tab.texts(css(".hold h3")) == ["Ben"]
  tab.click("Release hold 2")
  tab.click("Release the set")
  tab.reload()
  expect headline(tab) == "1 full set of 3 × Kestrel 60"
  expect tab.texts(css(".tally")) == ["6 modules qualify: 3 in sets, and 3 left over."]
  expect tab.count(css(".dot")) == 8 and tab.count(css("[data-tip^=KE-0001]")) == 0
  hold_set(tab, 1, "Cy")
  show_holds(tab)
  expect tab.texts(css(".hold p")) == ["Hold 3 · 3 × Kestrel 60 · Mar 1, 2027"]
}

// What the clerk has left open while another tab sells the set.
type Pending = release | sale | held_form | damage_question

test "nothing that was left open undoes or repeats a sale, even if the tab was frozen" {
  set_time_limit(120s)
  tab = open_with_a_hold()
  pending = each(Pending.all)
  match pending {
    :release | :sale => {
      show_holds(tab)
      tab.click(if pending == :sale { "Sell hold 1" } else { "Release hold 1" })
    }
    :held_form | :damage_question => fill_in_record(tab, "KE-0002", [("Damage", "Swollen")])
  }

  if pending == :damage_question { tab.click("Save") }
  var stock = saved_stock(tab)
  expect stock.sell(copy stock.holds[0], helpers.today)
  save_elsewhere(tab, stock, is_heard: each(true, false))
  (button, answer) = match pending {
    :release => ("Release the set", "no longer held, so nothing was released")
    :sale => ("Sell the set", "no longer held, so nothing was sold")
    :held_form => ("Save", "has just been sold, so nothing was done")
    :damage_question => ("Note it and release the set", "has just been sold, so nothing was done")
  }

  tab.click(button)
  expect tab.screen().contains(answer) and saved_text(tab) == json.encode(stock)
}

test "a yes sells nothing if another tab has noted damage on the set since the question" {
  set_time_limit(120s)
  (first, second) = (open_with_a_hold(), open_tab("/"))
  show_holds(first)
  first.click("Sell hold 1")
  fill_in_record(second, "KE-0002", [("Damage", "Swollen")])
  second.click("Save")
  second.click("Note it and release the set")
  before = saved_text(first)
  first.click("Sell the set")
  expect first.is_visible("The set for Ada is no longer held, so nothing was sold.")
  expect saved_text(first) == before
}
