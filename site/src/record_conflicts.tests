// What becomes of an open record form when another tab changes its module, or the module's hold.
import test_tabs { css, open_tab }
import ./modules { Module }
import ./page_helpers {
  ask_for_threes, column_of, correct_elsewhere, fill_in_record, first_booked, hold_set,
  open_adas_module, open_small_stock, open_with_a_delivery, problem, replace_stock_elsewhere,
  save_elsewhere, save_swollen, saved_stock, saved_text, sell_hold, show_holds, small_stock,
}
import ./saving { Trouble }
import ./warehouse { Warehouse }

with test_tabs

test "an open record isn't saved over another tab's hold" {
  (first, second) = (open_small_stock(), open_tab("/"))
  fill_in_record(second, "KE-0001", [])
  hold_set(first, 1, "Ada")
  second.click("Save")
  expect second.has_text(css("dialog .alert"), "has just been held")
}

test "an open record isn't saved over damage that another tab has noted" {
  (first, second) = (open_small_stock(), open_tab("/"))
  fill_in_record(second, "KE-0001", [])
  fill_in_record(first, "KE-0001", [("Damage", "Swollen")])
  first.click("Save")
  second.click("Save")
  expect second.has_text(css("dialog .alert"), "changed elsewhere")
  expect column_of(first, 3)[0] == "Damaged Swollen"
}

test "a record isn't saved over damage that was noted while this tab was frozen" {
  tab = open_small_stock()
  fill_in_record(tab, "KE-0001", [])
  var records = small_stock
  records[0].damage = :swollen
  save_elsewhere(tab, Warehouse(records), is_heard: false)
  tab.type("Measured capacity, Ah", "50.1")
  tab.click("Save")
  expect column_of(tab, 3)[0] == "Damaged Swollen"
  expect tab.has_text(css("dialog .alert"), "changed elsewhere")
}

test "a record that has changed elsewhere is refused for that, even if its new serial is taken" {
  set_time_limit(120s)
  (first, second) = (open_with_a_delivery(), open_tab("/"))
  fill_in_record(first, "N-1", [("Module", "n-2")])
  fill_in_record(second, "N-1", [("Shelf", "F02")])
  second.click("Save")
  first.click("Save")
  expect problem(first) == "This record has just been changed elsewhere. Cancel, and open it again."
  record = saved_stock(first).modules[first_booked]
  expect record.serial() == "N-1" and record.shelf == "F02"
}

test "a correction that can't be saved keeps its entry, and of two tabs only the first makes one" {
  set_time_limit(120s)
  (first, second) = (open_with_a_delivery(), open_tab("/"))
  if each(false, true) { hold_set(first, 2, "Ada") }
  before = saved_stock(first)
  fill_in_record(first, "N-1", [("Shelf", "F02")])
  fill_in_record(second, "N-1", [("Module", "N-10")])
  first.set_storage_full(true)
  first.click("Save")
  expect problem(first) == Trouble.unsaved.message and first.value("Shelf") == "F02"
  expect saved_stock(first) == before
  first.set_storage_full(false)
  first.click("Save")
  second.click("Save")
  expect problem(second).contains("has just been changed elsewhere")
  expect saved_stock(second).modules[first_booked]
    == Module { ..before.modules[first_booked], shelf: "F02" }
}

test "of two tabs that give two modules the same serial, only the first can" {
  set_time_limit(120s)
  (first, second) = (open_with_a_delivery(), open_tab("/"))
  fill_in_record(first, "N-1", [("Module", "X-1")])
  fill_in_record(second, "N-3", [("Module", "x-1")])
  first.click("Save")
  after = saved_stock(first)
  second.click("Save")
  expect problem(second).contains("already on another record") and saved_stock(second) == after
}

test "a form that was opened before its module was held isn't saved once that's sold" {
  set_time_limit(120s)
  (first, second) = (open_small_stock(), open_tab("/"))
  fill_in_record(second, "KE-0002", [("Damage", "Swollen")])
  hold_set(first, 1, "Ada")
  sell_hold(first, 1)
  before = saved_text(first)
  second.click("Save")
  expect second.has_text(css("dialog .alert"), "has just been sold") and saved_text(first) == before
}

test "damage isn't noted, nor a set released, if its hold has changed since the form opened" {
  set_time_limit(120s)
  (first, second) = (open_adas_module(), open_tab("/"))
  is_asked_first = each(false, true)
  if is_asked_first { save_swollen(first) }

  second.click("Held (2)")
  second.click("Release hold 1")
  second.click("Release the set")
  if each(some("Ben"), some("Ada"), none) is some(customer) {
    second.click("Find sets")
    ask_for_threes(second)
    hold_set(second, 1, customer)
  }

  before = second.stored(:unsent, "warehouse")
  if is_asked_first { first.click("Note it and release the set") } else { save_swollen(first) }
  expect first.has_text(css("dialog .alert"), "changed elsewhere, so nothing was done")
  expect first.count(css(".confirm")) == 0 and first.stored(:unsent, "warehouse") == before
}

// What the clerk has begun to do with a hold while another tab corrects one of its serials.
type Pending = sale | release | move | damage

test "a corrected serial doesn't stop what was begun on its hold, even if the tab was frozen" {
  set_time_limit(120s)
  tab = open_with_a_delivery()
  hold_set(tab, 2, "Ada")
  show_holds(tab)
  pending = each(Pending.all)
  match pending {
    :sale => tab.click("Sell hold 1")
    :release => tab.click("Release hold 1")
    :move => fill_in_record(tab, "KE-0007", [("Shelf", "G01")])
    :damage => fill_in_record(tab, "KE-0007", [("Shelf", "G01"), ("Damage", "Swollen")])
  }

  correct_elsewhere(tab, is_heard: each(true, false))
  if pending is :move | :damage { tab.click("Save") }
  if pending != :move { tab.click(css(".confirm button", showing: "the set")) }
  stock = saved_stock(tab)
  expect stock.modules[first_booked].serial() == "N-10"
  expect (stock.is_sold(first_booked), stock.is_held(first_booked))
    == (pending == :sale, pending == :move)
  expect (stock.modules.first_where(it => it.serial() == "KE-0007")?.shelf == "G01")
    == (pending is :move | :damage)
}

test "a made-up record that's left open doesn't become a real module's" {
  tab = open_small_stock()
  fill_in_record(tab, "KE-0002", [("Damage", "Swollen")])
  stock = replace_stock_elsewhere(tab, each(1, 3))
  expect tab.texts(css("dialog h2")) == ["KE-0002"]
  tab.click("Save")
  expect tab.has_text(css("dialog .alert"), "changed elsewhere") and saved_stock(tab) == stock
}
