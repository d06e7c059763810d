// The claims are about one Warehouse. These tests see that the browser has just one, whichever
// change the clerk makes and whatever happens to its storage.
import json
import test_tabs { BrowserTab, css, open_tab }
import ./helpers { usual_delivery }
import ./page_helpers {
  agree_to_carry_on, ask_for_threes, fill_in_record, holds_and_records, keep_made_up_stock,
  open_with_a_hold, preview, record_row, saved_stock, show_holds, small_stock,
}
import ./warehouse { Warehouse }

with test_tabs

table Change           | last_button: Str {
  hold                 | "Hold this set"
  release              | "Release the set"
  retest               | "Save"
  note_damage          | "Save"
  damage_a_held_module | "Save"
  sell                 | "Sell the set"
  book                 | "Book this delivery"
  move                 | "Save"
}

fn make(tab: BrowserTab, change: Change) {
  prepare(tab, change)
  finish(tab, change)
}

// Takes every step but the last.
fn prepare(tab: BrowserTab, change: Change) {
  match change {
    :hold => {
      tab.click("Find sets")
      tab.click("Hold set 1")
      tab.type("Customer", "Ben")
    }
    :release | :sell => {
      show_holds(tab)
      tab.click(if change == :sell { "Sell hold 1" } else { "Release hold 1" })
    }
    :book => {
      preview(tab, usual_delivery)
      keep_made_up_stock(tab)
    }
    :retest => fill_in_record(tab, free_serial(tab), [("Measured capacity, Ah", "53.9")])
    :note_damage => fill_in_record(tab, free_serial(tab), [("Damage", "Swollen")])
    :move => fill_in_record(tab, held_serial(tab), [("Shelf", "F02")])
    :damage_a_held_module => fill_in_record(tab, held_serial(tab), [("Damage", "Swollen")])
  }
}

// Test records has KE-0002 in row 2, which is in Ada's hold, and KE-0007 in row 7, which is free.
// The rows are looked up because some tests have the sample stock instead.
fn held_serial(tab: BrowserTab) -> Text { serial_in_row(tab, 2) }
fn free_serial(tab: BrowserTab) -> Text { serial_in_row(tab, 7) }

fn serial_in_row(tab: BrowserTab, row: Int) -> Text {
  tab.click("Test records")
  record_row(tab, row - 1)[0]
}

fn finish(tab: BrowserTab, change: Change) {
  tab.click(change.last_button)
  if tab.count(css(".confirm")) == 1 { tab.click("Note it and release the set") }
}

test "a change that can't be saved is made in no tab, and the tabs stay in step" {
  set_time_limit(120s)
  (first, second) = (open_with_a_hold(), open_tab("/"))
  ask_for_threes(second)
  before = holds_and_records(first)
  change = each(Change.all)
  first.set_storage_full(true)
  make(first, change)
  expect first.screen().contains("couldn't be saved")
  first.press("escape")
  expect holds_and_records(first) == before and holds_and_records(second) == before

  first.set_storage_full(false)
  make(each(first, second), change)
  expect holds_and_records(first) != before
  expect holds_and_records(first) == holds_and_records(second)
}

test "a change that can't be saved isn't made on a first visit, with nothing saved to go back to" {
  tab = open_tab("/")
  before = holds_and_records(tab)
  tab.set_storage_full(true)
  make(tab, each(Change.hold, Change.note_damage))
  tab.press("escape")
  expect holds_and_records(tab) == before
}

fn all_stored(tab: BrowserTab) -> Map<Text, Text?> {
  Map.of(tab.stored_keys(:unsent), key => (copy key, tab.stored(:unsent, key)))
}

// A busy tab reads the storage as it was before it got busy. A test's tabs are never busy, so this
// puts the storage back as it was.
fn fall_behind(tab: BrowserTab, earlier: Map<Text, Text?>) {
  for key in tab.stored_keys(:unsent) {
    tab.store(:unsent, key, earlier.get(key) else none, is_heard: false)
  }
}

// One tab makes the first change while the other has its form open for the second.
fn stock_after(first: Change, second: Change, is_behind: Bool) -> Warehouse {
  (tab, other) = (open_with_a_hold(), open_tab("/"))
  ask_for_threes(other)
  prepare(other, second)
  earlier = all_stored(other)
  make(tab, first)
  if is_behind { fall_behind(other, earlier) }
  finish(other, second)
  stock = saved_stock(other)
  for it in [tab, other] { it.close() }
  stock
}

// Each kind of change comes first once, and second once. Half of the pairs clash.
test "a change ends the same way whether or not its tab has heard of the one before" {
  set_time_limit(120s)
  (first, second) = each(
    (Change.sell, Change.hold),
    (Change.book, Change.sell),
    (Change.hold, Change.move),
    (Change.move, Change.book),
    (Change.note_damage, Change.retest),
    (Change.retest, Change.note_damage),
    (Change.damage_a_held_module, Change.release),
    (Change.release, Change.damage_a_held_module),
  )
  expect stock_after(first, second, true) == stock_after(first, second, false)
}

test "a tab that hasn't heard of the very first change doesn't undo it" {
  tab = open_tab("/")
  earlier = all_stored(tab)
  make(tab, :hold)
  fall_behind(tab, earlier)
  make(tab, :book)
  stock = saved_stock(tab)
  expect stock.holds.map(hold => hold.customer) == ["Ben"] and not stock.is_made_up()
}

test "a change comes back as the page opens, if Storage has lost it for good" {
  tab = open_with_a_hold()
  earlier = all_stored(tab)
  make(tab, :sell)
  fall_behind(tab, earlier)
  tab.reload()
  expect tab.is_visible("Held (0)") and tab.is_visible("Sold (1)")
}

test "carrying on undoes nothing, in a tab that hasn't heard that another already has" {
  tab = open_with_a_hold()
  tab.store(:unsent, "warehouse", "nonsense")
  earlier = all_stored(tab)
  agree_to_carry_on(tab)
  make(tab, :sell)
  sold = saved_stock(tab)
  fall_behind(tab, earlier)
  other = open_tab("/")
  expect other.stored(:unsent, "warehouse") == "nonsense"
  agree_to_carry_on(other)
  expect saved_stock(other) == sold
}

// How a tab comes to have saved stock that it can't read.
type Discovery = hears_of_it | was_frozen | reloads

test "no change is made while the saved stock can't be read, however the tab finds that out" {
  set_time_limit(120s)
  tab = open_with_a_hold()
  (change, discovery) = (each(Change.all), each(Discovery.all))

  // After a reload there's no hold on show to release or sell.
  if change is :release | :sell and discovery == :reloads { return }
  cut_short = json.encode(Warehouse(small_stock))[..200]
  spoiled = ["", "null", "\{}", cut_short][(Int(change) + Int(discovery)) % 4]
  tab.store(:unsent, "warehouse", spoiled, is_heard: discovery == :hears_of_it)
  if discovery == :reloads { tab.reload() }
  make(tab, change)
  expect tab.stored(:unsent, "warehouse") == spoiled
  expect tab.stored(:unsent, "warehouse.unread") is none
  expect tab.screen().contains("the saved stock can't be read")
  expect tab.has_text(css(".alert.warning"), "couldn't be read")
}

// A test can't kill the browser, so this undoes what a kill can: the latest writes to :local.
test "every change outlasts a browser that's killed" {
  tab = open_with_a_hold()
  on_disk = tab.stored(:local, "warehouse")
  make(tab, each(Change.all))
  after = holds_and_records(tab)
  tab.store(:local, "warehouse", on_disk, is_heard: false)
  tab.reload()
  expect holds_and_records(tab) == after
}
