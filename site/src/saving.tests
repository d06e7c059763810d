// The claims are about one Warehouse. These tests see that the browser has just one, whichever
// change the clerk makes and whatever happens to its storage.
import json
import test_tabs { BrowserTab, css, open_tab, wait }
import ./helpers { usual_delivery }
import ./page_helpers {
  keep_made_up_stock, preview, ask_for_threes, agree_to_carry_on, hold_set, open_small_stock,
  sell_hold, show_holds, small_stock,
}
import ./warehouse { Warehouse }

with test_tabs

type Change = hold | release | retest | note_damage | damage_a_held_module | sell | book | move

fn make(tab: BrowserTab, change: Change) {
  match change {
    :hold => {
      tab.click("Find sets")
      hold_set(tab, 1, "Ben")
    }
    :release => {
      show_holds(tab)
      tab.click("Release hold 1")
      tab.click("Release the set")
    }
    :sell => sell_hold(tab, 1)
    :book => {
      preview(tab, usual_delivery)
      keep_made_up_stock(tab)
      tab.click("Book this delivery")
    }
    :retest => edit_record(tab, "Measured capacity, Ah", "53.9")
    :note_damage => edit_record(tab, "Damage", "Swollen")
    :move => edit_record(tab, "Shelf", "F02", row: 2)
    :damage_a_held_module => {
      edit_record(tab, "Damage", "Swollen", row: 2)
      if tab.count(css(".confirm")) == 1 { tab.click("Note it and release the set") }
    }
  }
}

fn edit_record(tab: BrowserTab, field: Str, entry: Str, row: Int = 7) {
  tab.click("Test records")
  tab.click(css("tbody tr:nth-child({row}) button"))
  tab.type(field, entry)
  tab.click("Save")
}

fn holds_and_records(tab: BrowserTab) -> List<Text> {
  show_holds(tab)
  holds = tab.texts(css(".hold"))
  tab.click("Test records")
  holds + tab.texts(css("tbody tr"))
}

fn open_with_a_hold() -> BrowserTab {
  tab = open_small_stock()
  hold_set(tab, 1, "Ada")
  tab
}

test "a change that can't be saved is made in no tab, and the tabs stay in step" {
  set_time_limit(120s)
  (first, second) = (open_with_a_hold(), open_tab("/"))
  ask_for_threes(second)
  before = holds_and_records(first)
  change = each(Change.all)
  first.set_storage_full(true)
  make(first, change)
  expect first.screen().contains("couldn't be saved")
  first.press("escape")
  expect holds_and_records(first) == before and holds_and_records(second) == before

  first.set_storage_full(false)
  make(each(first, second), change)
  expect holds_and_records(first) != before
  expect holds_and_records(first) == holds_and_records(second)
}

test "nor is it made on a first visit, when there's nothing saved to go back to" {
  tab = open_tab("/")
  before = holds_and_records(tab)
  tab.set_storage_full(true)
  make(tab, each(Change.hold, Change.note_damage))
  tab.press("escape")
  expect holds_and_records(tab) == before
}

// How a tab comes to have saved stock that it can't read.
type Discovery = hears_of_it | was_frozen | reloads

test "no change is made while the saved stock can't be read, however the tab finds that out" {
  set_time_limit(120s)
  tab = open_with_a_hold()
  (change, discovery) = (each(Change.all), each(Discovery.all))

  // After a reload there's no hold on show to release or sell.
  if change is :release | :sell and discovery == :reloads { return }
  cut_short = json.encode(Warehouse(small_stock))[..200]
  spoiled = ["", "null", "\{}", cut_short][(Int(change) + Int(discovery)) % 4]
  tab.store(:unsent, "warehouse", spoiled, is_heard: discovery == :hears_of_it)
  if discovery == :reloads { tab.reload() }
  make(tab, change)
  expect tab.stored(:unsent, "warehouse") == spoiled
  expect tab.stored(:unsent, "warehouse.unread") is none
  expect tab.screen().contains("the saved stock can't be read")
  expect tab.has_text(css(".alert.warning"), "couldn't be read")
}

// A test can't kill the browser, so this undoes what a kill can: the latest writes to :local.
test "every change outlasts a browser that's killed" {
  tab = open_with_a_hold()
  on_disk = tab.stored(:local, "warehouse")
  make(tab, each(Change.all))
  after = holds_and_records(tab)
  tab.store(:local, "warehouse", on_disk, is_heard: false)
  tab.reload()
  expect holds_and_records(tab) == after
}

test "the sample stock gets older between visits" {
  tab = open_tab("/")
  expect tab.texts(css(".age"))[0] == "379 days in stock on average"
  tab.close()
  wait(48h)
  expect open_tab("/").texts(css(".age"))[0] == "381 days in stock on average"
}

test "a tab that's opened a day later has the same records, whatever had been saved" {
  first = open_tab("/")
  left = each(none, some("nonsense"))
  first.store(:unsent, "warehouse", left)
  if each(false, true) {
    if left is not none { agree_to_carry_on(first) }
    make(first, :hold)
  }

  wait(25h)
  expect holds_and_records(open_tab("/")) == holds_and_records(first)
}
