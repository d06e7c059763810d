import test_tabs { BrowserTab, css, open_tab }
import ./page_helpers {
  ask_for_threes, fill_in_record, headline, hold_set, open_small_stock, save_elsewhere, small_stock,
}
import ./warehouse { Warehouse }

with test_tabs

fn cells(tab: BrowserTab, number: Int) -> List<Text> {
  tab.texts(css("tbody td:nth-child({number})"))
}

test "each record shows its readings and its status, and a held one's readings are locked" {
  tab = open_small_stock()
  hold_set(tab, 1, "Ada")
  tab.click("Test records")
  expect cells(tab, 3)[2..4] == ["Held Ada", "Available"]
  expect cells(tab, 3)[9..11] == ["Damaged Swollen", "Untested"]
  expect cells(tab, 4)[..2] == ["50.0", "50.1"] and cells(tab, 5)[..2] == ["1.50", "1.53"]
  for (name, is_held) in [("KE-0003", true), ("KE-0004", false)] {
    tab.click("Edit {name}")
    expect tab.is_disabled("Measured capacity, Ah") == is_held
    expect tab.is_disabled("Internal resistance, mΩ") == is_held
    tab.click("Cancel")
  }
}

test "testing a module can complete a set, once both readings are in" {
  tab = open_small_stock()
  fill_in_record(tab, "KE-0011", [("Measured capacity, Ah", "55.0")])
  tab.click("Save")
  expect tab.has_text(css("dialog .alert"), "Enter both readings")
  tab.type("Internal resistance, mΩ", "1.40")
  tab.click("Save")
  tab.click("Find sets")
  expect headline(tab) == "3 full sets of 3 × Kestrel 60"
}

test "noting damage breaks up a set" {
  tab = open_small_stock()
  fill_in_record(tab, "KE-0002", [("Damage", "Cracked case")])
  tab.click("Save")
  tab.click("Find sets")
  expect tab.texts(css(".set .range")) == ["45.0–46.0 Ah", "1.80–1.85 mΩ"]
}

test "readings that make no sense aren't saved as blanks" {
  tab = open_small_stock()
  fill_in_record(tab, "KE-0001", [
    ("Measured capacity, Ah", "500"),
    ("Internal resistance, mΩ", "low"),
  ])
  tab.click("Save")
  tab.click("Cancel")
  expect cells(tab, 4)[0] == "50.0"
}

test "an open record isn't saved over another tab's hold" {
  (first, second) = (open_small_stock(), open_tab("/"))
  fill_in_record(second, "KE-0001", [])
  hold_set(first, 1, "Ada")
  second.click("Save")
  expect second.has_text(css("dialog .alert"), "has just been held")
}

test "an open record isn't saved over damage that another tab has noted" {
  (first, second) = (open_small_stock(), open_tab("/"))
  fill_in_record(second, "KE-0001", [])
  fill_in_record(first, "KE-0001", [("Damage", "Swollen")])
  first.click("Save")
  second.click("Save")
  expect second.has_text(css("dialog .alert"), "changed elsewhere")
  expect cells(first, 3)[0] == "Damaged Swollen"
}

test "a record isn't saved over damage that was noted while this tab was frozen" {
  tab = open_small_stock()
  fill_in_record(tab, "KE-0001", [])
  var records = small_stock
  records[0].damage = :swollen
  save_elsewhere(tab, Warehouse(records), is_heard: false)
  tab.type("Measured capacity, Ah", "50.1")
  tab.click("Save")
  expect cells(tab, 3)[0] == "Damaged Swollen"
  expect tab.has_text(css("dialog .alert"), "changed elsewhere")
}

test "a stray click beside the form doesn't throw away the damage that was entered" {
  tab = open_small_stock()
  fill_in_record(tab, "KE-0001", [("Damage", "Swollen")])
  tab.point_at(css("dialog"), -20.0, 20.0)
  tab.pointer_down()
  tab.pointer_up()
  tab.click("Save")
  expect cells(tab, 3)[0] == "Damaged Swollen"
}

test "a refused reading says what's allowed" {
  tab = open_small_stock()
  fill_in_record(tab, "KE-0001", [])
  for (capacity, resistance, advice) in [
    ("200.1", "1.5", "Capacity: Enter 0 to 200 Ah."),
    ("50.05", "1.5", "Capacity: Enter 0 to 200 Ah, in steps of 0.1 Ah."),
    ("50", "0", "Resistance: Enter 0.01 to 20 mΩ."),
    ("", "low", "Resistance: Enter 0.01 to 20 mΩ."),
    ("50", "1.505", "Resistance: Enter 0.01 to 20 mΩ, in steps of 0.01 mΩ."),
  ] {
    tab.type("Measured capacity, Ah", capacity)
    tab.type("Internal resistance, mΩ", resistance)
    tab.click("Save")
    expect tab.texts(css("dialog .alert")) == [advice]
  }
}

const yes = "Note it and release the set"

fn open_adas_module() -> BrowserTab {
  tab = open_small_stock()
  hold_set(tab, 1, "Ada")
  hold_set(tab, 1, "Ben")
  fill_in_record(tab, "KE-0002", [])
  tab
}

fn save_swollen(tab: BrowserTab) {
  tab.type("Damage", "Swollen")
  tab.click("Save")
}

test "damage on a held module asks first, and then releases just that set" {
  tab = open_adas_module()
  before = tab.stored(:unsent, "warehouse")
  save_swollen(tab)
  expect tab.texts(css(".confirm h2")) == ["Note damage on KE-0002, and release the set for Ada?"]
  expect tab.has_text(css(".confirm"), "The whole set will be released.")
  if each(true, false) {
    tab.click(css(".confirm button", text: "Cancel"))
  } else {
    tab.press("escape")
  }

  expect tab.stored(:unsent, "warehouse") == before and tab.value("Damage") == "swollen"

  tab.click("Save")
  tab.click(yes)
  expect tab.count(css("dialog")) == 0 and tab.is_visible("Held (1)")
  expect cells(tab, 3)[..4] == ["Available", "Damaged Swollen", "Available", "Held Ben"]
  expect (cells(tab, 4)[1], cells(tab, 5)[1]) == ("50.1", "1.53")
  tab.click("Find sets")
  expect headline(tab) == "0 full sets of 3 × Kestrel 60"
  expect tab.texts(css(".tally")) == ["5 modules qualify: 0 in sets, and 5 left over."]
}

test "saving a held module without damage changes nothing" {
  tab = open_adas_module()
  before = tab.stored(:unsent, "warehouse")
  tab.click("Save")
  expect tab.count(css("dialog")) == 0 and tab.stored(:unsent, "warehouse") == before
}

test "damage isn't noted, nor a set released, if its hold has changed since the form opened" {
  set_time_limit(120s)
  (first, second) = (open_adas_module(), open_tab("/"))
  is_asked_first = each(false, true)
  if is_asked_first { save_swollen(first) }

  second.click("Held (2)")
  second.click("Release hold 1")
  second.click("Release the set")
  if each(some("Ben"), some("Ada"), none) is some(customer) {
    second.click("Find sets")
    ask_for_threes(second)
    hold_set(second, 1, customer)
  }

  before = second.stored(:unsent, "warehouse")
  if is_asked_first { first.click(yes) } else { save_swollen(first) }
  expect first.has_text(css("dialog .alert"), "changed elsewhere, so nothing was done")
  expect first.count(css(".confirm")) == 0 and first.stored(:unsent, "warehouse") == before
}
