// The record form, in one tab. record_conflicts.tests has it open while another tab makes a change.
import test_tabs { BrowserTab, css, open_tab }
import ./helpers { usual_delivery }
import ./page_helpers {
  column_of, download_pick_list, fill_in_record, first_booked, headline, hold_set, open_adas_module,
  open_small_stock, open_with_a_delivery, preview, problem, record_row, save_elsewhere,
  save_swollen, saved_stock, sell_hold, show_holds,
}

with test_tabs

const capacity = "Measured capacity, Ah"
const resistance = "Internal resistance, mΩ"

fn tally(tab: BrowserTab) -> Text { tab.texts(css(".tally")).join("") }

fn serials_of_set(tab: BrowserTab, rank: Int) -> List<Text> {
  tab.click("Hold set {rank}")
  serials = tab.texts(css("dialog td:first-child"))
  tab.click("Cancel")
  serials
}

test "testing a module can complete a set, once both readings are in" {
  tab = open_small_stock()
  fill_in_record(tab, "KE-0011", [(capacity, "55.0")])
  tab.click("Save")
  expect tab.has_text(css("dialog .alert"), "Enter both readings")
  tab.type(resistance, "1.40")
  tab.click("Save")
  tab.click("Find sets")
  expect headline(tab) == "3 full sets of 3 × Kestrel 60"
}

test "noting damage breaks up a set" {
  tab = open_small_stock()
  fill_in_record(tab, "KE-0002", [("Damage", "Cracked case")])
  tab.click("Save")
  tab.click("Find sets")
  expect tab.texts(css(".set .range")) == ["45.0–46.0 Ah", "1.80–1.85 mΩ"]
}

test "clearing damage completes a set, and blanking both readings breaks one up" {
  set_time_limit(120s)
  tab = open_small_stock()
  fill_in_record(tab, "KE-0010", [("Damage", "None")])
  tab.click("Save")
  tab.click("Find sets")
  expect headline(tab) == "3 full sets of 3 × Kestrel 60"
  expect serials_of_set(tab, 1) == ["KE-0007", "KE-0008", "KE-0010"]
  fill_in_record(tab, "KE-0002", [(capacity, ""), (resistance, "")])
  tab.click("Save")
  expect tab.texts(css("tbody td:nth-child(3)"))[1] == "Untested"
  tab.click("Find sets")
  expect headline(tab) == "2 full sets of 3 × Kestrel 60"
  expect tally(tab) == "9 modules qualify: 6 in sets, and 3 left over."
}

test "readings that show nothing are blank, even with spaces or zero-width spaces in them" {
  tab = open_small_stock()
  fill_in_record(tab, "KE-0001", [(capacity, " "), (resistance, "\u{200b}")])
  tab.click("Save")
  expect saved_stock(tab).modules[0].reading is none
}

test "a shelf with a line break in it is left alone by a new test" {
  tab = open_small_stock()
  var records = page_helpers.small_stock
  records[0].shelf = "North hall\nrack 2"
  save_elsewhere(tab, warehouse.Warehouse(records))
  fill_in_record(tab, "KE-0001", [(capacity, "49")])
  tab.click("Save")
  saved = saved_stock(tab).modules[0]
  expect saved.shelf == records[0].shelf and saved.reading?.capacity == 49.0
}

test "a corrected serial and shelf show in every tab and after a reload, on the same module" {
  set_time_limit(120s)
  (tab, other) = (open_with_a_delivery(), open_tab("/"))
  other.click("Test records")
  fill_in_record(tab, "N-1", [])
  expect ["Module", "Model", "Shelf"].map(field => tab.value(field)) == ["N-1", "kestrel", "E01"]
  expect tab.texts(css("dialog option"))[..4] == ["Kestrel 60", "Marlin 75", "Oryx 94", "Wren 50"]
  tab.type("Module", " k7-0451 ")
  tab.type("Shelf", "\u{a0}F02 ")
  tab.click("Save")
  expect tab.is_visible("Saved the record of k7-0451.") and tab.is_focused("Edit k7-0451")
  row: List<Text> = ["k7-0451", "Kestrel 60", "Available", "54.1", "1.35", "F02", "2027-02-01"]
  expect record_row(other, first_booked) == row
    and saved_stock(tab).modules[first_booked].shelf == "F02"
  for _ in 0..2 {
    tab.click("Test records")
    serials = tab.texts(css("tbody td:first-child"))
    expect serials.size == 17 and not serials.has("N-1") and record_row(tab, first_booked) == row
    tab.click("Find sets")
    expect serials_of_set(tab, 2) == ["KE-0007", "KE-0008", "k7-0451"]
    expect tab.count(css("[data-tip^=k7-0451]")) == 1
    tab.reload()
  }
}

test "a corrected model moves the module to that model's search, with any new readings" {
  set_time_limit(120s)
  tab = open_with_a_delivery()
  fill_in_record(tab, "N-1", [("Model", "Marlin 75")])
  tab.click("Save")
  tab.click("Find sets")
  expect headline(tab) == "2 full sets of 3 × Kestrel 60"
  expect tally(tab) == "9 modules qualify: 6 in sets, and 3 left over."
  fill_in_record(tab, "N-3", [("Model", "Marlin 75"), (capacity, "54.5"), (resistance, "1.33")])
  tab.click("Save")
  tab.click("Find sets")
  tab.click(css(".model .name", text: "Marlin 75"))
  expect headline(tab) == "1 full set of 3 × Marlin 75"
  expect serials_of_set(tab, 1) == ["MA-0012", "N-1", "N-3"]
  expect tally(tab) == "4 modules qualify: 3 in sets, and 1 left over."
}

test "a made-up module can only be moved, and is still made up" {
  tab = open_small_stock()
  fill_in_record(tab, "KE-0004", [("Shelf", "B-02")])
  expect tab.is_disabled("Module") and tab.is_disabled("Model")
  tab.click("Save")
  row = tab.texts(css("tbody tr:nth-child(4) td"))
  expect (row[0], row[5]) == ("KE-0004", "B-02")
  preview(tab, usual_delivery)
  expect tab.texts(css(".refusal")) == ["Choose whether to keep or remove the made-up stock."]
}

test "readings that make no sense aren't saved as blanks" {
  tab = open_small_stock()
  fill_in_record(tab, "KE-0001", [(capacity, "500"), (resistance, "low")])
  tab.click("Save")
  tab.click("Cancel")
  expect column_of(tab, 4)[0] == "50.0"
}

test "a refused reading says what's allowed" {
  tab = open_small_stock()
  fill_in_record(tab, "KE-0001", [])
  for (amp_hours, milliohms, advice) in [
    ("200.1", "1.5", "Capacity: Enter 0 to 200 Ah."),
    ("50.05", "1.5", "Capacity: Enter 0 to 200 Ah, in steps of 0.1 Ah."),
    ("50", "0", "Resistance: Enter 0.01 to 20 mΩ."),
    ("", "low", "Resistance: Enter 0.01 to 20 mΩ."),
    ("50", "1.505", "Resistance: Enter 0.01 to 20 mΩ, in steps of 0.01 mΩ."),
  ] {
    tab.type(capacity, amp_hours)
    tab.type(resistance, milliohms)
    tab.click("Save")
    expect tab.texts(css("dialog .alert")) == [advice]
  }
}

test "a refusal says what's allowed, keeps the entries, and saves none of them" {
  set_time_limit(120s)
  tab = open_with_a_delivery()
  hold_set(tab, 1, "Ada")
  sell_hold(tab, 1)
  before = saved_stock(tab)
  malformed = "Module: Enter 1 to 20 of A–Z, a–z, digits and hyphens, not starting with a hyphen."
  taken = "is already on another record. Each module needs its own serial, ignoring case."
  refused: List<(Text, Text, Text, Text)> = [
    ("-N1", "F02", "50", malformed),
    ("N 1", "F02", "50", malformed),
    ("N".repeat(21), "F02", "50", malformed),
    ("", "F02", "50", malformed),
    ("N-10", "   ", "50", "Shelf: Enter the shelf that it's on."),
    ("N-10", "F02", "50.05", "Capacity: Enter 0 to 200 Ah, in steps of 0.1 Ah."),
    ("n-2", "F02", "50", "Module: n-2 {taken}"),
    ("ke-0001", "F02", "50", "Module: ke-0001 {taken}"),
  ]
  fill_in_record(tab, "N-1", [])
  for (serial, shelf, amp_hours, advice) in refused {
    tab.type("Module", serial)
    tab.type("Shelf", shelf)
    tab.type(capacity, amp_hours)
    tab.click("Save")
    expect problem(tab) == advice and saved_stock(tab) == before
    expect ["Module", "Shelf", capacity].map(field => tab.value(field))
      == [serial, shelf, amp_hours]
  }

  tab.type("Module", "n-1")
  tab.click("Save")
  expect record_row(tab, first_booked)
    == ["n-1", "Kestrel 60", "Available", "50.0", "1.35", "F02", "2027-02-01"]
}

test "the form gives one refusal at a time, and a wrong reading comes before a missing one" {
  tab = open_with_a_delivery()
  fill_in_record(tab, "N-1", [
    ("Module", "N 1"),
    ("Shelf", "  "),
    (capacity, ""),
    (resistance, "1,350"),
  ])
  tab.click("Save")
  expect problem(tab).starts_with("Module: ")
  for (field, entry, advice) in [
    ("Module", "N-1", "Shelf: Enter the shelf that it's on."),
    ("Shelf", "E01", "Resistance: Enter 0.01 to 20 mΩ."),
    (resistance, "1,35", "Enter both readings, or leave both blank if it hasn't been tested."),
  ] {
    tab.type(field, entry)
    tab.click("Save")
    expect problem(tab) == advice
  }
}

test "a refusal is in sight on a phone" {
  set_time_limit(120s)
  tab = open_with_a_delivery()
  hold_set(tab, 2, "Ada")
  tab.resize(360, 740)
  fill_in_record(tab, "N-1", [("Module", "-N1")])
  tab.press("enter")
  (refusal, buttons) =
    (tab.bounding_box(css("dialog .alert")), tab.bounding_box(css("dialog footer")))
  expect refusal.y + refusal.height <= buttons.y and buttons.y < 740.0
  expect not tab.overflows_horizontally(css("dialog"))
}

test "the focus starts on the test, and not on the serial" {
  tab = open_with_a_delivery()
  hold_set(tab, 2, "Ada")
  for (serial, field) in [("N-3", capacity), ("N-1", "Damage")] {
    fill_in_record(tab, serial, [])
    expect tab.is_focused(field)
    tab.click("Cancel")
  }
}

test "a stray click beside the form doesn't throw away the damage that was entered" {
  tab = open_small_stock()
  fill_in_record(tab, "KE-0001", [("Damage", "Swollen")])
  tab.point_at(css("dialog"), -20.0, 20.0)
  tab.pointer_down()
  tab.pointer_up()
  tab.click("Save")
  expect column_of(tab, 3)[0] == "Damaged Swollen"
}

test "a held module is corrected in its hold, and the sale has the same pick list" {
  set_time_limit(120s)
  tab = open_with_a_delivery()
  hold_set(tab, 2, "Ada")
  fill_in_record(tab, "N-1", [("Module", "N-10"), ("Shelf", "F02")])
  expect tab.is_disabled(capacity) and tab.is_disabled(resistance)
  tab.click("Save")
  fill_in_record(tab, "KE-0007", [("Shelf", "G01")])
  tab.click("Save")
  tab.reload()
  show_holds(tab)
  rows: List<Text> = [
    "Ada,KE-0008,A-01,54.2,1.32", "Ada,N-10,F02,54.1,1.35", "Ada,KE-0007,G01,54.0,1.30",
  ]
  expect download_pick_list(tab, "hold 1").rows == rows
  sell_hold(tab, 1)
  tab.click("Sold (1)")
  expect download_pick_list(tab, "sale 1").rows == rows
}

test "two serials are swapped by way of a spare, and the held module stays in its hold" {
  set_time_limit(120s)
  tab = open_with_a_delivery()
  hold_set(tab, 2, "Ada")
  for (was, now) in [("N-1", "X-1"), ("N-3", "N-1"), ("X-1", "N-3")] {
    fill_in_record(tab, was, [("Module", now)])
    tab.click("Save")
  }

  tab.reload()
  tab.click("Test records")
  for (serial, status, shelf) in [("N-3", "Held Ada", "E01"), ("N-1", "Untested", "E02")] {
    row = tab.texts(css("tr:has([aria-label='Edit {serial}']) td"))
    expect row[2] == status and row[5] == shelf
  }

  show_holds(tab)
  expect download_pick_list(tab, "hold 1").rows
    == ["Ada,KE-0007,A-01,54.0,1.30", "Ada,KE-0008,A-01,54.2,1.32", "Ada,N-3,E01,54.1,1.35"]
  expect tab.stored(:unsent, "warehouse.unread") is none
}

test "saving a held module without damage changes nothing" {
  tab = open_adas_module()
  before = tab.stored(:unsent, "warehouse")
  tab.click("Save")
  expect tab.count(css("dialog")) == 0 and tab.stored(:unsent, "warehouse") == before
}

test "damage on a held module asks first, and then releases just that set" {
  tab = open_adas_module()
  before = tab.stored(:unsent, "warehouse")
  save_swollen(tab)
  expect tab.texts(css(".confirm h2")) == ["Note damage on KE-0002, and release the set for Ada?"]
  expect tab.has_text(css(".confirm"), "The whole set will be released.")
  if each(true, false) {
    tab.click(css(".confirm button", text: "Cancel"))
  } else {
    tab.press("escape")
  }

  expect tab.stored(:unsent, "warehouse") == before and tab.value("Damage") == "swollen"

  tab.click("Save")
  tab.click("Note it and release the set")
  expect tab.count(css("dialog")) == 0 and tab.is_visible("Held (1)")
  expect column_of(tab, 3)[..4] == ["Available", "Damaged Swollen", "Available", "Held Ben"]
  expect (column_of(tab, 4)[1], column_of(tab, 5)[1]) == ("50.1", "1.53")
  tab.click("Find sets")
  expect headline(tab) == "0 full sets of 3 × Kestrel 60"
  expect tab.texts(css(".tally")) == ["5 modules qualify: 0 in sets, and 5 left over."]
}

test "changing a held module's model asks first, and then releases just that set" {
  set_time_limit(120s)
  tab = open_with_a_delivery()
  hold_set(tab, 2, "Ada")
  hold_set(tab, 1, "Ben")
  before = saved_stock(tab)
  fill_in_record(tab, "N-1", [("Module", "N-2"), ("Model", "Oryx 94"), ("Shelf", "F02")])
  damage = each(none, some(Damage.swollen))
  if damage is not none { tab.type("Damage", "Swollen") }
  tab.click("Save")
  expect problem(tab).contains("already on another record") and tab.count(css(".confirm")) == 0

  tab.type("Module", "N-10")
  tab.click("Save")
  (question, yes) = if damage is none {
    ("Change the model of N-10 to Oryx 94", "Change it and release the set")
  } else {
    ("Note damage on N-10, change its model to Oryx 94", "Note it and release the set")
  }

  expect tab.texts(css(".confirm h2")) == ["{question}, and release the set for Ada?"]
  tab.click(css(".confirm button", text: "Cancel"))
  expect saved_stock(tab) == before and tab.value("Model") == "oryx" and problem(tab) == ""

  tab.click("Save")
  tab.click(yes)
  var records = before.modules
  records[first_booked] = Module {
    ..records[first_booked],
    booked_as: "N-10",
    model: :oryx,
    shelf: "F02",
    damage,
  }

  expect saved_stock(tab).modules == records and saved_stock(tab).holds == before.holds[1..]
}
