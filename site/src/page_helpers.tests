import json
import test_tabs { BrowserTab, css, open_tab }
import ./delivery
import ./helpers { headings, record, today, usual_delivery }
import ./modules { Module }
import ./warehouse { Warehouse }

// In sets of three, within 1 Ah and 0.1 mΩ, this stock can be worked out by hand.
pub const small_stock: List<Module> = [
  // KE-0001 to KE-0003 are tight and new.
  record(50.0, 1.50, age: 10),
  record(50.1, 1.53, age: 20),
  record(50.2, 1.51, age: 60),
  // KE-0004 to KE-0006 are loose and old.
  record(45.0, 1.80, age: 300),
  record(45.5, 1.85, age: 300),
  record(46.0, 1.82, age: 330),
  // KE-0007 and KE-0008 are one short, and KE-0009 is just out of their reach.
  record(54.0, 1.30, age: 5),
  record(54.2, 1.32, age: 5),
  record(55.4, 1.31, age: 5),
  // Each of these would fill that gap, if it weren't damaged, untested or another model.
  Module { ..record(54.1, 1.31), damage: :swollen },
  Module { ..record(54.1, 1.31), reading: none },
  Module { ..record(54.1, 1.31), model: :marlin },
  // KE-0013 is below the usual minimum of 42 Ah.
  record(41.0, 2.00),
]

pub fn enter(tab: BrowserTab, field: Str, text: Str) {
  tab.type(field, text)
  tab.press("enter")
}

pub fn ask_for_threes(tab: BrowserTab) {
  enter(tab, "Modules in a set", "3")
  enter(tab, "Capacity spread", "1")
  enter(tab, "Resistance spread", "0.1")
}

// Saves as another tab would. A tab doesn't hear of that while the browser has it frozen.
pub fn save_elsewhere(tab: BrowserTab, stock: Warehouse, is_heard: Bool = true) {
  tab.store(:unsent, "warehouse", json.encode(stock), is_heard: is_heard)
}

pub fn open_small_stock() -> BrowserTab {
  tab = open_tab("/")
  save_elsewhere(tab, Warehouse(small_stock))
  ask_for_threes(tab)
  tab
}

// Ada has set 1, which is KE-0001 to KE-0003.
pub fn open_with_a_hold() -> BrowserTab {
  tab = open_small_stock()
  hold_set(tab, 1, "Ada")
  tab
}

// Ben has the other set too, and the form is open on Ada's KE-0002.
pub fn open_adas_module() -> BrowserTab {
  tab = open_with_a_hold()
  hold_set(tab, 1, "Ben")
  fill_in_record(tab, "KE-0002", [])
  tab
}

// This is the id of the first module that's booked into the small stock, which is usually N-1.
pub const first_booked = small_stock.size

// With the usual delivery, set 2 is KE-0007, KE-0008 and N-1.
pub fn open_with_a_delivery() -> BrowserTab {
  tab = open_small_stock()
  var stock = Warehouse(small_stock)
  expect delivery.book(edit stock, usual_delivery, :keep, today)
  save_elsewhere(tab, stock)
  tab
}

pub fn saved_text(tab: BrowserTab) -> Text {
  tab.stored(:unsent, "warehouse") else panic("it's saved")
}

pub fn saved_stock(tab: BrowserTab) -> Warehouse { json.decode<Warehouse>(saved_text(tab)) }

// Opens a module's form, and types each entry into its field.
pub fn fill_in_record(tab: BrowserTab, serial: Str, entries: [(Str, Str)]) {
  tab.click("Test records")
  tab.click("Edit {serial}")
  for (field, entry) in entries { tab.type(field, entry) }
}

pub fn save_swollen(tab: BrowserTab) {
  tab.type("Damage", "Swollen")
  tab.click("Save")
}

// A module's row of Test records, without its button.
pub fn record_row(tab: BrowserTab, id: Int) -> List<Text> {
  tab.texts(css("tbody tr:nth-child({id + 1}) td"))[..7]
}

// A column of Test records, counting from 1.
pub fn column_of(tab: BrowserTab, number: Int) -> List<Text> {
  tab.texts(css("tbody td:nth-child({number})"))
}

// What the form that's open says is wrong.
pub fn problem(tab: BrowserTab) -> Text { tab.texts(css("dialog .alert")).join("") }

// All that Held and Test records show.
pub fn holds_and_records(tab: BrowserTab) -> List<Text> {
  show_holds(tab)
  holds = tab.texts(css(".hold"))
  tab.click("Test records")
  holds + tab.texts(css("tbody tr"))
}

pub fn headline(tab: BrowserTab) -> Text { tab.texts(css(".headline")).join("") }

pub fn hold_set(tab: BrowserTab, rank: Int, customer: Str) {
  tab.click("Hold set {rank}")
  tab.type("Customer", customer)
  tab.click("Hold this set")
}

pub fn show_holds(tab: BrowserTab) { tab.click(css("[role=tab]", showing: "Held")) }

pub fn sell_hold(tab: BrowserTab, number: Int) {
  show_holds(tab)
  tab.click("Sell hold {number}")
  tab.click("Sell the set")
}

// `shown` is the dialog's heading and cells, and `rows` are the CSV's lines below its headings.
pub data PickList { shown: List<Text>, file_name: Text, file_text: Text, rows: List<Text> }

// Opens a pick list, such as that of "hold 1" or "sale 1", downloads it and closes it.
pub fn download_pick_list(tab: BrowserTab, owner: Str) -> PickList {
  tab.click("Pick list for {owner}")
  tab.click("Download CSV")
  shown = tab.texts(css("dialog :is(h2, td)"))
  tab.click("Close")
  file = tab.downloads().last() else panic("there's a download")
  rows = file.text().lines()[1..].map(line => Text(line))
  PickList { shown, file_name: file.name, file_text: file.text(), rows }
}

// Says yes to carrying on without the saved stock that can't be read.
pub fn agree_to_carry_on(tab: BrowserTab) {
  tab.click("Carry on from this stock…")
  tab.click("Carry on")
}

pub fn open_delivery_form(tab: BrowserTab) {
  tab.click("Test records")
  tab.click("Book a delivery…")
}

pub fn paste_delivery(tab: BrowserTab, text: Str) {
  tab.type("Or paste its text", "")
  tab.paste("Or paste its text", text)
}

pub fn preview(tab: BrowserTab, text: Str) {
  open_delivery_form(tab)
  paste_delivery(tab, text)
}

pub fn keep_made_up_stock(tab: BrowserTab) { tab.click("Keep it, mixed with the real modules") }

// Makes N-1 into N-10, on shelf F02.
pub fn correct_elsewhere(tab: BrowserTab, is_heard: Bool = true) {
  var stock = saved_stock(tab)
  seen = copy stock.modules[first_booked]
  stock.correct(seen, stock.hold_of(first_booked), Module {
    ..seen,
    booked_as: "N-10",
    shelf: "F02",
  })

  save_elsewhere(tab, stock, is_heard: is_heard)
}

// Removes the made-up stock, and books this many real modules with its first ones' readings.
pub fn replace_stock_elsewhere(tab: BrowserTab, count: Int) -> Warehouse {
  rows: List<Text> = [
    "R-1,Kestrel,E01,50.0,1.50,,", "R-2,Kestrel,E01,50.1,1.53,,", "R-3,Kestrel,E01,50.2,1.51,,",
  ]
  var stock = saved_stock(tab)
  expect delivery.book(edit stock, headings + rows[..count].join("\n"), :remove(stock.sales), today)
  save_elsewhere(tab, stock)
  stock
}
