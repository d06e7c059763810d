import test_tabs { BrowserTab, css, open_tab }
import ./helpers { bad_delivery, headings, usual_delivery, windows_file }
import ./page_helpers {
  download_pick_list, first_booked, headline, hold_set, keep_made_up_stock, open_delivery_form,
  open_small_stock, paste_delivery, preview, record_row, save_elsewhere, saved_stock, sell_hold,
  show_holds,
}
import ./warehouse { Warehouse }

with test_tabs

const book_it = "Book this delivery"
const remove_it = "Remove it, with its records and sales"

fn faults(tab: BrowserTab, column: Int) -> List<Text> {
  tab.texts(css("dialog td:nth-child({column})"))
}

fn refusal(tab: BrowserTab) -> Text { tab.texts(css(".refusal")).join("") }
fn record_count(tab: BrowserTab) -> Int { tab.count(css("table[aria-label=Modules] tbody tr")) }

test "a pasted delivery is counted and booked, and its modules are then like any others" {
  set_time_limit(120s)
  tab = open_small_stock()
  preview(tab, usual_delivery)
  expect tab.texts(css(".counts dt"))
    == ["Kestrel 60", "Marlin 75", "Oryx 94", "Wren 50", "Untested", "Damaged"]
  expect tab.texts(css(".counts dd")) == ["3", "1", "0", "0", "1", "1"]
  expect tab.is_disabled(book_it)
    and refusal(tab) == "Choose whether to keep or remove the made-up stock."
  keep_made_up_stock(tab)
  tab.click(book_it)
  expect tab.is_visible("Booked 4 modules.") and tab.count(css("dialog")) == 0
  for _ in 0..2 {
    tab.click("Test records")
    expect record_count(tab) == 17
    tab.click("Find sets")
    expect headline(tab) == "3 full sets of 3 × Kestrel 60"
    expect tab.texts(css(".tally")) == ["10 modules qualify: 9 in sets, and 1 left over."]
    tab.reload()
  }

  hold_set(tab, 2, "Ada")
  show_holds(tab)
  expect download_pick_list(tab, "hold 1").rows
    == ["Ada,KE-0007,A-01,54.0,1.30", "Ada,KE-0008,A-01,54.2,1.32", "Ada,N-1,E01,54.1,1.35"]
  preview(tab, usual_delivery)
  expect faults(tab, 1) == ["2", "3", "4", "5"] and tab.is_disabled(book_it)
  expect faults(tab, 3).all(advice => advice.contains("is already booked"))
}

test "bad rows, a missing heading or no modules are explained, and can't be booked" {
  set_time_limit(120s)
  tab = open_small_stock()
  preview(tab, bad_delivery)
  keep_made_up_stock(tab)
  expect faults(tab, 1) == ["3", "4", "5", "6", "7", "8", "9"] and tab.is_disabled(book_it)
  expect faults(tab, 2)
    == ["Module", "Module", "Model", "Capacity", "Resistance", "Damage", "Received"]
  expect faults(tab, 3)[3] == "Enter 0 to 200 Ah, in steps of 0.1 Ah."
  paste_delivery(tab, headings)
  expect refusal(tab) == "This delivery has no modules." and tab.is_disabled(book_it)
  paste_delivery(tab, usual_delivery.replace("Shelf", "Place"))
  expect faults(tab, 3) == ["The Shelf heading is missing."] and tab.is_disabled(book_it)
  tab.click("Close")
  expect record_count(tab) == 13
}

test "all of a row's faults are listed at once, column by column" {
  tab = open_small_stock()
  preview(tab, "Module;Model;Shelf;Capacity;Resistance\nN 1;Kestrel; ;;1,350")
  expect faults(tab, 1) == ["2", "2", "2", "2"]
  expect faults(tab, 2) == ["Module", "Shelf", "Capacity", "Resistance"]
  expect faults(tab, 3)[2..] == [
    "Enter both readings, or leave both blank if it hasn't been tested.",
    "Enter 0.01 to 20 mΩ.",
  ]
}

const as_undamaged = "There's no Damage column, so every module will be booked as undamaged."

test "whatever its heading, damage is counted or refused, or else the clerk is warned" {
  set_time_limit(120s)
  tab = open_small_stock()
  preview(tab, usual_delivery)
  keep_made_up_stock(tab)
  for heading in [
    "", "dAMAGE", "Damages", "Un-damaged?", "Damge", "Condition", "Dégâts", "Received",
  ] {
    paste_delivery(tab, "{heading},Module,Model,Shelf,Capacity,Resistance\nSwollen,N-1,Wren,E01,,")
    if tab.is_disabled(book_it) or tab.texts(css(".counts dd")).last() == "1" { continue }
    shown = tab.texts(css("[aria-label=Preview]")).join("")
    expect (heading, shown.contains(heading), shown.contains(as_undamaged)) == (heading, true, true)
  }
}

test "the preview names each heading that it ignores, and says if there's no Damage column" {
  set_time_limit(120s)
  tab = open_small_stock()
  preview(tab, usual_delivery)
  keep_made_up_stock(tab)
  for (last_headings, last_cells, notes) in [
    ("Damage", "", ""),
    ("Condition", "Swollen", "The column “Condition” is ignored. {as_undamaged}"),
    ("Van,,From,Van,Damage", "1,,Ayr,2,", "The columns “Van”, “From” are ignored."),
    ("Damage,Damage notes", "Swollen,left side", "The column “Damage notes” is ignored."),
  ] {
    top = "Module,Model,Shelf,Capacity,Resistance,{last_headings}"
    paste_delivery(tab, "{top}\nN-1,Kestrel,E01,54.1,1.35,{last_cells}")
    expect tab.texts(css("[aria-label=Preview] .alert")).join(" ") == notes
    expect not tab.is_disabled(book_it)
  }

  tab.click(book_it)
  expect saved_stock(tab).modules[first_booked].damage == :swollen
}

test "a delivery can come from a file, and there's a template for one" {
  set_time_limit(120s)
  tab = open_small_stock()
  open_delivery_form(tab)
  expect tab.is_disabled(book_it)
  tab.click("Download a template")
  expect tab.downloads()[0].text().lines() == headings.lines()
  tab.add_file("book.xlsx", "application/zip", ['P', 'K', 3, 4, 20, 0])
  tab.type(css("input[type=file]"), "book.xlsx")
  expect tab.has_text(css(".problem"), "book.xlsx is empty, or couldn't be read as text.")
  tab.add_file("lorry.csv", "text/csv", windows_file.bytes)
  tab.type(css("input[type=file]"), "lorry.csv")
  keep_made_up_stock(tab)
  tab.click(book_it)
  expect record_row(tab, first_booked)
    == ["ab-7", "Kestrel 60", "Available", "54.1", "1.35", "E01", "2027-03-01"]
  tab.click("Find sets")
  expect headline(tab) == "3 full sets of 3 × Kestrel 60" and saved_stock(tab).modules.size == 14
}

test "a Latin-1 file is booked, though each of its lines ends differently" {
  tab = open_small_stock()
  open_delivery_form(tab)
  var file = concat(["Module,Model,Shelf,Capacity,Resistance\r", "N-1,Wren,"])
  file.push(0xc9)
  file.extend("tage 2,45,1.5\nN-2,Wren,E01,,\r\n")
  tab.add_file("lorry.csv", "text/csv", file)
  tab.type(css("input[type=file]"), "lorry.csv")
  keep_made_up_stock(tab)
  tab.click(book_it)
  expect record_row(tab, first_booked)[..6]
    == ["N-1", "Wren 50", "Available", "45.0", "1.50", "Étage 2"]
  expect record_row(tab, first_booked + 1)[2] == "Untested"
}

test "a booking that can't be saved keeps its text, and of two tabs only the first can make it" {
  set_time_limit(120s)
  (first, second) = (open_small_stock(), open_tab("/"))
  for tab in [first, second] {
    preview(tab, usual_delivery)
    keep_made_up_stock(tab)
  }

  first.set_storage_full(true)
  first.click(book_it)
  expect first.has_text(css(".problem"), "couldn't be saved")
  expect record_count(first) == 13 and first.value("Or paste its text") == usual_delivery
  first.set_storage_full(false)
  first.click(book_it)
  expect second.is_disabled(book_it) and faults(second, 1) == ["2", "3", "4", "5"]
  expect record_count(first) == 17 and record_count(second) == 17
  open_delivery_form(first)
  expect first.value("Or paste its text") == ""
}

fn book_while_frozen(tab: BrowserTab, text: Str) -> Warehouse {
  var stock = saved_stock(tab)
  expect delivery.book(edit stock, text, :keep, helpers.today)
  save_elsewhere(tab, stock, is_heard: false)
  stock
}

test "a tab that was frozen can't book a delivery that another has booked meanwhile" {
  tab = open_small_stock()
  preview(tab, usual_delivery)
  keep_made_up_stock(tab)
  booked = book_while_frozen(tab, usual_delivery)
  tab.click(book_it)
  expect tab.has_text(css(".problem"), "nothing was booked") and faults(tab, 1).size == 4
  expect saved_stock(tab) == booked and record_count(tab) == 17
  expect tab.value("Or paste its text") == usual_delivery
}

test "the made-up stock can be removed once no set is held, and then never again" {
  set_time_limit(120s)
  tab = open_small_stock()
  hold_set(tab, 1, "Ada")
  preview(tab, usual_delivery)
  tab.click(remove_it)
  expect refusal(tab).contains("while a set is held") and tab.is_disabled(book_it)
  tab.click("Close")
  sell_hold(tab, 1)
  open_delivery_form(tab)
  tab.click(book_it)
  expect tab.has_text(css(".confirm"), "Its 13 records, and 1 sale to Ada, will be removed.")
  tab.click("Cancel")
  expect record_count(tab) == 13
  tab.click(book_it)
  tab.click("Remove it and book")
  for _ in 0..2 {
    tab.click("Test records")
    expect record_count(tab) == 4 and tab.is_visible("Sold (0)")
    tab.click("Find sets")
    expect headline(tab) == "0 full sets of 3 × Kestrel 60"
    expect tab.texts(css(".tally")) == ["1 module qualifies: 0 in sets, and 1 left over."]
    tab.reload()
  }

  preview(tab, headings + "KE-0001,Kestrel,E01,50,1.5,,")
  expect tab.count(css("dialog [type=radio]")) == 0
  tab.click(book_it)
  expect record_count(tab) == 5
}

test "a sold module's serial can't be booked, unless it goes with the made-up stock" {
  tab = open_small_stock()
  hold_set(tab, 1, "Ada")
  sell_hold(tab, 1)
  preview(tab, headings + "KE-0001,Kestrel,E01,50,1.5,,")
  keep_made_up_stock(tab)
  expect faults(tab, 2) == ["Module"] and tab.is_disabled(book_it)
  tab.click(remove_it)
  expect faults(tab, 2).is_empty() and not tab.is_disabled(book_it)
}

test "a yes to removing the made-up stock doesn't remove a delivery that was booked meanwhile" {
  tab = open_small_stock()
  preview(tab, usual_delivery)
  tab.click(remove_it)
  tab.click(book_it)
  booked = book_while_frozen(tab, headings + "R-1,Wren,E01,,,,")
  tab.click("Remove it and book")
  expect tab.has_text(css(".problem"), "nothing was booked") and saved_stock(tab) == booked
  expect tab.count(css("dialog [type=radio]")) == 0
  tab.click(book_it)
  expect record_count(tab) == 18
}

test "the form fits a phone, with its counts and pages of faults" {
  tab = open_small_stock()
  tab.resize(360, 740)
  preview(tab, bad_delivery + "\n{"W".repeat(20)},Wren,E01,,,,".repeat(30))
  tab.click(css("dialog [aria-label='Next page']"))
  expect faults(tab, 1).last() == "Line 39" and tab.count(css(".problem")) == 0
  for part in ["html", "dialog", ".faults"] { expect not tab.overflows_horizontally(css(part)) }
}

// These are all alike, which gives the search the most ways to place its window.
fn kestrels(prefix: Str, count: Size) -> Text {
  headings + List.filled_by(count, number => "{prefix}-{number},Kestrel,E01,48,1.7,,").join("\n")
}

test "a model can be booked up to 500 and searched, and a sale makes room for more" {
  set_time_limit(120s)
  tab = open_small_stock()
  preview(tab, kestrels("A", 490))
  keep_made_up_stock(tab)
  expect refusal(tab)
    .starts_with("This would leave 501 unsold, undamaged Kestrel 60 modules. The limit is 500")
  expect tab.is_disabled(book_it)
  paste_delivery(tab, kestrels("A", 489))
  tab.click(book_it)
  tab.click("Find sets")
  expect headline(tab) == "165 full sets of 3 × Kestrel 60"
  hold_set(tab, 1, "Ada")
  sell_hold(tab, 1)
  preview(tab, kestrels("B", 4))
  expect refusal(tab).contains("The limit is 500") and tab.is_disabled(book_it)
  paste_delivery(tab, kestrels("B", 3))
  tab.click(book_it)
  expect saved_stock(tab).modules.size == 13 + 489 + 3
}
