import test_tabs { css }
import ./helpers { headings }
import ./page_helpers {
  correct_elsewhere, download_pick_list, enter, first_booked, hold_set, keep_made_up_stock,
  open_small_stock, open_with_a_delivery, open_with_a_hold, preview, replace_stock_elsewhere,
  saved_stock, sell_hold, show_holds,
}

with test_tabs

test "the pick list can be downloaded" {
  tab = open_small_stock()
  hold_set(tab, 2, "Ada, Ltd")
  tab.click("Held (1)")
  list = download_pick_list(tab, "hold 1")
  expect tab.downloads().size == 1 and list.file_name == "hold-1.csv"
  expect list.rows == [
    `"Ada, Ltd",KE-0004,A-01,45.0,1.80`,
    `"Ada, Ltd",KE-0005,A-01,45.5,1.85`,
    `"Ada, Ltd",KE-0006,A-01,46.0,1.82`,
  ]
}

test "a customer's name that looks like a formula is shown as it is, but defused in the CSV" {
  tab = open_small_stock()
  hold_set(tab, 1, "=Ada")
  show_holds(tab)
  expect tab.texts(css(".hold h3")) == ["=Ada"]
  expect download_pick_list(tab, "hold 1").rows.map(line => line.cut(',').0)
    == [`"'=Ada"`, `"'=Ada"`, `"'=Ada"`]
}

test "a pick list takes the shelves as Test records sorts them, whether it's held or sold" {
  set_time_limit(120s)
  shelves = [
    (1, "R12-1"), (2, "R4-1"), (3, "R1-1"), (4, "R11-1"), (5, "e1"), (6, "F1"), (7, "E2"),
    (9, "E10"), (10, "E10"),
  ]
  in_order = [5, 7, 9, 10, 6, 3, 2, 4, 1].map(number => "P-{number}")
  rows = shelves.map(((number, shelf)) => "P-{number},Wren,{shelf},45.0,1.50,,")
  tab = open_small_stock()
  preview(tab, headings + rows.join("\n"))
  keep_made_up_stock(tab)
  tab.click("Book this delivery")
  tab.click(css("th button", showing: "Shelf"))
  expect tab.texts(css("tbody td:first-child"))[first_booked..] == in_order

  tab.click("Find sets")
  tab.click(css(".model", showing: "Wren 50"))
  enter(tab, "Modules in a set", "9")
  hold_set(tab, 1, "Ada")
  show_holds(tab)
  for noun in ["hold", "sale"] {
    if noun == "sale" {
      sell_hold(tab, 1)
      tab.click("Sold (1)")
    }

    tab.click("Pick list for {noun} 1")
    expect tab.texts(css("dialog td:first-child")) == in_order
    tab.click("Download CSV")
    file = tab.downloads().last()?.text() else panic("it was downloaded")
    expect file.lines()[1..].map(line => Text(line.split(',').list()[1])) == in_order
    tab.click("Close")
  }
}

test "a sale has the pick list and the CSV that its hold had" {
  tab = open_with_a_hold()
  show_holds(tab)
  held = download_pick_list(tab, "hold 1")
  sell_hold(tab, 1)
  tab.click("Sold (1)")
  expect download_pick_list(tab, "sale 1") == held and tab.downloads().size == 2
  expect held.rows[0] == "Ada,KE-0001,A-01,50.0,1.50"
}

test "a pick list that's open follows a correction, and its set can still be held" {
  set_time_limit(120s)
  tab = open_with_a_delivery()
  is_held = each(false, true)
  if is_held {
    hold_set(tab, 2, "Ada")
    show_holds(tab)
  }

  tab.click(if is_held { "Pick list for hold 1" } else { "Hold set 2" })
  correct_elsewhere(tab)
  expect tab.texts(css("dialog td:nth-child(-n + 2)"))
    == ["KE-0007", "A-01", "KE-0008", "A-01", "N-10", "F02"]
  if not is_held {
    tab.type("Customer", "Ada")
    tab.click("Hold this set")
  }

  expect saved_stock(tab).hold_of(first_booked)?.customer == "Ada"
}

test "a made-up sale's pick list closes when the sale is removed" {
  tab = open_small_stock()
  hold_set(tab, 2, "Ada")
  sell_hold(tab, 1)
  tab.click("Sold (1)")
  tab.click("Pick list for sale 1")
  _ = replace_stock_elsewhere(tab, 1)
  expect tab.count(css("dialog")) == 0 and tab.has_text(css(".empty"), "No sets have been sold.")
}

test "a sale's pick list fits a phone, even with a long serial and shelf" {
  tab = open_small_stock()
  preview(tab, headings + "{"W".repeat(20)},Kestrel,North hall aisle 12 top rack,54.1,1.35,,")
  keep_made_up_stock(tab)
  tab.click("Book this delivery")
  tab.click("Find sets")
  hold_set(tab, 2, "Ada")
  sell_hold(tab, 1)
  tab.resize(360, 740)
  tab.click("Sold (1)")
  tab.click("Pick list for sale 1")
  (table, room) = (tab.bounding_box(css(".picks table")), tab.bounding_box(css(".picks")))
  expect table.x + table.width <= room.x + room.width
}
