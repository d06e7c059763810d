import test_tabs { css, open_tab }
import ./helpers { headings }
import ./page_helpers {
  agree_to_carry_on, download_pick_list, enter, first_booked, headline, hold_set,
  keep_made_up_stock, open_small_stock, preview, sell_hold, show_holds,
}

with test_tabs

test "with nothing held, the page leads back to the search" {
  tab = open_small_stock()
  tab.click("Held (0)")
  tab.click("Find a set")
  expect headline(tab) == "2 full sets of 3 × Kestrel 60"
}

test "each hold keeps the limits that it was found with, and the newest comes first" {
  tab = open_small_stock()
  hold_set(tab, 2, "Ada")
  enter(tab, "Capacity spread", "0.3")
  hold_set(tab, 1, "Ben")
  tab.click("Held (2)")
  expect tab.is_visible("2 sets held, with 6 modules in all")
  expect tab.texts(css(".hold h3")) == ["Ben", "Ada"]
  expect tab.texts(css(".hold p"))[0] == "Hold 2 · 3 × Kestrel 60 · Mar 1, 2027"
  expect tab.texts(css(".used")) == ["0.2 of 0.3", "0.03 of 0.10", "1.0 of 1.0", "0.05 of 0.10"]
}

test "releasing asks about that set's customer first, and brings back only that set" {
  tab = open_small_stock()
  hold_set(tab, 1, "Ada")
  hold_set(tab, 1, "Ben")
  tab.click("Held (2)")
  tab.click("Release hold 1")
  expect tab.texts(css("dialog h2")) == ["Release the set for Ada?"]
  tab.click("Cancel")
  tab.click("Release hold 2")
  expect tab.texts(css("dialog h2")) == ["Release the set for Ben?"]
  tab.click("Release the set")
  expect tab.texts(css(".hold h3")) == ["Ada"]
  tab.click("Find sets")
  expect tab.texts(css(".set .range")) == ["45.0–46.0 Ah", "1.80–1.85 mΩ"]
}

test "the pick list can be downloaded" {
  tab = open_small_stock()
  hold_set(tab, 2, "Ada, Ltd")
  tab.click("Held (1)")
  list = download_pick_list(tab, "hold 1")
  expect tab.downloads().size == 1 and list.file_name == "hold-1.csv"
  expect list.rows == [
    `"Ada, Ltd",KE-0004,A-01,45.0,1.80`,
    `"Ada, Ltd",KE-0005,A-01,45.5,1.85`,
    `"Ada, Ltd",KE-0006,A-01,46.0,1.82`,
  ]
}

test "a customer's name that looks like a formula is shown as it is, but defused in the CSV" {
  tab = open_small_stock()
  hold_set(tab, 1, "=Ada")
  show_holds(tab)
  expect tab.texts(css(".hold h3")) == ["=Ada"]
  expect download_pick_list(tab, "hold 1").rows.map(line => line.cut(',').0)
    == [`"'=Ada"`, `"'=Ada"`, `"'=Ada"`]
}

test "a yes to releasing one customer's set doesn't release another's that has its number" {
  first = open_small_stock()
  hold_set(first, 1, "Ada")
  first.click("Held (1)")
  first.click("Release hold 1")

  // Once the saved data is cleared or spoiled, holds are numbered from 1 again.
  left = each(none, some("nonsense"))
  first.store(:unsent, "warehouse", left)
  second = open_tab("/")
  if left is not none { agree_to_carry_on(second) }
  hold_set(second, 1, "Ben")
  first.click("Release the set")
  expect first.texts(css(".hold h3")) == ["Ben"]
  expect first.is_visible("The set for Ada is no longer held, so nothing was released.")
}

test "a pick list takes the shelves as Test records sorts them, whether it's held or sold" {
  set_time_limit(120s)
  shelves = [
    (1, "R12-1"), (2, "R4-1"), (3, "R1-1"), (4, "R11-1"), (5, "e1"), (6, "F1"), (7, "E2"),
    (9, "E10"), (10, "E10"),
  ]
  in_order = [5, 7, 9, 10, 6, 3, 2, 4, 1].map(number => "P-{number}")
  rows = shelves.map(((number, shelf)) => "P-{number},Wren,{shelf},45.0,1.50,,")
  tab = open_small_stock()
  preview(tab, headings + rows.join("\n"))
  keep_made_up_stock(tab)
  tab.click("Book this delivery")
  tab.click(css("th button", showing: "Shelf"))
  expect tab.texts(css("tbody td:first-child"))[first_booked..] == in_order

  tab.click("Find sets")
  tab.click(css(".model", showing: "Wren 50"))
  enter(tab, "Modules in a set", "9")
  hold_set(tab, 1, "Ada")
  show_holds(tab)
  for noun in ["hold", "sale"] {
    if noun == "sale" {
      sell_hold(tab, 1)
      tab.click("Sold (1)")
    }

    tab.click("Pick list for {noun} 1")
    expect tab.texts(css("dialog td:first-child")) == in_order
    tab.click("Download CSV")
    file = tab.downloads().last()?.text() else panic("it was downloaded")
    expect file.lines()[1..].map(line => Text(line.split(',').list()[1])) == in_order
    tab.click("Close")
  }
}
