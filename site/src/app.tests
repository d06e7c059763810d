import test_tabs { css, open_tab, role, wait }
import ./page_helpers {
  enter, headline, hold_set, keep_made_up_stock, open_small_stock, preview, save_elsewhere,
  sell_hold, small_stock,
}
import ./warehouse { Warehouse }

with test_tabs

const small_delivery = """
  Module,Model,Shelf,Capacity,Resistance,Damage
  N-1,Kestrel 60,E01,54.1,1.35,
  N-2,Kestrel 60,E01,54.1,1.31,Swollen
  N-3,Kestrel 60,E02,,,
  N-4,Marlin 75,E02,60,1.2,
  """

// This is README.md's example, step by step.
test "on a first visit, a set is found, held and sold, and then a delivery is booked" {
  set_time_limit(120s)
  tab = open_tab("/")
  expect headline(tab) == "4 full sets of 12 × Kestrel 60"
  expect tab.texts(css(".tally")) == ["154 modules qualify: 48 in sets, and 106 left over."]
  expect tab.texts(css(".model .count")) == ["4 sets", "3 sets", "3 sets", "1 set"]
  hold_set(tab, 1, "Ada")
  expect headline(tab) == "3 full sets of 12 × Kestrel 60"
  expect tab.texts(css(".tally")) == ["142 modules qualify: 36 in sets, and 106 left over."]
  tab.click("Held (1)")
  tab.click("Pick list for hold 1")
  expect tab.count(css("dialog tbody tr")) == 12
  tab.click("Close")
  sell_hold(tab, 1)
  expect tab.is_visible("Held (0)") and tab.is_visible("Sold (1)")
  tab.click("Find sets")
  expect headline(tab) == "3 full sets of 12 × Kestrel 60"

  preview(tab, small_delivery)
  expect tab.texts(css(".counts dd")) == ["3", "1", "0", "0", "1", "1"]
  keep_made_up_stock(tab)
  tab.click("Book this delivery")
  expect tab.is_visible("Booked 4 modules.")
  tab.type(css("input[type=search]"), "N-3")
  tab.click("Edit N-3")
  expect tab.is_focused("Measured capacity, Ah")
}

test "the sets are listed with their ranges, spreads and ages" {
  tab = open_small_stock()
  expect headline(tab) == "2 full sets of 3 × Kestrel 60"
  expect tab.texts(css(".tally")) == ["9 modules qualify: 6 in sets, and 3 left over."]
  expect tab.texts(css(".set .range"))
    == ["50.0–50.2 Ah", "1.50–1.53 mΩ", "45.0–46.0 Ah", "1.80–1.85 mΩ"]
  expect tab.texts(css(".set .used"))
    == ["0.2 of 1.0", "0.03 of 0.10", "1.0 of 1.0", "0.05 of 0.10"]
  expect tab.attribute(css(".set:first-child [aria-label^=Capacity]"), "aria-valuenow") == "20"
  expect tab.attribute(css(".set:first-child [aria-label^=Resistance]"), "aria-valuenow") == "30"
  expect tab.texts(css(".age")) == ["30 days in stock on average", "310 days in stock on average"]
  wait(24h)
  expect tab.texts(css(".age"))[0] == "31 days in stock on average"
}

test "a real module's serial is shown as written, wherever serials appear" {
  tab = open_small_stock()
  var records = small_stock
  (records[0].booked_as, records[6].booked_as) = (some("ab-1"), some("Cd-7"))
  save_elsewhere(tab, Warehouse(records))
  expect tab.count(css("[data-tip^=ab-1]")) == 1
  tab.hover(css(".miss small"))
  wait(1s)
  expect tab.texts(css(".serials")) == ["Cd-7, KE-0008"]
  tab.click("Hold set 1")
  expect tab.texts(css("dialog td:first-child")) == ["ab-1", "KE-0002", "KE-0003"]
  tab.click("Cancel")
  tab.click("Test records")
  tab.click("Edit ab-1")
  expect tab.texts(css("dialog h2")) == ["ab-1"]
}

test "the oldest stock can be ranked first" {
  tab = open_small_stock()
  tab.click("Oldest first (2)")
  expect tab.texts(css(".age")) == ["310 days in stock on average", "30 days in stock on average"]
}

test "the counts follow each slider" {
  tab = open_small_stock()
  tab.type("Capacity spread slider", "1.4")
  expect tab.texts(css(".model .count")) == ["3 sets", "0 sets", "0 sets", "0 sets"]
  tab.type("Minimum capacity slider", "45.1")
  expect headline(tab) == "2 full sets of 3 × Kestrel 60"
  expect tab.texts(css(".limit small"))[0] == "75% of the 60.0 Ah that it held when new"
  tab.type("Resistance spread slider", "0.02")
  expect headline(tab) == "1 full set of 3 × Kestrel 60"
  tab.type("Modules in a set slider", "4")
  expect tab.has_text(css(".results .empty"), "No 4 of these modules are alike enough.")
  tab.type("Modules in a set slider", "10")
  expect tab.has_text(css(".results .empty"), "Too few modules qualify for a set of 10.")
}

test "each model keeps its own minimum" {
  tab = open_small_stock()
  enter(tab, "Minimum capacity", "48")
  tab.click(css(".model .name", text: "Oryx 94"))
  expect tab.value("Minimum capacity") == "65.8"
  tab.click(css(".model .name", text: "Kestrel 60"))
  expect tab.value("Minimum capacity") == "48.0"
}

test "an entry that makes no sense leaves the search as it was" {
  tab = open_small_stock()
  enter(tab, each("Modules in a set", "Capacity spread"), each("", "0", "-1", "999", "a dozen"))
  expect headline(tab) == "2 full sets of 3 × Kestrel 60"
}

test "the count beside each model and ranking is what choosing it gives" {
  set_time_limit(120s)
  tab = open_tab("/")
  ranking = css(".segmented button:nth-child({each(1, 2)})")
  tab.click(ranking)
  promised = tab.texts(css(".model .count"))
  for position, name in tab.texts(css(".model .name")) {
    tab.click(css(".model .name", text: name))
    expect tab.count(css(".set")).with_noun("set", "sets") == promised[position]
    for label in tab.texts(css(".segmented button")) {
      tab.click(label)
      expect label.ends_with("({tab.count(css(".set"))})")
    }

    tab.click(ranking)
  }
}

test "the widest search of the sample stock, which is the slowest, pairs off nearly all of it" {
  tab = open_tab("/")
  tab.type("Minimum capacity slider", "0")
  expect tab.has_text(css(".tally"), "180 modules qualify")
  tab.type("Capacity spread slider", "5")
  tab.type("Resistance spread slider", "0.5")
  expect tab.count(css(".set")) >= 12
  tab.type("Modules in a set slider", "2")
  expect tab.count(css(".set")) >= 88
}

test "every screen fits a phone" {
  set_time_limit(120s)
  tab = open_tab("/")
  tab.resize(360, 740)
  tab.click("Hold set 1")
  (last_reading, table) = (tab.bounding_box(role(:button, "mΩ")), tab.bounding_box(css(".picks")))
  expect last_reading.x + last_reading.width <= table.x + table.width
  enter(tab, "Customer", "Harbor".repeat(12))
  for name in ["Held (1)", "Test records", "Find sets"] {
    tab.click(name)
    expect not tab.overflows_horizontally(css("html"))
  }

  sell_hold(tab, 1)
  tab.click("Sold (1)")
  expect not tab.overflows_horizontally(css("html"))
  expect not tab.overflows_horizontally(css("[role=tablist]"))
}

test "clicking and typing at random never breaks the page" {
  set_time_limit(120s)
  tab = open_small_stock()
  tab.run_random_steps(60)
  tab.reload()
  expect tab.count(css(".alert")) == 0 and tab.count(css(".headline")) == 1
}
