import test_tabs { css, open_tab, wait }
import ./modules { Serial }
import ./page_helpers {
  enter, fill_in_record, headline, open_small_stock, save_elsewhere, small_stock,
}
import ./warehouse { Warehouse }

with test_tabs

test "a near miss says how many more it needs, and a range in which any will do" {
  tab = open_small_stock()
  expect tab.texts(css(".miss header > *")) == ["A", "Needs 1 more", "2 of 3"]
  expect tab.texts(css(".wanted")) == ["Any within 54.0–55.0 Ah, 1.30–1.40 mΩ will do"]
  enter(tab, "Modules in a set", "5")
  expect tab.texts(css(".miss h3")) == ["Needs 2 more", "Needs 2 more"]
  expect tab.count(css(".miss i")) == 10 and tab.count(css(".miss .missing")) == 4
}

test "a module that tests at any corner of the card's range completes the set" {
  tab = open_small_stock()
  enter(tab, "Resistance spread", "0.25")
  expect tab.texts(css(".wanted")) == ["Any within 54.0–55.0 Ah, 1.30–1.55 mΩ will do"]
  fill_in_record(tab, "KE-0011", [
    ("Measured capacity, Ah", each("54.0", "55.0")),
    ("Internal resistance, mΩ", each("1.30", "1.55")),
  ])
  tab.click("Save")
  tab.click("Find sets")
  expect headline(tab) == "3 full sets of 3 × Kestrel 60"
}

test "accepting a wider spread fills the near miss" {
  tab = open_small_stock()
  tab.click("Widen to 1.4 Ah → 3 sets")
  expect headline(tab) == "3 full sets of 3 × Kestrel 60"
  expect (tab.value("Capacity spread"), tab.value("Resistance spread")) == ("1.4", "0.1")
  expect tab.count(css(".miss")) == 0
}

test "each offer on the sample stock gives more sets, and as many as it says, even on a double click" {
  set_time_limit(120s)
  tab = open_tab("/")
  tab.click(each("Tightest first (4)", "Oldest first (5)"))
  offers = tab.texts(css(".miss button"))
  expect not offers.is_empty()
  before = tab.count(css(".set"))
  for position in 1..=3 {
    button = css(".miss:nth-child({position}) button")
    offer = tab.texts(button).first() else continue
    tab.double_click(button)
    expect tab.count(css(".set")) > before and offer.ends_with("→ {tab.count(css(".set"))} sets")
    enter(tab, "Capacity spread", "1.2")
    enter(tab, "Resistance spread", "0.12")
  }
}

test "a near miss names its modules by the serials that they have now" {
  tab = open_small_stock()
  var records = small_stock
  for serial in ["N-1", "N-10"] {
    records[6].booked_as = Serial.of(serial)
    save_elsewhere(tab, Warehouse(records))
    tab.hover(css(".miss small"))
    wait(1s)
    expect tab.texts(css(".serials")) == ["{serial}, KE-0008"]
  }
}
