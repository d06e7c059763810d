import test_tabs { css, open_blank_tab }
import ./page_helpers { enter, headline, open_small_stock }

with test_tabs

test "a refused limit says what's allowed, and the search keeps the last good one" {
  tab = open_small_stock()
  for (field, entry, advice) in [
    ("Modules in a set", "96", "Enter 2 to 48 modules."),
    ("Capacity spread", "0", "Enter 0.1 to 5 Ah."),
    ("Capacity spread", "1.25", "Enter 0.1 to 5 Ah, in steps of 0.1 Ah."),
  ] {
    enter(tab, field, entry)
    expect tab.is_visible(advice)
    expect headline(tab) == "2 full sets of 3 × Kestrel 60"
  }
}

// Each limit, with the entries that are on its ends, one step beyond them, and too fine.
table Field  | label: Str          | range: Str        | step: Str  | ends: [Str]      | beyond: [Str]     | too_fine: Str {
  size       | "Modules in a set"  | "2 to 48 modules" | "1 module" | ["2", "48"]      | ["1", "49"]       | "3.5"
  minimum    | "Minimum capacity"  | "0 to 200 Ah"     | "0.1 Ah"   | ["0.0", "200.0"] | ["-0.1", "200.1"] | "42.05"
  capacity   | "Capacity spread"   | "0.1 to 5 Ah"     | "0.1 Ah"   | ["0.1", "5.0"]   | ["0.0", "5.1"]    | "1.0001"
  resistance | "Resistance spread" | "0.01 to 0.5 mΩ"  | "0.01 mΩ"  | ["0.01", "0.50"] | ["0.00", "0.51"]  | "0.125"
}

test "every limit takes all of the range that it gives, and gives it for whatever it refuses" {
  set_time_limit(120s)
  tab = open_small_stock()
  field = each(Field.all)
  before = (tab.value(field.label).to_float(), tab.texts(css(".overview hgroup")))
  for entry in field.beyond + ["", "a dozen", "1,000", "99999999999999999999"] {
    enter(tab, field.label, entry)
    expect tab.texts(css("[role=alert]")) == ["Enter {field.range}."]
  }

  enter(tab, field.label, field.too_fine)
  tab.press("tab")
  expect tab.texts(css("[role=alert]")) == ["Enter {field.range}, in steps of {field.step}."]
  expect (tab.value(field.label).to_float(), tab.texts(css(".overview hgroup"))) == before

  for entry in field.ends {
    enter(tab, field.label, entry)
    expect tab.texts(css("[role=alert]")).is_empty()
    tab.click("Held (0)")
    tab.click("Find sets")
    expect tab.value(field.label) == entry
  }
}

test "a limit can be typed with the clerk's own digits and decimal mark" {
  (language, entry) = each(("de", "1,4"), ("ar-EG", "١٫٤"), ("ja", " １.４ "))
  tab = open_blank_tab()
  tab.set_language(language)
  tab.visit("/")
  enter(tab, "Capacity spread", entry)
  expect tab.value("Capacity spread slider") == "1.4"
}
