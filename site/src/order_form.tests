import test_tabs { css }
import ./page_helpers { enter, headline, open_small_stock }

with test_tabs

test "a refused limit says what's allowed, and the search keeps the last good one" {
  tab = open_small_stock()
  for (field, entry, advice) in [
    ("Modules in a set", "96", "Enter 2 to 48 modules."),
    ("Capacity spread", "0", "Enter 0.1 to 5 Ah."),
    ("Capacity spread", "1.25", "Enter 0.1 to 5 Ah, in steps of 0.1 Ah."),
  ] {
    enter(tab, field, entry)
    expect tab.is_visible(advice)
    expect headline(tab) == "2 full sets of 3 × Kestrel 60"
  }
}
