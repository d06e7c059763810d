import test_tabs { css, open_tab, wait }
import ./page_helpers { hold_set, open_with_a_hold, sell_hold }

with test_tabs

test "the sales are listed, last sold first, each with its hold's number and its own date" {
  set_time_limit(120s)
  tab = open_with_a_hold()
  hold_set(tab, 1, "Ben")
  tab.click("Sold (0)")
  expect tab.has_text(css(".empty"), "No sets have been sold.")
  sell_hold(tab, 2)
  expect tab.is_visible("Held (1)") and tab.is_visible("Sold (1)")
  tab.close()
  wait(24h)
  later = open_tab("/")
  sell_hold(later, 1)
  later.click("Sold (2)")
  expect later.is_visible("2 sets sold, with 6 modules in all")
  expect later.texts(css(".hold h3")) == ["Ada", "Ben"]
  expect later.texts(css(".hold p"))
    == ["Sale 1 · 3 × Kestrel 60 · Mar 2, 2027", "Sale 2 · 3 × Kestrel 60 · Mar 1, 2027"]
  expect later.texts(css(".used")) == ["0.2 of 1.0", "0.03 of 0.10", "1.0 of 1.0", "0.05 of 0.10"]
  expect later.texts(css(".hold button")) == ["Pick list", "Pick list"]
}
