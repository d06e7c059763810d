import test_tabs { BrowserTab, css, open_tab }
import ./page_helpers {
  ask_for_threes, enter, headline, hold_set, open_small_stock, save_elsewhere, small_stock,
}
import ./warehouse { Warehouse }

with test_tabs

fn pick_model(tab: BrowserTab, name: Str) { tab.click(css(".model .name", text: name)) }

// The model, the four limits and the ranking.
fn order_shown(tab: BrowserTab) -> List<Text> {
  limits = ["Modules in a set", "Minimum capacity", "Capacity spread", "Resistance spread"]
  ranking = tab.texts(css(".segmented [aria-pressed=true]"))[0]
  tab.texts(css(".model:has(:checked) .name"))
    + limits.map(label => tab.value(label))
    + [Text(ranking.cut(' ').0)]
}

const usual_order: List<Text> = ["Kestrel 60", "12", "42.0", "1.2", "0.12", "Tightest"]

test "a reload keeps the order, and each tab has its own" {
  set_time_limit(120s)
  (second, first) = (open_tab("/"), open_small_stock())
  enter(first, "Minimum capacity", "45.5")
  first.click("Oldest first (1)")
  pick_model(first, "Marlin 75")
  first.reload()
  expect order_shown(first) == ["Marlin 75", "3", "52.5", "1.0", "0.10", "Oldest"]
  pick_model(first, "Kestrel 60")
  expect first.value("Minimum capacity") == "45.5"
  expect headline(first) == "1 full set of 3 × Kestrel 60"

  expect order_shown(second) == usual_order
  second.reload()
  expect order_shown(second) == usual_order and order_shown(open_tab("/")) == usual_order
}

test "a kept order that's unreadable or out of range gives way, and leaves the stock alone" {
  set_time_limit(120s)
  tab = open_small_stock()
  hold_set(tab, 1, "Ada")
  enter(tab, "Minimum capacity", "45.5")
  stock = tab.stored(:unsent, "warehouse")
  sound = tab.stored(:session, "order") else panic("the order is kept")
  for (good, bad) in [
    ("\{", "nonsense"),
    (`"size":3`, `"size":49`),
    (`"capacity":1.0`, `"capacity":5.1`),
    (`"resistance":0.10`, `"resistance":0`),
    ("45.5", "200.1"),
    ("kestrel", "dodo"),
    ("tightest", "newest"),
  ] {
    tab.store(:session, "order", sound.replace(good, bad), is_heard: false)
    tab.reload()
    expect (bad, order_shown(tab)) == (bad, usual_order)
    expect tab.is_visible("Held (1)") and tab.count(css(".alert")) == 0
  }

  enter(tab, "Modules in a set", "4")
  tab.reload()
  expect tab.value("Modules in a set") == "4" and tab.stored(:unsent, "warehouse") == stock
}

test "the order can be changed while the storage is full, and is kept once there's room" {
  tab = open_tab("/")
  save_elsewhere(tab, Warehouse(small_stock))
  tab.store(:session, "order", each(none, some("nonsense"), some(json.encode(usual_choices))))
  tab.reload()
  tab.set_storage_full(true)
  ask_for_threes(tab)
  tab.hide()
  tab.show()
  tab.click("Oldest first (2)")
  expect headline(tab) == "2 full sets of 3 × Kestrel 60"
  expect not tab.screen().contains("couldn't be saved")

  tab.set_storage_full(false)
  enter(tab, "Minimum capacity", "45.5")
  tab.reload()
  expect order_shown(tab) == ["Kestrel 60", "3", "45.5", "1.0", "0.10", "Oldest"]
}
