import test_tabs { BrowserTab, css, open_blank_tab, open_tab }
import ./page_helpers { agree_to_carry_on, ask_for_threes, headline, hold_set, open_with_a_hold }

with test_tabs

fn is_warned(tab: BrowserTab) -> Bool { tab.count(css(".alert"), showing: "couldn't be read") == 1 }

fn saved_texts(tab: BrowserTab) -> (Text?, Text?) {
  (tab.stored(:unsent, "warehouse"), tab.stored(:unsent, "warehouse.unread"))
}

fn open_with_a_hold_then_spoil() -> BrowserTab {
  tab = open_with_a_hold()
  tab.store(:unsent, "warehouse", "nonsense")
  tab
}

test "the warning stays, and only searching works, until the clerk says yes to carrying on" {
  set_time_limit(120s)
  tab = open_tab("/")
  hold_set(tab, 1, "Ada")
  tab.store(:unsent, "warehouse", "nonsense")
  tab.reload()
  tab.click("Oldest first (5)")
  expect headline(tab) == "5 full sets of 12 × Kestrel 60"

  tab.reload()
  tab.click("Carry on from this stock…")
  expect tab.has_text(css("dialog"), "Holds and damage notes may be lost")
  expect tab.has_text(css("dialog"), "deliveries and sales may be lost too")
  tab.click("Cancel")
  expect is_warned(tab) and saved_texts(tab) == (some("nonsense"), none)

  agree_to_carry_on(tab)
  expect not is_warned(tab) and tab.stored(:unsent, "warehouse.unread") == "nonsense"
  hold_set(tab, 1, "Ben")
  tab.click("Held (1)")
  expect tab.texts(css(".hold h3")) == ["Ben"]
}

test "carrying on keeps the holds that were last read" {
  tab = open_with_a_hold_then_spoil()
  tab.click("Held (1)")
  tab.click("Release hold 1")
  tab.click("Release the set")
  expect tab.is_visible(Trouble.unreadable.message)
  agree_to_carry_on(tab)
  expect tab.texts(css(".hold h3")) == ["Ada"]
  tab.reload()
  tab.click("Held (1)")
  expect tab.texts(css(".hold h3")) == ["Ada"] and not is_warned(tab)
}

test "a yes allows changes in every tab, and a later yes in another undoes none of them" {
  (first, second, third) = (open_with_a_hold_then_spoil(), open_tab("/"), open_tab("/"))
  expect is_warned(second)
  third.click("Carry on from this stock…")
  agree_to_carry_on(first)
  ask_for_threes(second)
  hold_set(second, 1, "Ben")
  before = saved_texts(first)
  third.click("Carry on")
  expect saved_texts(first) == before and third.screen().contains("it wasn't replaced")
  expect [first, second, third].all(tab => tab.is_visible("Held (2)") and not is_warned(tab))
}

test "if carrying on can't be saved, nothing changes" {
  tab = open_with_a_hold_then_spoil()
  tab.set_storage_full(true)
  agree_to_carry_on(tab)
  expect tab.is_visible(Trouble.unsaved.message)
  expect is_warned(tab) and saved_texts(tab) == (some("nonsense"), none)
}

test "carrying on changes nothing if there's room to put the text aside, but none for the stock" {
  tab = open_tab("/")
  tab.store(:unsent, "warehouse", "nonsense")
  tab.store(:unsent, "warehouse.unread", "older nonsense")

  // Chromium keeps 5 × 2^20 characters for a site, and the sample stock takes over 50,000.
  tab.store(:local, "filler", "x".repeat((5 << 20) - 10_000))
  agree_to_carry_on(tab)
  expect is_warned(tab) and saved_texts(tab) == (some("nonsense"), some("older nonsense"))
}

test "what an earlier version left stops changes too, if it can't be read" {
  tab = open_blank_tab()
  tab.store(:local, "warehouse", "nonsense")
  tab.visit("/")
  hold_set(tab, 1, "Ben")
  expect tab.has_text(css("dialog .alert"), Trouble.unreadable.message)
  tab.click("Cancel")
  agree_to_carry_on(tab)
  hold_set(tab, 1, "Ben")
  expect tab.is_visible("Held (1)") and not is_warned(tab)
  expect tab.stored(:local, "warehouse") == "nonsense"
}

test "the clerk is told if what was saved can't be read" {
  tab = open_blank_tab()
  tab.store(:local, "warehouse", "nonsense")
  tab.visit("/")
  expect tab.has_text(css(".alert"), "couldn't be read")
}

test "a held set isn't held again after the saved stock goes bad" {
  tab = open_tab("/")
  hold_set(tab, 1, "Ada")
  tab.store(:unsent, "warehouse", "nonsense")
  tab.reload()
  hold_set(tab, 1, "Ben")
  expect tab.stored(:unsent, "warehouse") == "nonsense" and tab.is_visible("Held (0)")
  expect tab.has_text(css("dialog .alert"), "the saved stock can't be read")
}
