import test_tabs { BrowserTab, css, open_tab, wait }
import ./page_helpers { enter, headline, open_small_stock }

with test_tabs

fn dot(label: Str) -> Text { css(".dot[data-tip^={label}] > *") }

fn center(tab: BrowserTab, target: Str) -> Point {
  (box, plot) = (tab.bounding_box(target), tab.bounding_box(css(".plot")))
  Point { x: box.x + box.width / 2.0 - plot.x, y: box.y + box.height / 2.0 - plot.y }
}

fn is_near(one: F64, other: F64) -> Bool { (one - other).abs() < 1.5 }

test "each tested module of the model has the mark that fits it" {
  tab = open_small_stock()
  expect Mark.all.map(mark => tab.count(css(".dot .{mark.name}"))) == [6, 3, 1, 0, 1]
  expect tab.texts(css(".untested")) == ["1 untested, not shown"]
  expect tab.attribute(css("[data-tip^=KE-0010]"), "data-tip")
    == "KE-0010 · 54.1 Ah · 1.31 mΩ · Damaged"
}

test "a model with nothing to draw says so, and has no ticks" {
  tab = open_small_stock()
  expect tab.count(css(".tick")) > 0 and tab.count(css(".unstocked")) == 0
  tab.click(css(".model .name", text: "Wren 50"))
  expect tab.count(css(".tick")) == 0
  expect tab.texts(css(".unstocked")) == ["No tested Wren 50 modules are in stock."]
}

test "a module is drawn where the axes say that its readings are" {
  tab = open_small_stock()
  drawn = center(tab, dot("KE-0001"))
  expect is_near(drawn.x, center(tab, css(".tick.across", text: "50.0")).x)
  expect is_near(drawn.y, center(tab, css(".tick.up", text: "1.50")).y)
  shaded = tab.bounding_box(css(".too-weak")).width
  expect is_near(shaded, center(tab, css(".tick.across", text: "42.0")).x)
}

test "pointing at a set lights its modules, inside a window the size of the spreads" {
  tab = open_small_stock()
  tab.hover(css(".set:last-child"))
  expect tab.count(css(".dot.lit")) == 3 and tab.count(css(".lit[data-tip^=KE-0004]")) == 1

  // KE-0005 is half of each spread away from the set's lowest readings.
  (window, middle) = (center(tab, css(".window")), center(tab, dot("KE-0005")))
  expect is_near(window.x, middle.x) and is_near(window.y, middle.y)
  tab.hover(css("h1"))
  expect tab.count(css(".dot.lit")) == 0 and tab.count(css(".window")) == 0
}

test "the window follows the pointer, and doesn't count a damaged module" {
  tab = open_small_stock()
  damaged = center(tab, dot("KE-0010"))
  tab.point_at(css(".plot"), damaged.x, damaged.y)
  expect tab.texts(css(".window")) == ["2 usable here"]
}

test "a module that's right on the minimum isn't marked as below it" {
  tab = open_small_stock()
  tab.type("Minimum capacity slider", "45")
  expect tab.count(css(".dot .weak")) == 1
  tab.type("Minimum capacity slider", "45.1")
  expect tab.count(css(".dot .weak")) == 2
}

// What `target` shows at each stop of the Tab key, from the order form to the end of the page.
fn seen_by_tabbing(tab: BrowserTab, target: Str) -> List<Text> {
  var seen = List<Text>()
  tab.focus("Resistance spread slider")
  for _ in 0..7 {
    tab.press("tab")
    wait(1s)
    seen += tab.texts(css(target)).filter(text => not seen.has(text))
  }

  seen
}

test "the keyboard lights each set and near miss on the map" {
  tab = open_small_stock()
  expect seen_by_tabbing(tab, ".flag.lit") == ["1", "2", "A"]
  tab.focus("Capacity spread")
  expect tab.count(css(".lit")) == 0
}

test "the keyboard can find out which modules are in a near miss" {
  expect seen_by_tabbing(open_small_stock(), ".serials") == ["KE-0007, KE-0008"]
}

test "the arrow keys slide the window, as far as the map's edges" {
  tab = open_small_stock()
  tab.press_in("Resistance spread slider", "tab")

  // Its corner stops at 56.1 Ah and 1.25 mΩ. It then goes back to 54.1 Ah, and on to 54.0.
  for (arrow, presses) in [("right", 12), ("down", 12), ("left", 2)] {
    for _ in 0..presses { tab.press("shift+{arrow}") }
  }

  expect tab.texts(css(".window")) == ["1 usable here"]
  tab.press("left")
  expect tab.texts(css(".window")) == ["2 usable here"]
  tab.press("tab")
  expect tab.count(css(".window")) == 0
}

// The labels of each two flags that the browser has drawn over one another.
fn overlapping_flags(tab: BrowserTab) -> List<(Text, Text)> {
  (labels, boxes) = (tab.texts(css(".flag")), tab.bounding_boxes(css(".flag")))
  var found = List<(Text, Text)>()
  for later, a in boxes {
    for earlier, b in boxes[..later] {
      if a.x < b.x + b.width
          and b.x < a.x + a.width
          and a.y < b.y + b.height
          and b.y < a.y + a.height {
        found.push((labels[earlier], labels[later]))
      }
    }
  }

  found
}

test "the flags of 74 pairs don't overlap, on a desk or a phone, and a lit set shows its own" {
  set_time_limit(120s)
  tab = open_tab("/")
  (width, height) = each((1280, 800), (360, 740))
  tab.resize(width, height)
  enter(tab, "Modules in a set", "2")
  expect headline(tab) == "74 full sets of 2 × Kestrel 60"
  expect overlapping_flags(tab).is_empty() and tab.texts(css(".flag")).has("1")
  tab.hover(css(".set:last-child"))
  expect overlapping_flags(tab).is_empty() and tab.texts(css(".flag.lit")) == ["74"]
}

test "no flags overlap, whatever the order, the window's size or the group that's lit" {
  set_time_limit(120s)
  tab = open_tab("/")
  (model, size) = each(("Kestrel 60", "3"), ("Marlin 75", "2"), ("Oryx 94", "6"), ("Wren 50", "4"))
  tab.click(css(".model .name", text: model))
  enter(tab, "Modules in a set", size)
  for (width, height) in [(1920, 1200), (320, 600), (800, 900), (1160, 600)] {
    tab.resize(width, height)
    tab.hover(css("h1"))
    expect overlapping_flags(tab).is_empty() and tab.texts(css(".flag")).has("1")
    for (card, label) in [
      (".set:last-child", "{tab.count(css(".set"))}"),
      (".miss:first-child", "A"),
    ] {
      tab.hover(css(card))
      expect overlapping_flags(tab).is_empty() and tab.texts(css(".flag.lit")) == [label]
    }
  }
}

test "a flag that has room isn't left out" {
  expect open_tab("/").texts(css(".flag")) == ["1", "2", "3", "4", "A", "B", "C"]
}
