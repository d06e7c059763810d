// The warehouse as this browser has saved it, which all of its tabs share.
import json
import locale
import page
import storage
import time { Date }
import ./delivery
import ./modules { Module }
import ./sample
import ./sets { MatchedSet }
import ./stock_keys { area, stock_key }
import ./turns { Save, Turn, take_turn }
import ./warehouse { Hold, MadeUpChoice, Warehouse }

pub var today = read_date()

// The sample stock isn't saved until it changes, so it's dated from the first visit.
live first_visit = storage.slot("first visit", @today, area: area, shows_notice: false)
live sample_stock = sample.stock(@first_visit.value)

// Earlier versions saved in :local. What they left there stands until the first change.
live earlier = storage.slot(stock_key, @sample_stock)

// This slot is only read. If a slot's own save fails, it shows the change anyway and stops
// following the other tabs, which could then hold the same modules.
live saved = storage.slot(stock_key, @earlier.value, area: area)

// A change isn't shown until it's sure to stand.
var before_save: Warehouse? = none

pub live stock = @before_save else @saved.value
pub live buyers = @stock.buyers()
pub live is_unreadable = @saved.is_unreadable or (@saved.found is none and @earlier.is_unreadable)

// If the saved data goes bad while the page is open, `stock` stays as it was last read.
pub live is_sample = @saved.found is none and @earlier.found is none

// A change is refused if the warehouse's rules don't allow it, as when another tab got there first.
// It's unsaved if the browser wouldn't store it, and isn't tried while the saved stock is
// unreadable. In each case, nothing has changed.
pub type Outcome = saved | refused | unsaved | unreadable

pub const why_unsaved = "Your changes couldn't be saved, so none were made. This browser's storage may be full or blocked."
pub const why_unreadable = "Nothing can be changed while the saved stock can't be read. See the warning at the top of the page."

// Another tab may have corrected a serial since the clerk saw a set or a hold. It's still the same
// one, so each change here relabels it first.
pub fn hold(set: MatchedSet, customer: Str) -> Outcome {
  since = read_date()
  await change(it => it.hold(set.relabeled(it.modules), customer, since))
}

pub fn release(seen: Hold) -> Outcome { await change(it => it.release(seen.relabeled(it.modules))) }

pub fn sell(seen: Hold) -> Outcome {
  date = read_date()
  await change(it => it.sell(seen.relabeled(it.modules), date))
}

// The file is read again, since its serials and dates may have gone wrong since the preview.
pub fn book(text: Str, choice: MadeUpChoice) -> Outcome {
  date = read_date()
  await change(it => delivery.book(edit it, text, choice, date))
}

pub fn correct(seen: Module, held: Hold?, wanted: Module) -> Outcome {
  await change(it => it.correct(seen, held?.relabeled(it.modules), wanted))
}

pub fn correct_and_release(seen: Module, held: Hold, wanted: Module) -> Outcome {
  await change(it => it.correct_and_release(seen, held.relabeled(it.modules), wanted))
}

// Why that would be turned down, if it would be, so that the clerk isn't asked in vain.
pub fn check_held(seen: Module, held: Hold, wanted: Module) -> Outcome? {
  if not can_read(read_again()) { return :unreadable }
  if @stock.can_correct(seen, held.relabeled(@stock.modules), wanted) { none } else { :refused }
}

// Saves the stock on show in place of what can't be read. It's refused if there's no longer any
// need, as when another tab has carried on first.
pub fn carry_on() -> Outcome {
  turn = await take_turn() catch _ { return :unsaved }
  if not catch_up(turn) { return :unsaved }
  text = read_again()
  if can_read(text) { return :refused }

  // If this tab hasn't heard yet that another has carried on, it keeps what that one saved.
  missed = missed_save(turn).map(it => json.try_decode<Warehouse>(it.text)) else none
  await save(turn, text, missed else @saved.value)
}

fn change(make_change: pure fn(edit Warehouse) -> Bool) -> Outcome {
  turn = await take_turn() catch _ { return :unsaved }
  if not catch_up(turn) { return :unsaved }
  text = read_again()
  if not can_read(text) { return :unreadable }
  var changed = copy @saved.value
  if not make_change(edit changed) { return :refused }
  await save(turn, text, changed)
}

// The last save, if this tab's Storage doesn't have it yet. A stamp is always stored after its
// text, so a tab that has the stamp has the text, or one that was put there since by other means.
fn missed_save(turn: Turn) -> Save? {
  last = try turn.last
  if stock_keys.read_stamp() == last.stamp { none } else { last }
}

// Stores any save that this tab has missed, though not over text that can't be read. Returns false
// if the browser wouldn't store it.
fn catch_up(turn: Turn) -> Bool {
  missed = missed_save(turn) else return true
  text = stock_keys.read_text()
  if text is not none and not can_read(text) { return true }
  put(text, missed)
}

// Catches up with any writes that this tab didn't hear, and returns the text that's saved.
fn read_again() -> Text? {
  text = stock_keys.read_text()
  @earlier.read_again()
  @saved.read_again()
  text
}

// This goes by the very text that a save would replace, which the slot may not have seen.
fn can_read(saved_text: Text?) -> Bool {
  text = saved_text else return not @earlier.is_unreadable
  json.try_decode<Warehouse>(text) is not none
}

// Text that's spoiled, or that has a later version's fields, is put aside before it's replaced.
fn save(turn: Turn, text: Text?, changed: Warehouse) -> Outcome {
  is_understood = text.map(it => @saved.value.is_written_as(it)) else true
  was_aside = stock_keys.read_aside()
  if not is_understood and not stock_keys.set_aside(text) { return :unsaved }
  if await write_and_record(turn, text, changed) { return :saved }
  if not is_understood { _ = stock_keys.set_aside(was_aside) }
  :unsaved
}

// The change goes into Storage and then into the turn. If the turn won't take it, it's undone.
fn write_and_record(turn: Turn, text: Text?, changed: Warehouse) -> Bool {
  next = Save { stamp: page.uuid(), text: json.encode(changed) }
  (before, was_stamped) = (copy @saved.value, stock_keys.read_stamp())
  if not put(text, next) { return false }

  @before_save = before
  is_recorded = await turn.record(next)
  @before_save = none
  if not is_recorded {
    stock_keys.restore_text(text)
    stock_keys.set_stamp(was_stamped)
    recover.restart()
  }

  @saved.read_again()
  is_recorded
}

fn put(replaced: Text?, next: Save) -> Bool {
  if not stock_keys.replace_text(replaced, next.text) { return false }
  stock_keys.set_stamp(next.stamp)
  true
}

// A killed browser, or a turn that's cut short, can leave Storage behind the last save for good.
task recover {
  turn = await take_turn() catch _ { return }
  _ = catch_up(turn)
}

fn read_date() -> Date {
  now = Clock.now()
  locale.local_date(now) else time.date(now)
}

task note_first_visit {
  if @first_visit.found is none { @first_visit.set(@today) }
}

// The page may be left open on a desk for days.
task follow_date {
  loop {
    await sleep(1m)
    @today = read_date()
  }
}
