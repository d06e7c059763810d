// How a change to the stock is saved: in this tab's turn, from the last that any tab confirmed.
import json
import page
import ./stock_keys
import ./store
import ./turns { Revision, Turn, take_turn }
import ./warehouse { Warehouse }

// What can stop any change from being saved, even one that the rules allow.
pub table Trouble | message: Str {
  unsaved         | "Your changes couldn't be saved, so none were made. This browser's storage may be full or blocked."
  unreadable      | "Nothing can be changed while the saved stock can't be read. See the warning at the top of the page."
}

// The stock is no longer as the clerk saw it, as when another tab got there first.
pub data Outdated {}

// If this fails, with Trouble or with the change's own refusal, nothing has changed.
pub fn change<E>(make_change: pure fn(edit Warehouse) fails E) {
  (turn, stored) = await begin()
  if not store.can_read(stored) { fail Trouble.unreadable }
  var changed = store.last_read()
  make_change(edit changed)
  await save(turn, stored, changed)
}

// Saves the stock on show in place of what can't be read. It fails with Outdated if there's no
// longer any need, as when another tab has carried on first.
pub fn carry_on() {
  (turn, stored) = await begin()
  if store.can_read(stored) { fail Outdated {} }

  // If this tab hasn't heard yet that another has carried on, it keeps what that one saved.
  missed = missed_revision(turn).map(it => json.try_decode<Warehouse>(it.text)) else none
  await save(turn, stored, missed else store.last_read())
}

// A killed browser, or a turn that's cut short, can leave Storage behind for good.
task recover {
  turn = await take_turn() catch _ { return }
  _ = catch_up(turn)
}

// Waits for this tab's turn, catches up, and returns the turn with the text that's then stored.
fn begin() -> (Turn, Text?) {
  turn = await take_turn() catch _ { fail Trouble.unsaved }
  if not catch_up(turn) { fail Trouble.unsaved }
  (turn, store.read_again())
}

// Stores any revision that this tab has missed, though not over text that can't be read. Returns
// false if the browser wouldn't store it.
fn catch_up(turn: Turn) -> Bool {
  missed = missed_revision(turn) else return true
  stored = stock_keys.read_text()
  if stored is not none and not store.can_read(stored) { return true }
  store_revision(stored, missed)
}

// The newest revision, if this tab's Storage doesn't have it yet. A stamp is always stored after
// its text, so a tab that has the stamp has the text, or one that was put there since by other
// means.
fn missed_revision(turn: Turn) -> Revision? {
  newest = try turn.newest
  if stock_keys.read_stamp() == newest.stamp { none } else { newest }
}

// Text that's spoiled, or that has a later version's fields, is put aside before it's replaced.
fn save(turn: Turn, replaced: Text?, changed: Warehouse) {
  is_understood = store.understands(replaced)
  old_aside = stock_keys.read_aside()
  if not is_understood and not stock_keys.set_aside(replaced) { fail Trouble.unsaved }
  if await store_and_commit(turn, replaced, changed) { return }
  if not is_understood { _ = stock_keys.set_aside(old_aside) }
  fail Trouble.unsaved
}

// The change goes into Storage first, and is undone there if the turn can't be committed.
fn store_and_commit(turn: Turn, replaced: Text?, changed: Warehouse) -> Bool {
  revision = Revision { stamp: page.uuid(), text: json.encode(changed) }
  (old_stock, old_stamp) = (store.last_read(), stock_keys.read_stamp())
  if not store_revision(replaced, revision) { return false }

  // A change isn't shown until it's sure to stand.
  store.pin(old_stock)
  is_committed = await turn.commit(revision)
  store.unpin()
  if not is_committed {
    stock_keys.restore_text(replaced)
    stock_keys.set_stamp(old_stamp)
    recover.restart()
  }

  _ = store.read_again()
  is_committed
}

fn store_revision(replaced: Text?, revision: Revision) -> Bool {
  if not stock_keys.replace_text(replaced, revision.text) { return false }
  stock_keys.set_stamp(revision.stamp)
  true
}
