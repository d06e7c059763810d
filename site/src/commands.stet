// What the clerk can do to the stock. Each is made to the newest copy and saved, or else fails
// and changes nothing.
import ./calendar { read_date }
import ./delivery
import ./modules { Module }
import ./saving { Outdated, Trouble, change }
import ./sets { MatchedSet }
import ./store
import ./warehouse { Hold, MadeUpChoice }

pub fn hold(set: MatchedSet, customer: Str) {
  since = read_date()
  await change(it => insist(it.hold(set, customer, since)))
}

pub fn release(seen: Hold) { await change(it => insist(it.release(seen))) }

pub fn sell(seen: Hold) {
  date = read_date()
  await change(it => insist(it.sell(seen, date)))
}

// The file is read again, since its serials and dates may have gone wrong since the preview.
pub fn book(text: Str, choice: MadeUpChoice) {
  date = read_date()
  await change(it => insist(delivery.book(edit it, text, choice, date)))
}

pub fn correct(seen: Module, held: Hold?, wanted: Module) {
  await change(it => it.correct(seen, held, wanted))
}

pub fn correct_and_release(seen: Module, held: Hold, wanted: Module) {
  await change(it => it.correct_and_release(seen, held, wanted))
}

// Fails as those two would, but changes nothing, so that the clerk isn't asked in vain.
pub fn check_correction(seen: Module, held: Hold?, wanted: Module) {
  if not store.can_read(store.read_again()) { fail Trouble.unreadable }
  store.stock.check_correction(seen, held, wanted)
}

// The page offers only what the stock on show allows, so a refusal means that it has changed.
fn insist(is_made: Bool) {
  if not is_made { fail Outdated {} }
}
