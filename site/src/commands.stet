// What the clerk can do to the stock. Each is made to the newest copy, and saved.
import ./calendar { read_date }
import ./delivery
import ./modules { Module }
import ./saving { Outcome, change }
import ./sets { MatchedSet }
import ./store
import ./warehouse { Hold, MadeUpChoice }

pub fn hold(set: MatchedSet, customer: Str) -> Outcome {
  since = read_date()
  await change(it => it.hold(set, customer, since))
}

pub fn release(seen: Hold) -> Outcome { await change(it => it.release(seen)) }

pub fn sell(seen: Hold) -> Outcome {
  date = read_date()
  await change(it => it.sell(seen, date))
}

// The file is read again, since its serials and dates may have gone wrong since the preview.
pub fn book(text: Str, choice: MadeUpChoice) -> Outcome {
  date = read_date()
  await change(it => delivery.book(edit it, text, choice, date))
}

pub fn correct(seen: Module, held: Hold?, wanted: Module) -> Outcome {
  await change(it => it.correct(seen, held, wanted))
}

pub fn correct_and_release(seen: Module, held: Hold, wanted: Module) -> Outcome {
  await change(it => it.correct_and_release(seen, held, wanted))
}

// Why that would be turned down, if it would be, so that the clerk isn't asked in vain.
pub fn check_held(seen: Module, held: Hold, wanted: Module) -> Outcome? {
  if not store.can_read(store.read_again()) { return :unreadable }
  if store.stock.can_correct(seen, copy held, wanted) { none } else { :refused }
}
