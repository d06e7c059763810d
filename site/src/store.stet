// The warehouse as this browser has saved it, which all of its tabs share.
import locale
import storage
import time { Date }
import widgets/toasts
import ./modules { Damage, Module, Reading }
import ./sample
import ./sets { MatchedSet }
import ./warehouse { Hold }

pub var today = read_date()

var sample_stock = sample.stock(read_date())
live saved = storage.slot("warehouse", @sample_stock)

pub live stock = @saved.value
pub live is_unreadable = @saved.is_unreadable

// If the saved data goes bad while the page is open, `stock` stays as it was last read.
pub live is_sample = @saved.found is none

// Returns false if the set is no longer available.
pub fn hold(set: MatchedSet, customer: Str) -> Bool {
  since = read_date()
  @saved.change(it => it.hold(set, customer, since))
}

// Returns false if the set is no longer held.
pub fn release(seen: Hold) -> Bool { @saved.change(it => it.release(seen)) }

// Returns false if the module is held, or its record is no longer `seen`.
pub fn record_test(seen: Module, reading: Reading?, damage: Damage?) -> Bool {
  @saved.change(it => it.record_test(seen, reading, damage))
}

// Reports a change, unless it couldn't be saved, in which case the slot shows a notice of its own.
pub fn announce(change: Str) {
  if not @saved.has_failed { toasts.show(change, kind: :success) }
}

fn read_date() -> Date {
  now = Clock.now()
  locale.local_date(now) else time.date(now)
}

// The page may be left open on a desk for days.
task follow_date {
  loop {
    await sleep(1m)
    @today = read_date()
  }
}
