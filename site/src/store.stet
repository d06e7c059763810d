// The warehouse as this browser has saved it, which all of its tabs share.
import locale
import storage
import time { Date }
import ./sample

pub var today = read_date()

var sample_stock = sample.stock(read_date())
live saved = storage.slot("warehouse", @sample_stock)

pub live stock = @saved.value

fn read_date() -> Date {
  now = Clock.now()
  locale.local_date(now) else time.date(now)
}

// The page may be left open on a desk for days.
task follow_date {
  loop {
    await sleep(1m)
    @today = read_date()
  }
}
