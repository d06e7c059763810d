// Today's date, where the clerk is.
import locale
import time { Date }

// This is for showing, and may be up to a minute behind. A change is dated by `read_date`.
pub var today = read_date()

pub fn read_date() -> Date {
  now = Clock.now()
  locale.local_date(now) else time.date(now)
}

// The page may be left open on a desk for days.
task follow_date {
  loop {
    await sleep(1m)
    @today = read_date()
  }
}
