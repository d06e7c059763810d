// The stock on show, which follows what this browser has saved from any of its tabs.
import json
import storage
import ./calendar
import ./sample
import ./stock_keys { area, stock_key }
import ./warehouse { Warehouse }

// The sample stock isn't saved until it changes, so it's dated from the first visit.
live first_visit = storage.slot("first visit", calendar.today, area: area, shows_notice: false)
live sample_stock = sample.stock(@first_visit.value)

// Earlier versions saved in :local. What they left there stands until the first change.
live earlier = storage.slot(stock_key, @sample_stock)

// This slot is only read. If a slot's own save fails, it shows the change anyway and stops
// following the other tabs, which could then hold the same modules.
live current = storage.slot(stock_key, @earlier.value, area: area)

var pinned: Warehouse? = none

pub live stock = @pinned else @current.value
pub live buyers = @stock.buyers()

pub live is_unreadable =
  @current.is_unreadable or (@current.found is none and @earlier.is_unreadable)

// If the saved data goes bad while the page is open, `stock` stays as it was last read.
pub live is_sample = @current.found is none and @earlier.found is none

// Shows this stock until `unpin`, whatever is stored meanwhile.
pub fn pin(take shown: Warehouse) { @pinned = shown }
pub fn unpin() { @pinned = none }

// The stock as it was last read, even if another is pinned.
pub fn last_read() -> Warehouse { @current.value }

// Takes in any writes that this tab didn't hear, and returns the text that's stored.
pub fn read_again() -> Text? {
  text = stock_keys.read_text()
  @earlier.read_again()
  @current.read_again()
  text
}

// This goes by the very text that a save would replace, which the slot may not have seen.
pub fn can_read(stored: Text?) -> Bool {
  text = stored else return not @earlier.is_unreadable
  json.try_decode<Warehouse>(text) is not none
}

// Whether the stock as it was last read has all that this text says.
pub fn understands(stored: Text?) -> Bool {
  stored.map(text => @current.value.is_written_as(text)) else true
}

task note_first_visit {
  if @first_visit.found is none { @first_visit.set(calendar.today) }
}
