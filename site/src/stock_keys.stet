// The keys in Storage that hold the stock. Each write has a small function of its own, which the
// claims in app.stet watch, and nothing else may write them.
import page

// Unlike :local, this area keeps its latest writes when the browser is killed.
pub const area: page.StorageArea = :unsent
pub const stock_key = "warehouse"
const aside_key = "warehouse.unread"

// This has only the stamp of the stock's text, by which a tab can tell that it's behind. It keeps
// its misleading name because browsers already have a stamp under it.
const stamp_key = "last save"

pub fn read_text() -> Text? { Storage.get(area, stock_key) }
pub fn read_stamp() -> Text? { Storage.get(area, stamp_key) }
pub fn read_aside() -> Text? { Storage.get(area, aside_key) }

// Returns false if the browser wouldn't store it, or if `replaced` is no longer what's there.
pub fn replace_text(replaced: Text?, text: Str) -> Bool {
  Storage.set_if_unchanged(area, stock_key, replaced, text)
}

// Undoes `replace_text`.
pub fn restore_text(replaced: Text?) { _ = Storage.set(area, stock_key, replaced) }

// If there's no room for the stamp, the next turn just stores the same text again.
pub fn set_stamp(stamp: Str?) { _ = Storage.set(area, stamp_key, stamp) }

// Returns false if the browser wouldn't store it.
pub fn set_aside(text: Text?) -> Bool { Storage.set(area, aside_key, text) }
