// Tabs take turns at changing the stock, and each turn starts from the newest revision.
//
// A tab has its own copy of Storage, which only catches up while the tab is idle, so reading that
// again proves nothing. IndexedDB has one copy for all tabs, and runs one transaction at a time.
import browser

const database_name = "matched sets"
const store_name = "saves"
const newest_key = "last"

// The saved stock's text, as one change left it, and a stamp that no other revision has.
pub data Revision { stamp: Text, text: Text }

// A turn is over at its tab's next `await`, so nothing may wait between `take_turn` and `commit`.
// `newest` is none until a change has been saved.
pub type Turn { pub readonly newest: Revision?, transaction: IDBTransaction }

// Waits for any turn that's under way, however long that takes. Fails if the storage is blocked.
pub fn take_turn() -> Turn {
  database = await open_database()
  transaction = database.transaction(store_name, :readwrite, durability: :strict)
  database.close()
  found = await transaction.object_store(store_name).get(newest_key).finished()
  Turn { newest: found?.as_text().map(entry => read_revision(entry)), transaction }
}

// Ends the turn with a new revision. Returns true once that's on disk, where every later turn will
// see it.
pub fn Turn.commit(self, revision: Revision) -> Bool {
  store = @transaction.object_store(store_name)
  _ = store.put("{revision.stamp} {revision.text}", newest_key) catch _ { return false }

  // Otherwise the other tabs would wait until this one was next idle.
  @transaction.commit()
  await @transaction.finished() catch _ { return false }
  true
}

fn read_revision(entry: Str) -> Revision {
  (stamp, text) = entry.cut(' ')
  Revision { stamp, text: text else panic("it was written by `commit`") }
}

fn open_database() -> IDBDatabase {
  opening = window.indexed_db.open(database_name)
  opening.on_upgradeneeded(_ => _ = database_of(opening).create_object_store(store_name))
  _ = await opening.finished()
  database_of(opening)
}

fn database_of(opening: IDBOpenDBRequest) -> IDBDatabase {
  opening.result?.as<IDBDatabase>() else panic("it has opened")
}
