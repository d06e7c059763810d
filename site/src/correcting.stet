// How a record is changed: by a new test, a note of damage, or a correction to its serial, model or
// shelf. `seen` is the record that the clerk began from, and `wanted` is what they made of it.
part of warehouse

// Whether this is still the module's record, and that is still the hold that it's in, if any.
pub fn Warehouse.is_as_seen(self, seen: Module, hold: Hold?) -> Bool {
  @modules.get(seen.id) == seen and match hold {
    some(held) => @holds.has(held) and held.set.has(seen.id)
    none => not @is_promised(seen.id)
  }
}

// Whether another module, sold or not, has this record's serial.
pub fn Warehouse.is_serial_taken(self, wanted: Module) -> Bool {
  key = wanted.serial_key()
  @modules.any(other => other.id != wanted.id and other.serial_key() == key)
}

// A set is all of one model and has no damaged module, so it can't outlast such a change.
pub fn breaks_its_set(seen: Module, wanted: Module) -> Bool {
  wanted.model != seen.model or wanted.damage is not none
}

// A made-up module has no label to get wrong.
fn is_same_module(seen: Module, wanted: Module) -> Bool {
  wanted.id == seen.id
    and wanted.received == seen.received
    and wanted.is_made_up() == seen.is_made_up()
    and (not seen.is_made_up() or wanted.model == seen.model)
}

// A held module's readings are what its customer has been promised.
pub fn Warehouse.can_correct(self, seen: Module, hold: Hold?, wanted: Module) -> Bool {
  @is_as_seen(seen, hold)
    and is_same_module(seen, wanted)
    and (hold is none or wanted.reading == seen.reading)
    and not @is_serial_taken(wanted)
}

// Saves the whole record, or returns false and changes nothing. A held module stays in its hold.
pub fn Warehouse.correct(edit self, seen: Module, hold: Hold?, wanted: Module) -> Bool {
  claim result
    == (old @allows(seen, hold, wanted)
      and (hold is none or (wanted.model == seen.model and wanted.damage is none)))

  claim result or identical(self, old self)
  claim if result { @modules == (old @modules).with_item_at(seen.id, wanted) }
  claim @holds == old @holds and @sales == old @sales and @next_number == old @next_number

  if not @can_correct(seen, hold, wanted) { return false }
  if hold is not none and breaks_its_set(seen, wanted) { return false }
  @modules[seen.id] = wanted
  true
}

// Saves a record that breaks a held set, and releases that set: both, or neither.
pub fn Warehouse.correct_and_release(edit self, seen: Module, hold: Hold, wanted: Module) -> Bool {
  claim result
    == (old @allows(seen, hold, wanted)
      and (wanted.model != seen.model or wanted.damage is not none))

  claim if result {
    @modules == (old @modules).with_item_at(seen.id, wanted)
      and @holds == (old @holds).filter(other => other != hold)
  } else {
    @modules == old @modules and @holds == old @holds
  }

  claim @sales == old @sales and @next_number == old @next_number

  breaks_its_set(seen, wanted)
    and @can_correct(seen, copy hold, wanted)
    and @release(hold)
    and @correct(seen, none, wanted)
}

spec fn Warehouse.allows(self, seen: Module, hold: Hold?, wanted: Module) -> Bool {
  is_open_to_it = match hold {
    some(held) => @holds.has(held) and held.set.has(seen.id) and wanted.reading == seen.reading
    none => not @is_held(seen.id) and not @is_sold(seen.id)
  }

  is_label_allowed = if seen.booked_as is none {
    wanted.booked_as is none and wanted.model == seen.model
  } else {
    wanted.booked_as is not none
  }

  @modules.has(seen)
    and wanted.id == seen.id
    and wanted.received == seen.received
    and is_open_to_it
    and is_label_allowed
    and every other in @modules {
      other.id == seen.id or other.serial_key() != wanted.serial_key()
    }
}
