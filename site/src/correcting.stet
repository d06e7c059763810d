// How a record is changed: by a new test, a note of damage, or a correction to its serial, model or
// shelf. `seen` is the record that the clerk began from, and `wanted` is what they made of it.
part of warehouse

pub type CorrectionRefusal =
  | serial_taken
  | just_sold
  | just_held
  | record_changed
  | record_or_hold_changed
  // It changes what's locked, or is the wrong kind of correction for a held module.
  | not_allowed

// Whether this is still the module's record, and that is still the hold that it's in, if any.
fn Warehouse.is_as_seen(self, seen: Module, hold: Hold?) -> Bool {
  @modules.get(seen.id) == seen and match hold {
    some(held) => @holds.has(held) and held.set.has(seen.id)
    none => not @is_promised(seen.id)
  }
}

// Whether another module, sold or not, has this record's serial.
fn Warehouse.is_serial_taken(self, wanted: Module) -> Bool {
  key = wanted.serial_key()
  @modules.any(other => other.id != wanted.id and other.serial_key() == key)
}

// A set is all of one model and has no damaged module, so it can't outlast such a change.
pub fn breaks_its_set(seen: Module, wanted: Module) -> Bool {
  wanted.model != seen.model or wanted.damage is not none
}

// A made-up module has no label to get wrong.
fn is_same_module(seen: Module, wanted: Module) -> Bool {
  wanted.id == seen.id
    and wanted.received == seen.received
    and wanted.is_made_up() == seen.is_made_up()
    and (not seen.is_made_up() or wanted.model == seen.model)
}

// Fails with the reason, if this correction can't be made.
pub fn Warehouse.check_correction(self, seen: Module, hold: Hold?, wanted: Module) {
  if not @is_as_seen(seen, hold) { fail @what_changed(seen, hold) }
  if @is_serial_taken(wanted) { fail CorrectionRefusal.serial_taken }
  if not is_same_module(seen, wanted) { fail CorrectionRefusal.not_allowed }

  // A held module's readings are what its customer has been promised.
  if hold is not none and wanted.reading != seen.reading { fail CorrectionRefusal.not_allowed }
}

fn Warehouse.what_changed(self, seen: Module, hold: Hold?) -> CorrectionRefusal {
  if @is_sold(seen.id) { return :just_sold }
  if hold is not none { return :record_or_hold_changed }
  if @is_held(seen.id) { :just_held } else { :record_changed }
}

// Saves the whole record, or fails and changes nothing. A held module stays in its hold.
pub fn Warehouse.correct(edit self, seen: Module, hold: Hold?, wanted: Module) {
  claim succeeds
    == (old @allows(seen, hold, wanted)
      and (hold is none or (wanted.model == seen.model and wanted.damage is none)))

  claim succeeds or identical(self, old self)
  claim if succeeds { @modules == (old @modules).with_item_at(seen.id, wanted) }
  claim @holds == old @holds and @sales == old @sales and @next_number == old @next_number

  @check_correction(seen, hold, wanted)
  if hold is not none and breaks_its_set(seen, wanted) { fail CorrectionRefusal.not_allowed }
  @modules[seen.id] = wanted
}

// Saves a record that breaks a held set, and releases that set: both, or neither.
pub fn Warehouse.correct_and_release(edit self, seen: Module, hold: Hold, wanted: Module) {
  claim succeeds
    == (old @allows(seen, hold, wanted)
      and (wanted.model != seen.model or wanted.damage is not none))

  claim if succeeds {
    @modules == (old @modules).with_item_at(seen.id, wanted)
      and @holds == (old @holds).filter(other => other != hold)
  } else {
    @modules == old @modules and @holds == old @holds
  }

  claim @sales == old @sales and @next_number == old @next_number

  @check_correction(seen, copy hold, wanted)
  if not breaks_its_set(seen, wanted) { fail CorrectionRefusal.not_allowed }
  _ = @release(hold)
  @correct(seen, none, wanted)
}

spec fn Warehouse.allows(self, seen: Module, hold: Hold?, wanted: Module) -> Bool {
  is_open_to_it = match hold {
    some(held) => @holds.has(held) and held.set.has(seen.id) and wanted.reading == seen.reading
    none => not @is_held(seen.id) and not @is_sold(seen.id)
  }

  is_label_allowed = if seen.booked_as is none {
    wanted.booked_as is none and wanted.model == seen.model
  } else {
    wanted.booked_as is not none
  }

  @modules.has(seen)
    and wanted.id == seen.id
    and wanted.received == seen.received
    and is_open_to_it
    and is_label_allowed
    and every other in @modules {
      other.id == seen.id or other.serial_key() != wanted.serial_key()
    }
}
