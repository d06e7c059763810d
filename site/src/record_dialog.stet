// Where the clerk enters a new test of a module, or notes its damage.
import widgets/dialog
import widgets/toasts
import ./entries { Scale, both_or_neither }
import ./modules { AmpHours, Damage, Milliohms, Module, Reading }
import ./store { Outcome }
import ./warehouse { Hold }

// `module` is the record as it was when the form opened.
pub view RecordDialog(module: Module, on.close) {
  var capacity = module.reading.map(reading => "{reading.capacity}") else ""
  var resistance = module.reading.map(reading => "{reading.resistance}") else ""
  var damage: Damage? = module.damage
  var hold_as_opened = store.stock.hold_of(module.id)
  var problem = ""

  live name = module.serial()
  live is_locked = @hold_as_opened is not none

  fn save() {
    reading = read_entries(@capacity, @resistance) catch bad {
      @problem = bad.advice
      return
    }

    if report(store.correct(module, none, Module { ..module, reading, damage: @damage })) { on.close() }
  }

  action save_held(hold: Hold) {
    skip if running

    wanted = Module { ..module, damage: @damage }
    if store.check_held(module, hold, wanted) is some(refusal) {
      _ = report(refusal)
      return
    }

    if @damage is none {
      on.close()
      return
    }

    if await dialog.confirm(
      "Note damage on {@name}, and release the set for {hold.customer}?",
      detail: "The whole set will be released. The rest of it goes back into the search, and may be sold to someone else.",
      accept: "Note it and release the set",
      is_destructive: true,
    ) {
      if report(store.correct_and_release(module, hold, wanted)) { await on.close() }
    }
  }

  // Tells the clerk how it went, and returns whether the record was saved.
  fn report(outcome: Outcome) -> Bool {
    match outcome {
      :saved => toasts.show("Saved the record of {@name}.", kind: :success)
      :refused => @problem = why_refused(module.id, @is_locked)
      :unsaved => @problem = store.why_unsaved
      :unreadable => @problem = store.why_unreadable
    }

    outcome == :saved
  }

  // This kind of dialog ignores a click outside it, which would lose the entries.
  <dialog.AlertDialog aria-label="Test record" on.close={on.close()}>
    <form on.submit={if @hold_as_opened is some(hold) { save_held(hold) } else { save() }}>
      <hgroup>
        <h2>{@name}</h2>
        <p>"{module.model.label}, on shelf {module.shelf}"</p>
      </hgroup>
      if @hold_as_opened is some(hold) {
        <p class="muted">"It's held for {hold.customer}, so its readings are locked."</p>
      }
      <label>
        "Measured capacity, Ah"
        <input inputmode="decimal" disabled={@is_locked} value={edit @capacity}/>
      </label>
      <label>
        "Internal resistance, mΩ"
        <input inputmode="decimal" disabled={@is_locked} value={edit @resistance}/>
      </label>
      <label>
        "Damage"
        <select value={edit @damage}>
          <option value="">"None"</option>
          for kind in Damage.all { <option value={kind.name}>{kind.label}</option> }
        </select>
      </label>
      if not @problem.is_empty() { <p class="alert danger" role="alert">{@problem}</p> }
      <footer>
        <button type="button" on.click={on.close()}>"Cancel"</button>
        <button class="primary">"Save"</button>
      </footer>
    </form>
  </dialog.AlertDialog>
}

data BadEntry { advice: Text }

// Both are left blank for a module that hasn't been tested.
fn read_entries(capacity: Str, resistance: Str) -> Reading? {
  match (
    read_entry("Capacity", :capacity, capacity),
    read_entry("Resistance", :resistance, resistance),
  ) {
    (some(tenths), some(hundredths)) => Reading {
      capacity: AmpHours.units(tenths),
      resistance: Milliohms.units(hundredths),
    }
    (none, none) => none
    else => fail BadEntry { advice: both_or_neither }
  }
}

fn read_entry(name: Str, scale: Scale, entry: Str) -> Int? {
  if entry.is_blank() { return none }
  steps = scale.steps(entry) else fail BadEntry { advice: "{name}: {scale.advice(entry)}" }
  steps
}

fn why_refused(id: Int, was_held: Bool) -> Text {
  if store.stock.is_sold(id) {
    "This module has just been sold, so nothing was done. Its record can no longer be edited."
  } else if was_held {
    "This record or its hold has just been changed elsewhere, so nothing was done. Cancel, and open it again."
  } else if store.stock.is_held(id) {
    "This module has just been held, so nothing was done. Cancel, and open it again."
  } else {
    "This record has just been changed elsewhere. Cancel, and open it again."
  }
}
