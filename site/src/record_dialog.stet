// Where the clerk enters a new test of a module, or notes its damage.
import widgets/dialog
import widgets/toasts
import ./entries { Scale }
import ./modules { AmpHours, Damage, Milliohms, Module, Reading, serial }
import ./store

pub view RecordDialog(module: Module, on.close) {
  var capacity = module.reading.map(reading => "{reading.capacity}") else ""
  var resistance = module.reading.map(reading => "{reading.resistance}") else ""
  var damage: Damage? = module.damage
  var as_opened = module
  var problem = ""

  live name = serial(module.model, module.id)

  fn save() {
    reading = read_entries(@capacity, @resistance) catch bad {
      @problem = bad.advice
      return
    }

    match store.record_test(@as_opened, reading, @damage) {
      :saved => {
        toasts.show("Saved the record of {@name}.", kind: :success)
        on.close()
      }
      :refused => @problem = why_refused(module.id)
      :unsaved => @problem = store.why_unsaved
      :unreadable => @problem = store.why_unreadable
    }
  }

  // This kind of dialog ignores a click outside it, which would lose the entries.
  <dialog.AlertDialog aria-label="Test record" on.close={on.close()}>
    <form on.submit={save()}>
      <hgroup>
        <h2>{@name}</h2>
        <p>"{module.model.label}, on shelf {module.shelf}"</p>
      </hgroup>
      <label>"Measured capacity, Ah" <input inputmode="decimal" value={edit @capacity}/></label>
      <label>"Internal resistance, mΩ" <input inputmode="decimal" value={edit @resistance}/></label>
      <label>
        "Damage"
        <select value={edit @damage}>
          <option value="">"None"</option>
          for kind in Damage.all { <option value={kind.name}>{kind.label}</option> }
        </select>
      </label>
      if not @problem.is_empty() { <p class="alert danger" role="alert">{@problem}</p> }
      <footer>
        <button type="button" on.click={on.close()}>"Cancel"</button>
        <button class="primary">"Save"</button>
      </footer>
    </form>
  </dialog.AlertDialog>
}

data BadEntry { advice: Text }

// Both are left blank for a module that hasn't been tested.
fn read_entries(capacity: Str, resistance: Str) -> Reading? {
  match (
    read_entry("Capacity", :capacity, capacity),
    read_entry("Resistance", :resistance, resistance),
  ) {
    (some(tenths), some(hundredths)) => Reading {
      capacity: AmpHours.units(tenths),
      resistance: Milliohms.units(hundredths),
    }
    (none, none) => none
    else => fail BadEntry {
      advice: "Enter both readings, or leave both blank if it hasn't been tested.",
    }
  }
}

fn read_entry(name: Str, scale: Scale, entry: Str) -> Int? {
  if entry.is_blank() { return none }
  steps = scale.steps(entry) else fail BadEntry { advice: "{name}: {scale.advice(entry)}" }
  steps
}

fn why_refused(id: Int) -> Text {
  if store.stock.is_held(id) {
    "This module has just been held. Release its set before you change its record."
  } else {
    "This record has just been changed elsewhere. Cancel, and open it again."
  }
}
