// Where the clerk enters a new test of a module, notes its damage, or corrects its record.
import widgets/dialog
import widgets/toasts
import ./commands
import ./modules { Damage, Model, Module }
import ./record_fields { BadEntry, first_refusal, read_reading, read_serial, read_shelf }
import ./saving { Trouble }
import ./store
import ./warehouse { CorrectionRefusal, Hold, breaks_its_set }

// `module` is the record as it was when the form opened.
pub view RecordDialog(module: Module, on.close) {
  var serial = module.serial()
  var model = module.model
  var shelf = module.shelf
  var capacity = module.reading.map(reading => "{reading.capacity}") else ""
  var resistance = module.reading.map(reading => "{reading.resistance}") else ""
  var damage: Damage? = module.damage
  var hold_as_opened = store.stock.hold_of(module.id)
  var problem = ""

  live name = module.serial()
  live is_locked = @hold_as_opened is not none

  fn entered(edit bad: List<BadEntry>) -> Module {
    Module {
      ..module,
      booked_as: if module.is_made_up() { none } else { read_serial(@serial, edit bad) },
      model: @model,
      shelf: read_shelf(@shelf, edit bad),
      reading: read_reading(empty_if_blank(@capacity), empty_if_blank(@resistance), edit bad),
      damage: @damage,
    }
  }

  action save() {
    skip if running

    var bad = List<BadEntry>()
    wanted = entered(edit bad)
    @problem = first_refusal(bad) else ""
    if not bad.is_empty() { return }
    is_done = await submit(module, @hold_as_opened, wanted) catch e {
      @problem = match e {
        CorrectionRefusal(refusal) => explain(refusal, wanted)
        Trouble(trouble) => trouble.message
      }

      return
    }

    if is_done { await on.close() }
  }

  // This kind of dialog ignores a click outside it, which would lose the entries. It stays open
  // while the change waits its turn, to say how that went.
  <dialog.AlertDialog aria-label="Test record" on.close={if not save.running { on.close() }}>
    <form on.submit={save()}>
      <hgroup>
        <h2>{@name}</h2>
        <p>"{module.model.label}, on shelf {module.shelf}"</p>
      </hgroup>
      if @hold_as_opened is some(hold) {
        <p class="muted">"It's held for {hold.customer}, so its readings are locked."</p>
      }
      if module.is_made_up() {
        <p class="muted">"It's made up, so its serial and model can't be changed."</p>
      }
      <div class="pair">
        <label>
          "Module"
          <input
            spellcheck="false"
            autocapitalize="off"
            disabled={module.is_made_up()}
            value={edit @serial}
          />
        </label>
        <label>
          "Model"
          <select disabled={module.is_made_up()} value={edit @model}>
            for choice in Model.all { <option value={choice.name}>{choice.label}</option> }
          </select>
        </label>
      </div>
      <label>"Shelf" <input value={edit @shelf}/></label>
      // The focus starts below those, so that a test that's typed at once doesn't become the
      // serial.
      <div class="pair">
        <label>
          "Measured capacity, Ah"
          <input
            inputmode="decimal"
            autofocus={not @is_locked}
            disabled={@is_locked}
            value={edit @capacity}
          />
        </label>
        <label>
          "Internal resistance, mΩ"
          <input inputmode="decimal" disabled={@is_locked} value={edit @resistance}/>
        </label>
      </div>
      <label>
        "Damage"
        <select autofocus={@is_locked} value={edit @damage}>
          <option value="">"None"</option>
          for kind in Damage.all { <option value={kind.name}>{kind.label}</option> }
        </select>
      </label>
      if not @problem.is_empty() { <p class="alert danger" role="alert">{@problem}</p> }
      <footer>
        <button type="button" disabled={save.running} on.click={on.close()}>"Cancel"</button>
        <button class="primary">"Save"</button>
      </footer>
    </form>
  </dialog.AlertDialog>
}

// A field that shows nothing is blank, even if a zero-width space has been pasted into it.
fn empty_if_blank(entry: Str) -> Str {
  if entry.is_blank() { "" } else { entry }
}

// Saves the record, and says so. Returns false if the clerk would rather keep its set.
fn submit(seen: Module, held: Hold?, wanted: Module) -> Bool {
  if held is not none {
    commands.check_correction(seen, held, wanted)
    if wanted == seen { return true }
  }

  if held is some(hold) and breaks_its_set(seen, wanted) {
    if not await agrees_to_release(hold, seen, wanted) { return false }
    await commands.correct_and_release(seen, hold, wanted)
  } else {
    await commands.correct(seen, held, wanted)
  }

  toasts.show("Saved the record of {wanted.serial()}.", kind: :success)
  true
}

fn agrees_to_release(hold: Hold, seen: Module, wanted: Module) -> Bool {
  await dialog.confirm(
    "{what_breaks_the_set(seen, wanted)}, and release the set for {hold.customer}?",
    detail: "The whole set will be released. The rest of it goes back into the search, and may be sold to someone else.",
    accept: if wanted.damage is none {
      "Change it and release the set"
    } else {
      "Note it and release the set"
    },
    is_destructive: true,
  )
}

fn what_breaks_the_set(seen: Module, wanted: Module) -> Text {
  if wanted.model == seen.model {
    "Note damage on {wanted.serial()}"
  } else if wanted.damage is none {
    "Change the model of {wanted.serial()} to {wanted.model.label}"
  } else {
    "Note damage on {wanted.serial()}, change its model to {wanted.model.label}"
  }
}

fn explain(refusal: CorrectionRefusal, wanted: Module) -> Text {
  match refusal {
    :serial_taken => "Module: {wanted.serial()} is already on another record. Each module needs its own serial, ignoring case."
    :just_sold =>
      "This module has just been sold, so nothing was done. Its record can no longer be edited."
    :just_held => "This module has just been held, so nothing was done. Cancel, and open it again."
    :record_or_hold_changed => "This record or its hold has just been changed elsewhere, so nothing was done. Cancel, and open it again."

    // The form's locks keep it from asking for what isn't allowed.
    :record_changed | :not_allowed =>
      "This record has just been changed elsewhere. Cancel, and open it again."
  }
}
