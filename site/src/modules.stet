// A salvaged battery module, and what the test bench found out about it.
import time { Date }

// Readings are exact decimals, so a set that sits right on a limit is never lost to rounding.
pub type AmpHours = Decimal(1)
pub type Milliohms = Decimal(2)

// These are the ranges that the bench can measure.
pub type Capacity = AmpHours where 0 <= it <= 200, "Enter 0 to 200 Ah."
pub type Resistance = Milliohms where 0.01 <= it <= 20, "Enter 0.01 to 20 mΩ."

pub table Model | label: Str   | code: Str | rated: Capacity {
  kestrel       | "Kestrel 60" | "KE"      | 60.0
  marlin        | "Marlin 75"  | "MA"      | 75.0
  oryx          | "Oryx 94"    | "OR"      | 94.0
  wren          | "Wren 50"    | "WR"      | 50.0
}

pub table Damage | label: Str {
  swollen        | "Swollen"
  cracked        | "Cracked case"
  corroded       | "Corroded terminals"
}

// The serial on a real module's label.
pub type Serial = Text
  where 1 <= it.size <= 20
    and it[0] != '-'
    and it.bytes.all(c => c is 'A'..='Z' | 'a'..='z' | '0'..='9' | '-')

pub data Reading { capacity: Capacity, resistance: Resistance }

pub data Module {
  key id: Int,
  model: Model,
  received: Date,
  shelf: Text,
  // This is none until the module has been tested.
  reading: Reading?,
  damage: Damage? = none,
  // This is none for a made-up module, whose serial comes from its model and its id.
  booked_as: Serial? = none,
}

// A module that's tested and undamaged. Sets are made only of these. It has no serial or shelf, so
// a set, a hold or a sale stays equal to itself when those are corrected on the record.
pub data Candidate {
  key id: Int,
  model: Model,
  received: Date,
  capacity: Capacity,
  resistance: Resistance,
  // A real module may take a made-up one's id, once that has been removed.
  is_made_up: Bool,
}

pub fn Module.is_made_up(self) -> Bool { @booked_as is none }

pub fn Module.candidate(self) -> Candidate? {
  claim (result is none) == (@reading is none or @damage is not none)

  if @damage is not none { return none }
  Reading { capacity, resistance } = try @reading
  Candidate {
    id: @id,
    model: @model,
    received: @received,
    capacity,
    resistance,
    is_made_up: @is_made_up(),
  }
}

// This is none once a made-up module has been removed, even if a real one has taken its id.
pub fn Candidate.record_in(self, records: [Module]) -> read Module? {
  record = try records.get(@id)
  if record.is_made_up() == @is_made_up { record } else { none }
}

pub fn Module.serial(self) -> Text { @booked_as else made_up_serial(@model, @id) }

// Ids count from 0, and labels from 1.
fn made_up_serial(model: Model, id: Int) -> Text { "{model.code}-{(id + 1).zero_pad(4)}" }

expect made_up_serial(:oryx, 41) == "OR-0042"

// Serials that differ only in case are the same one.
pub fn Module.serial_key(self) -> Text { @serial().lower_ascii() }
