// What's allowed in the fields that a delivery's row and the record form both have. Each reader
// adds what it refuses to `bad`, and its result then means nothing.
import unicode
import ./entries { Scale }
import ./modules { AmpHours, Milliohms, Reading, Serial }

pub table Field | label: Str {
  module        | "Module"
  model         | "Model"
  shelf         | "Shelf"
  capacity      | "Capacity"
  resistance    | "Resistance"
  damage        | "Damage"
  received      | "Received"
}

pub data BadEntry { field: Field, advice: Text, is_missing_reading: Bool = false }

pub fn read_serial(entry: Str, edit bad: List<BadEntry>) -> Serial? {
  serial = Serial.of(unicode.trim(entry))
  if serial is none {
    advice = "Enter 1 to 20 of A–Z, a–z, digits and hyphens, not starting with a hyphen."
    bad.push(BadEntry { field: :module, advice })
  }

  serial
}

pub fn read_shelf(entry: Str, edit bad: List<BadEntry>) -> Text {
  shelf = unicode.trim(entry)
  if shelf.is_empty() {
    bad.push(BadEntry { field: :shelf, advice: "Enter the shelf that it's on." })
  }

  shelf
}

// Both are empty for a module that hasn't been tested.
pub fn read_reading(capacity: Str, resistance: Str, edit bad: List<BadEntry>) -> Reading? {
  if capacity.is_empty() and resistance.is_empty() { return none }
  tenths = read_steps(:capacity, :capacity, capacity, edit bad)
  hundredths = read_steps(:resistance, :resistance, resistance, edit bad)
  Reading { capacity: AmpHours.units(try tenths), resistance: Milliohms.units(try hundredths) }
}

fn read_steps(field: Field, scale: Scale, entry: Str, edit bad: List<BadEntry>) -> Int? {
  if entry.is_empty() {
    advice = "Enter both readings, or leave both blank if it hasn't been tested."
    bad.push(BadEntry { field, advice, is_missing_reading: true })
    return none
  }

  steps = scale.steps(entry)
  if steps is none { bad.push(BadEntry { field, advice: scale.advice(entry) }) }
  steps
}

// A form shows one refusal at a time. A missing reading comes last, and is about both fields.
pub fn first_refusal(bad: [BadEntry]) -> Text? {
  wrong = bad.first_where(entry => not entry.is_missing_reading) else return bad.first()?.advice
  "{wrong.field.label}: {wrong.advice}"
}
