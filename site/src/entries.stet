// The numbers that the clerk types, and what to tell them when one is refused. A field that's tied
// to a number would say only "This isn't valid."
import unicode
import ./modules { AmpHours, Capacity, Milliohms, Resistance }
import ./sets { CapacitySpread, ResistanceSpread, SetSize }

type Number = Decimal(2)

pub table Scale     | low: Number | high: Number | step: Number | unit: Str | step_unit: Str {
  size              | 2           | 48           | 1            | "modules" | "module"
  capacity          | 0           | 200          | 0.1          | "Ah"      | "Ah"
  resistance        | 0.01        | 20           | 0.01         | "mΩ"      | "mΩ"
  capacity_spread   | 0.1         | 5            | 0.1          | "Ah"      | "Ah"
  resistance_spread | 0.01        | 0.5          | 0.01         | "mΩ"      | "mΩ"
}

fn Scale.has(self, steps: Int) -> Bool {
  @low.units / @step.units <= steps <= @high.units / @step.units
}

// Each scale has just the values that an order or a record can have.
claim every steps: i32 {
  Scale.size.has(steps) == (SetSize.of(steps) is not none)
    and Scale.capacity.has(steps) == (Capacity.of(AmpHours.units(steps)) is not none)
    and Scale.resistance.has(steps) == (Resistance.of(Milliohms.units(steps)) is not none)
    and Scale.capacity_spread.has(steps) == (CapacitySpread.of(AmpHours.units(steps)) is not none)
    and Scale.resistance_spread.has(steps)
      == (ResistanceSpread.of(Milliohms.units(steps)) is not none)
}

// The entry as a number of steps from zero, or none if it isn't on the scale.
pub fn Scale.steps(self, entry: Str) -> Int? {
  claim if result is some(steps) { @has(steps) }

  number = try Number.read(respell(entry))
  steps = number.units / @step.units
  if number.units % @step.units == 0 and @has(steps) { steps } else { none }
}

// What's allowed, for an entry that isn't.
pub fn Scale.advice(self, entry: Str) -> Text {
  range = "Enter {F64(@low)} to {F64(@high)} {@unit}"
  if @is_too_fine(entry) { "{range}, in steps of {F64(@step)} {@step_unit}." } else { "{range}." }
}

fn Scale.is_too_fine(self, entry: Str) -> Bool {
  text = respell(entry)
  if Number.read(text) is some(number) { return number.units % @step.units != 0 }
  text.has('.') and text.to_float() is not none
}

// Any script's digits will do, and so will a decimal comma, unless it could be marking thousands.
fn respell(entry: Str) -> Text {
  var text = ""
  for letter in unicode.trim(entry).chars {
    text.add(if unicode.digit_value(letter) is some(digit) { "{digit}" } else { "{letter}" })
  }

  if text.cut(',').1?.size == 3 { text } else { text.replace(",", ".").replace("٫", ".") }
}
