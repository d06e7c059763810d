// Reads a delivery's file, and says what's wrong with it.
import csv
import fields
import time { Date }
import ./modules { Damage, Model, Serial }
import ./record_fields { BadEntry, Field, read_reading, read_serial, read_shelf }
import ./sheet { Row }
import ./warehouse { Arrival, MadeUpChoice, Warehouse }

const optional_columns: List<Field> = [:damage, :received]
const earliest = Date { year: 2000, month: 1, day: 1 }

// `column` is blank for a fault in the row as a whole.
pub data Fault { line: Int, column: Text, advice: Text }

pub Fault is fields.Fields

// Each row is an arrival, or else has at least one fault.
pub data Delivery {
  arrivals: List<Arrival> = [],
  faults: List<Fault> = [],
  // The headings of the columns that weren't read, each just once.
  ignored: List<Text> = [],
  is_damage_left_out: Bool = false,
}

pub fn template() -> Text {
  var file = csv.Writer.for_people(',')
  file.write_row(Field.all.map(column => Text(column.label)))
  file.take_text()
}

// Books every row of the file, or returns false and changes nothing.
pub fn book(edit stock: Warehouse, text: Str, choice: MadeUpChoice, today: Date) -> Bool {
  claim result or identical(stock, old stock)
  claim before Warehouse.book(_, arrivals, _) {
    last read returned found and found.faults.is_empty() and arrivals == found.arrivals
  }

  delivery = read(text, stock.serials_in_use(choice), today)
  delivery.faults.is_empty() and stock.book(delivery.arrivals, choice)
}

// `in_use` has the keys of the serials that are on record.
pub fn read(text: Str, in_use: Set<Text>, today: Date) -> Delivery {
  rows = sheet.read(text, cell => column_named(cell) is not none)
  headings = rows.first() else return Delivery {}
  if headings.fault is some(kind) {
    return Delivery {
      faults: [Fault { line: headings.line, column: "", advice: quote_advice(kind) }],
    }
  }

  read_rows(headings, rows[1..], in_use, today)
}

fn column_named(cell: Str) -> Field? { Field.from_name(cell.lower_ascii()) }

fn read_rows(headings: Row, rows: [Row], in_use: Set<Text>, today: Date) -> Delivery {
  // No row is dropped without a word.
  claim if result.faults.is_empty() { result.arrivals.size == rows.size }

  // Every row that's taken lines up with the headings.
  claim if result.faults.is_empty() {
    every row in rows { lines_up(row, headings) }
  }

  columns = headings.cells.map(cell => column_named(cell))
  var delivery = read_headings(headings, columns)
  if not delivery.faults.is_empty() { return delivery }
  var first_lines = Map<Text, Int>()
  for at, row in rows {
    invariant if delivery.faults.is_empty() {
      delivery.arrivals.size == at and every earlier in 0..at { lines_up(rows[earlier], headings) }
    }

    // Its cells may be under the wrong headings, so they aren't looked at.
    if why_not_lined_up(row, headings) is some(advice) {
      delivery.faults.push(Fault { line: row.line, column: "", advice })
      continue
    }

    var checker = Checker { row, columns }
    if checker.arrival(in_use, edit first_lines, today) is some(arrival) {
      delivery.arrivals.push(arrival)
    }

    delivery.faults += checker.bad.map(entry => fault(row, entry.field, entry.advice))
  }

  delivery
}

// A delivery with no modules yet, and all that there is to say about its headings.
fn read_headings(headings: Row, columns: [Field?]) -> Delivery {
  claim result.arrivals.is_empty()

  var delivery = Delivery {}
  for column in Field.all {
    count = columns.count(found => found == column)
    if count > 1 {
      delivery.faults.push(fault(headings, column, "The {column.label} heading is repeated."))
    }

    if count == 0 and not optional_columns.has(column) {
      delivery.faults.push(fault(headings, column, "The {column.label} heading is missing."))
    }
  }

  others = headings.cells.filter(cell => not cell.is_empty() and column_named(cell) is none)
  for heading in Set.of(others) {
    if not columns.has(Field.damage) and heading.lower_ascii().contains("damage") {
      advice =
        "If this column has the modules' damage, name it Damage. If not, rename or remove it."
      delivery.faults.push(Fault { line: headings.line, column: heading, advice })
    } else {
      delivery.ignored.push(heading)
    }
  }

  delivery.is_damage_left_out = delivery.faults.is_empty() and not columns.has(Field.damage)
  delivery
}

fn fault(row: Row, column: Field, advice: Str) -> Fault {
  Fault { line: row.line, column: column.label, advice }
}

spec fn lines_up(row: Row, headings: Row) -> Bool {
  row.cells.size == headings.cells.size and every at, heading in headings.cells {
    if heading.is_empty() { row.cells[at].is_empty() }
  }
}

// An unquoted 54,1 between commas would otherwise be booked as 54 Ah and 1 mΩ, and a row that's cut
// off would lose its damage.
fn why_not_lined_up(row: Row, headings: Row) -> Text? {
  claim (result is none) == (row.fault is none and lines_up(row, headings))

  if row.fault is some(kind) { return quote_advice(kind) }
  (found, wanted) = (row.cells.size, headings.cells.size)
  if found != wanted {
    remedy = if found > wanted {
      "Put quotes around a cell that has the separator in it, and remove any spare cells."
    } else {
      "Give it a cell for each heading, even a blank one. Check that the file isn't cut off, and write out any ditto marks."
    }

    return "This row has {found.with_noun("cell", "cells")}, and the heading row has {wanted}. {remedy}"
  }

  for at, heading in headings.cells {
    if heading.is_empty() and not row.cells[at].is_empty() {
      return "Cell {at + 1} is filled, but has no heading. Put quotes around a cell that has the separator in it, or give the column a heading."
    }
  }

  none
}

fn quote_advice(kind: csv.ErrorKind) -> Text {
  if kind == :unclosed_quote {
    "A quote opens a cell and isn't closed on this line. Write out any ditto marks, and remove line breaks from cells."
  } else {
    "This line can't be read: {kind.message()}. Write out any ditto marks, and double any quote inside a quoted cell."
  }
}

// Reads one row, and notes each cell that it refuses.
type Checker { row: read Row, columns: [Field?], bad: List<BadEntry> = [] }

fn Checker.cell(self, column: Field) -> Text {
  position = @columns.find(column) else return ""
  @row.cells[position]
}

fn Checker.refuse(edit self, column: Field, advice: Str) {
  @bad.push(BadEntry { field: column, advice })
}

// `first_lines` has the line that each serial of the earlier rows is on, by its key.
fn Checker.arrival(
  edit self,
  in_use: Set<Text>,
  edit first_lines: Map<Text, Int>,
  today: Date,
) -> Arrival? {
  claim result is not none or not @bad.is_empty()

  serial = @serial(in_use, edit first_lines)
  model = @model()
  shelf = read_shelf(@cell(:shelf), edit @bad)
  reading = read_reading(@cell(:capacity), @cell(:resistance), edit @bad)
  damage = @damage()
  received = @received(today)
  if not @bad.is_empty() { return none }
  Arrival { serial: try serial, model: try model, received: try received, shelf, reading, damage }
}

fn Checker.serial(edit self, in_use: Set<Text>, edit first_lines: Map<Text, Int>) -> Serial? {
  serial = try read_serial(@cell(:module), edit @bad)
  key = serial.lower_ascii()
  if in_use.has(key) {
    @refuse(:module, "{serial} is already booked. Each module needs its own serial, ignoring case.")
  } else if first_lines.get(key) is some(line) {
    @refuse(
      :module,
      "{serial} is on line {line} too. Each module needs its own serial, ignoring case.",
    )
  } else {
    first_lines[key] = @row.line
  }

  serial
}

fn Checker.model(edit self) -> Model? {
  entry = @cell(:model).lower_ascii()
  model = Model.all.first_where(it => entry == it.name or entry == it.label.lower_ascii())
  if model is none {
    @refuse(
      :model,
      "Enter one of {Model.all.map(it => it.label).join(", ")}, with or without its number.",
    )
  }

  model
}

fn Checker.damage(edit self) -> Damage? {
  entry = @cell(:damage).lower_ascii()
  damage = Damage.all.first_where(it => entry == it.label.lower_ascii())
  if damage is none and not entry.is_empty() {
    @refuse(:damage, "Leave it blank, or enter one of {Damage.all.map(it => it.label).join(", ")}.")
  }

  damage
}

fn Checker.received(edit self, today: Date) -> Date? {
  entry = @cell(:received)
  if entry.is_empty() { return today }
  if Date.parse(entry) is some(date) and earliest <= date <= today { return date }
  @refuse(
    :received,
    "Enter a date as YYYY-MM-DD, from {earliest} to {today}, or leave it blank for today.",
  )
  none
}
