import random
import ./helpers { bad_delivery, days_ago, headings, record, today, usual_delivery, windows_file }
import ./modules { Reading }

fn read_new(text: Str) -> Delivery { read(text, Set(), today) }

fn places(text: Str) -> List<Text> { read_new(text).faults.map(it => "{it.line} {it.column}") }

const plain = Arrival {
  serial: "N-1",
  model: :kestrel,
  received: today,
  shelf: "E01",
  reading: Reading { capacity: 54.1, resistance: 1.35 },
  damage: none,
}

// The plain row, with one cell changed.
fn file_with(column: Field, cell: Str) -> Text {
  var cells: List<Text> = ["N-1", "Kestrel", "E01", "54.1", "1.35", "", ""]
  cells[Int(column)] = "\"{cell}\""
  headings + cells.join(",")
}

test "the usual delivery is read" {
  expect read_new(usual_delivery) == Delivery {
    arrivals: [
      Arrival { ..plain, received: days_ago(28) },
      Arrival {
        ..plain,
        serial: "N-2",
        reading: Reading { capacity: 54.1, resistance: 1.31 },
        damage: :swollen,
      },
      Arrival { ..plain, serial: "N-3", shelf: "E02", reading: none },
      Arrival {
        ..plain,
        serial: "N-4",
        model: :marlin,
        shelf: "E02",
        reading: Reading { capacity: 60.0, resistance: 1.2 },
      },
    ],
  }
}

test "each bad row is listed with its line, its column and what's allowed, and none is booked" {
  var stock = Warehouse(List.filled(4, record(50.0, 1.5)))
  faults = read(bad_delivery, stock.serials_in_use(:keep), today).faults
  expect faults.map(it => "{it.line} {it.column}: {it.advice}") == [
    "3 Module: n-1 is on line 2 too. Each module needs its own serial, ignoring case.",
    "4 Module: ke-0004 is already booked. Each module needs its own serial, ignoring case.",
    "5 Model: Enter one of Kestrel 60, Marlin 75, Oryx 94, Wren 50, with or without its number.",
    "6 Capacity: Enter 0 to 200 Ah, in steps of 0.1 Ah.",
    "7 Resistance: Enter both readings, or leave both blank if it hasn't been tested.",
    "8 Damage: Leave it blank, or enter one of Swollen, Cracked case, Corroded terminals.",
    "9 Received: Enter a date as YYYY-MM-DD, from 2000-01-01 to 2027-03-01, or leave it blank for today.",
  ]

  expect not book(edit stock, bad_delivery, :keep, today) and stock.modules.size == 4
}

test "cells that are right on a limit, or in another case, are taken" {
  for (column, cell, expected) in [
    (Field.module, "x", Arrival { ..plain, serial: "x" }),
    (Field.module, "0aZ9-0aZ9-0aZ9-0aZ9-", Arrival { ..plain, serial: "0aZ9-0aZ9-0aZ9-0aZ9-" }),
    (Field.model, "ORYX 94", Arrival { ..plain, model: :oryx }),
    (Field.model, "wRen", Arrival { ..plain, model: :wren }),
    (Field.shelf, "\u{a0}Étage 2, left ", Arrival { ..plain, shelf: "Étage 2, left" }),
    (
      Field.capacity,
      "200",
      Arrival { ..plain, reading: Reading { capacity: 200.0, resistance: 1.35 } },
    ),
    (
      Field.resistance,
      "0,01",
      Arrival { ..plain, reading: Reading { capacity: 54.1, resistance: 0.01 } },
    ),
    (Field.damage, "cracked CASE", Arrival { ..plain, damage: :cracked }),
    (
      Field.received,
      "2000-01-01",
      Arrival { ..plain, received: Date { year: 2000, month: 1, day: 1 } },
    ),
    (Field.received, "2027-03-01", plain),
  ] {
    expect read_new(file_with(column, cell)) == Delivery { arrivals: [expected] }
  }
}

table bad_cells(column: Field) -> List<Text> {
  :module     => ["", "-1", "N 1", "N_1", "É1", "=1+1", "0aZ9-0aZ9-0aZ9-0aZ9-x"]
  :model      => ["", "Kestrel 75", "60", "KE"]
  :shelf      => ["", " \u{a0}"]
  :capacity   => ["", "200.1", "-1", "54.15", "low"]
  :resistance => ["", "0", "20.01", "1,350"]
  :damage     => ["None", "Cracked"]
  :received   => ["1999-12-31", "2027-03-02", "2027-02-30", "2027-2-1", "01/02/2027"]
}

test "a bad cell is named, and its row isn't an arrival" {
  column = each(Field.all)
  text = file_with(column, each(bad_cells(column)))
  expect places(text) == ["2 {column.label}"] and read_new(text).arrivals.is_empty()
}

test "a reading that's only a zero-width space is a fault, and isn't taken for untested" {
  expect read_new(headings + "N-1,Wren,E01,\u{200b},\u{200b},,").faults.map(it => it.advice)
    == ["Enter 0 to 200 Ah.", "Enter 0.01 to 20 mΩ."]
}

test "all of a row's faults are listed, and its serial still counts against later rows" {
  expect places(headings + "N-1,Dodo,,500,0,,\nn-1,Wren,E01,,,,")
    == ["2 Model", "2 Shelf", "2 Capacity", "2 Resistance", "3 Module"]
}

test "lines are counted through blank rows, and a line break inside a cell is a fault" {
  text = "\n,,\nNote," + headings + "\"two\nlines\",N-1,Wren,E01,,,,\n\n ,\n,N-2,Dodo,E01,,,,\n"
  expect places(text.replace("\n", each("\n", "\r\n", "\r", "\r\r\n"))) == ["4 ", "8 Model"]
}

test "a missing or repeated heading is named, but other columns may repeat" {
  expect read_new("Module,Model,Capacity,Resistance\nN-1,Wren,50,1.5").faults
    == [Fault { line: 1, column: "Shelf", advice: "The Shelf heading is missing." }]
  expect read_new("\ndamage,Note,Note," + headings).faults
    == [Fault { line: 2, column: "Damage", advice: "The Damage heading is repeated." }]
  expect places("N-1,Wren,E01,50,1.5").size == 5
}

test "the template has every heading, and no modules" {
  expect template() == headings.replace("\n", "\r\n") and read_new(template()) == Delivery {}
}

test "a file in a European spreadsheet's form is read" {
  expect read_new(windows_file) == Delivery {
    arrivals: [Arrival { ..plain, serial: "ab-7" }],
    ignored: ["Note"],
    is_damage_left_out: true,
  }
}

test "any separator and line end will do, with quotes, spaces and a byte-order mark" {
  separator = each(",", ";", "\t")
  rows: List<List<Text>> = [
    ["", "", ""],
    [`"Module"`, ` "a, b; c" `, "model ", " Shelf", "Capacity", "Resistance", "Note"],
    ["N-1", `"say ""hi"""`, ` "Kestrel" `, "E01", `"54,1"`, "1.35", `5" dent`],
  ]

  lines = rows.map(row => row.join(separator))
  text = each("", "\u{feff}") + lines[each(0, 1)..].join(each("\n", "\r\n", "\r"))
  expect read_new(text)
    == Delivery { arrivals: [plain], ignored: ["a, b; c", "Note"], is_damage_left_out: true }
}

test "a row that has been split at its decimal commas isn't booked with the wrong readings" {
  expect places("Module,Model,Shelf,Capacity,Resistance\nN-1,Kestrel,E01,54,1,1,35") == ["2 "]
}

const five_headings = "Module,Model,Shelf,Capacity,Resistance"

const too_many =
  "Put quotes around a cell that has the separator in it, and remove any spare cells."

const too_few = "Give it a cell for each heading, even a blank one. Check that the file isn't cut off, and write out any ditto marks."

test "a row that doesn't line up with the headings is a fault, which says what to put right" {
  (text, advice) = each(
    (
      five_headings + ",,\nN-1,Kestrel,E01,54,1,1,35",
      "Cell 6 is filled, but has no heading. Put quotes around a cell that has the separator in it, or give the column a heading.",
    ),
    (
      five_headings + ",Note\nN-1,Kestrel,E01,54,1,1.35,",
      "This row has 7 cells, and the heading row has 6. {too_many}",
    ),
    (
      headings + "N-2,Kestrel,E01,54.2,1",
      "This row has 5 cells, and the heading row has 7. {too_few}",
    ),
    (
      five_headings + ",Note,From,Damage\n" + `N-2,Kestrel,E01,31.0,2.90,",",Swollen`,
      "This row has 7 cells, and the heading row has 8. {too_few}",
    ),
  )
  expect read_new(text).faults == [Fault { line: 2, column: "", advice }] and not is_booked(text)
}

type Place = Int where 0 <= it < 9
type Slip = split(Place) | run_together(Place) | cut_off(Place) | blank_added(Place)

test "whatever the order of the columns, no one slip in a row gets it booked" (
  seed: u32,
  slip: Slip,
) {
  var columns: List<(Text, Text)> = [
    ("Module", "N-1"), ("Model", "Wren"), ("Shelf", "7"), ("Capacity", "45"), ("Resistance", "2"),
    ("Damage", ""), ("Received", ""), ("Note", "3"), ("", ""),
  ]
  var rng = random.new(seed)
  rng.shuffle(edit columns)
  top = columns.map(column => copy column.0).join(",") + "\n"
  var cells = columns.map(column => copy column.1)
  expect is_booked(top + cells.join(","))

  match slip {
    :split(at) => cells.insert(at + 1, "5")
    :run_together(at) => _ = cells.remove(at)
    :cut_off(at) => cells.truncate(at)
    :blank_added(at) => cells.insert(at, "")
  }

  expect not is_booked(top + cells.join(","))
}

test "blank rows needn't line up, and blank cells may stand under blank headings" {
  text = five_headings + ",,\n\n,,\n" + `N-1,Kestrel,E01,"54,1",1.35,,`
  expect read_new(text) == Delivery { arrivals: [plain], is_damage_left_out: true }
  expect is_booked(text)
}

test "with no Damage heading, one that's nearly it is a fault" {
  heading = each("Damaged", "Visible DAMAGE?")
  text = "{five_headings},{heading}\nN-1,Kestrel,E01,54.1,1.35,Swollen"
  advice = "If this column has the modules' damage, name it Damage. If not, rename or remove it."
  expect read_new(text).faults == [Fault { line: 1, column: heading, advice }]
  expect not is_booked(text)
  expect places("{five_headings},{heading},Note,{heading},damages") == ["1 {heading}", "1 damages"]
}

test "a quote that's never closed doesn't hide the rows after it" {
  expect places(headings + "N-1,Wren,E01,,,,\nN-2,Wren,\"E01,,,,\nN-3,Wren,E01,,,,") == ["3 "]
  expect places("\"" + usual_delivery) == ["1 "]
}

test "a ditto mark is named among the headings, on a line of its own, or before a quoted cell" {
  (text, place) = each(
    (dittos_last.replace("Note", `"`), "1 "),
    (headings + `"`, "2 "),
    (headings + `N-1,Wren,",50,1.5,"Swollen",`, "2 "),
  )
  file = text.replace(",", each(",", ";", "\t"))
  expect places(file) == [copy place] and read_new(file).faults[0].advice.contains("ditto marks")
}

const dittos = """
  Module,Model,Shelf,Note,Capacity,Resistance,Damage
  N-1,Kestrel,E01,blue van,54.1,1.35,
  N-2,Kestrel,E01,",31.0,2.90,Swollen
  N-3,Kestrel,E01,",54.3,1.37,
  N-4,Kestrel,E01,,54.4,1.38,
  """

const dittos_last = """
  Module,Model,Shelf,Capacity,Resistance,Damage,Note
  N-1,Kestrel,E01,54.1,1.35,,blue van
  N-2,Kestrel,E01,31.0,2.90,Swollen,"
  N-3,Kestrel,E01,54.3,1.37,,"
  N-4,Kestrel,E01,54.4,1.38,,
  """

fn is_booked(text: Str) -> Bool {
  var stock = Warehouse([])
  book(edit stock, text, :keep, today) or not stock.modules.is_empty()
}

test "each ditto mark is a fault on its own line, in any column" {
  in_shelf = dittos.replace(`E01,"`, `",`)
  text = each(dittos, in_shelf, dittos_last).replace(",", each(",", ";", "\t"))
  expect places(text) == ["3 ", "4 "] and not is_booked(text)
  expect read_new(text).faults[0].advice
    == "A quote opens a cell and isn't closed on this line. Write out any ditto marks, and remove line breaks from cells."
}

test "once the ditto marks are written out, each row has its own readings and damage" {
  text = dittos.replace(`"`, each("blue van", `5" dent`, `"van, blue"`))
  arrivals = read_new(text).arrivals
  expect is_booked(text) and arrivals.map(it => it.serial) == ["N-1", "N-2", "N-3", "N-4"]
  expect arrivals[1].damage == :swollen
  expect arrivals[1].reading == Reading { capacity: 31.0, resistance: 2.9 }
}

// Anything that might be typed in a cell, with plenty of quotes.
table Scrawl | text: Str {
  word       | "van"
  ditto      | `"`
  spaced     | ` " `
  doubled    | `""`
  opening    | `"van`
  closing    | `van"`
  inches     | `5" dent`
  quoted     | `"van, blue"`
}

data Scrawled { shelf: Scrawl, note: Scrawl, has_a_gap_before: Bool }

test "each line is read just as it would be if it were the only one" (rows: [Scrawled; 4]) {
  (separator, ending) = (each(",", ";", "\t"), each("\n", "\r\n", "\r"))
  top = "Module,Model,Shelf,Capacity,Resistance,Note".replace(",", separator)
  var text = copy top, line = 1, arrivals = List<Arrival>(), faults = List<Fault>()
  for number, row in rows {
    cells: List<Text> = ["N-{number}", "Wren", row.shelf.text, "4{number}", "1.5", row.note.text]
    gap = if row.has_a_gap_before { 2 } else { 1 }
    text.add(ending.repeat(gap) + cells.join(separator))
    line += gap

    alone = read_new(top + ending + cells.join(separator))
    expect alone.arrivals.size == if alone.faults.is_empty() { 1 } else { 0 }
    arrivals += alone.arrivals
    faults += alone.faults.map(it => Fault { ..it, line })
  }

  expect read_new(text).arrivals == arrivals and read_new(text).faults == faults
}

test "a file is decoded from each encoding that spreadsheets write, but a workbook isn't" {
  expect sheet.decode("É1".bytes) == "É1" and sheet.decode([0xc9, '1']) == "É1"
  expect sheet.decode([0xff, 0xfe, 0xc9, 0, '1', 0]) == "É1"
  expect sheet.decode([0xfe, 0xff, 0, 0xc9, 0, '1']) == "É1"
  expect sheet.decode(['P', 'K', 3, 4, 20, 0]) is none
}

test "damage to a file never gets part of it booked" (at: u8, inserted: Text) {
  cut = Int(at) % usual_delivery.size
  text = usual_delivery[..cut] + inserted + usual_delivery[cut..]
  var stock = Warehouse([])
  delivery = read_new(text)
  expect book(edit stock, text, :keep, today) == delivery.faults.is_empty()
  expect stock.modules.size == if delivery.faults.is_empty() { delivery.arrivals.size } else { 0 }
}
