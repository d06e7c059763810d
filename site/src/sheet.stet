// The rows of a file that a spreadsheet wrote, or of cells that were copied from one.
import csv
import unicode

// A row is one line of the file, since two ditto marks would look just like a quoted cell with a
// line break in it. Its cells have no spaces around them, and are only a guess if it has a `fault`.
pub data Row { line: Int, cells: List<Text>, fault: csv.ErrorKind? = none }

const separators: List<csv.Separator> = [',', ';', '\t']

// The separator is the one that finds the most headings in the first row. Blank rows are left out.
pub fn read(text: Str, is_heading: fn(Str) -> Bool) -> List<Row> {
  // Lines end in LF, CR LF or CR, and some programs on Windows write CR CR LF.
  plain = text.replace("\r\r\n", "\n").replace("\r\n", "\n").replace("\r", "\n")
  sheets = separators.map(separator => split(plain.lines(), separator))
  sheets.max_by(rows => (rows.first()?.cells.count(cell => is_heading(cell)) else 0))
    else panic("there are three separators")
}

fn split(lines: [Str], separator: csv.Separator) -> List<Row> {
  rows = List.filled_by(lines.size, at => read_row(at + 1, lines[at], separator))
  rows.filter(row => row.fault is not none or row.cells.any(cell => not cell.is_empty()))
}

fn read_row(line: Int, text: Str, separator: csv.Separator) -> Row {
  // Copied cells may have a stray quote, as in `5" dent`.
  leniency = csv.Leniency { quotes: :allow_stray, trim_around_quotes: true }
  repaired = csv.repair(text, separator, leniency)
  var reader = csv.reader(repaired, separator)
  _ = reader.next() catch fault {
    // If these are the headings, they still have to show which separator the file has.
    guess = text.replace(`"`, "").split(separator).list().map(cell => Text(unicode.trim(cell)))
    return Row { line, cells: guess, fault: fault.kind }
  }

  Row { line, cells: reader.row.map(cell => Text(unicode.trim(cell))) }
}

// Besides UTF-8, spreadsheets write UTF-16 with a byte-order mark, and on Windows an older Western
// encoding. Gives none for a file that isn't text, such as a workbook.
pub fn decode(bytes: [u8]) -> Text? {
  text = match bytes {
    [0xff, 0xfe, ..] => Text.from_utf16(bytes[2..].chunks(2).filter_map(pair => pair.le16(0)))
    [0xfe, 0xff, ..] => Text.from_utf16(bytes[2..].chunks(2).filter_map(pair => pair.be16(0)))
    else => if bytes.utf8() is some(valid) { Text(valid) } else { Text.from_latin1(bytes) }
  }

  if text.has('\0') { none } else { text }
}
