// The rows of a file that a spreadsheet wrote, or of cells that were copied from one.
import csv
import unicode

// `line` is where the row starts in the file. Its cells have no spaces around them.
pub data Row { line: Int, cells: List<Text> }

// `fault` is why the rest of the file couldn't be read.
pub data Sheet { rows: List<Row>, fault: csv.ParseError? }

const separators: List<csv.Separator> = [',', ';', '\t']

// The separator is the one that finds the most headings in the first row. Blank rows are left out.
pub fn read(text: Str, is_heading: fn(Str) -> Bool) -> Sheet {
  sheets = separators.map(separator => split(text, separator))
  sheets.max_by(sheet => (sheet.rows.first()?.cells.count(cell => is_heading(cell)) else 0))
    else panic("there are three separators")
}

fn split(text: Str, separator: csv.Separator) -> Sheet {
  // Copied cells may have a stray quote, as in `5" dent`.
  leniency = csv.Leniency { quotes: :allow_stray, trim_around_quotes: true }
  repaired = csv.repair(text, separator, leniency)
  var reader = csv.reader(repaired, separator), rows = List<Row>()
  while (reader.next() catch fault { return Sheet { rows, fault } }) {
    cells = reader.row.map(cell => Text(unicode.trim(cell)))
    if cells.any(cell => not cell.is_empty()) { rows.push(Row { line: reader.line, cells }) }
  }

  Sheet { rows, fault: none }
}

// Besides UTF-8, spreadsheets write UTF-16 with a byte-order mark, and on Windows an older Western
// encoding. Gives none for a file that isn't text, such as a workbook.
pub fn decode(bytes: [u8]) -> Text? {
  text = match bytes {
    [0xff, 0xfe, ..] => Text.from_utf16(bytes[2..].chunks(2).filter_map(pair => pair.le16(0)))
    [0xfe, 0xff, ..] => Text.from_utf16(bytes[2..].chunks(2).filter_map(pair => pair.be16(0)))
    else => if bytes.utf8() is some(valid) { Text(valid) } else { Text.from_latin1(bytes) }
  }

  if text.has('\0') { none } else { text }
}
