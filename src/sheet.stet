// Reads and changes a CSV file as a spreadsheet writes it. This module knows nothing of designs.
import csv
import unicode

// Why a file is refused. It starts with the line's number if one line is at fault.
pub data BadSheet { problem: Text }

// Why a row is refused. `each_row` adds the line's number.
pub data BadRow { problem: Text }

pub fn text_of(bytes: [u8]) -> Text {
  bytes.utf8() else {
    line =
      bytes.split('\n').list().find_where(row => row.utf8() is none) else panic("one of them isn't")
    fail BadSheet { problem: "line {line + 1}: it isn't UTF-8 text" }
  }
}

// A file whose header has been read.
type Sheet { reader: csv.Reader, separator: csv.Separator }

fn Sheet.new(text: Str) -> Sheet {
  separator = csv.guess_separator(text)
  reader = csv.named_reader(text, separator) catch e { fail BadSheet { problem: "{e}" } }
  Sheet { reader, separator }
}

// Spreadsheets that separate cells by semicolons write a decimal comma, as they do in Bolivia.
fn Sheet.decimal_mark(self) -> csv.DecimalMark {
  if @separator == ';' { :comma } else { :point }
}

// Returns the position of the column with this name, which the file has to have.
fn Sheet.column(self, name: Str) -> Size {
  @reader.names.find_where(cell => column_name(cell) == name)
    else fail BadSheet { problem: "the first row has to name the column {name}" }
}

// Returns the name that a cell of the header gives its column.
fn column_name(cell: Str) -> Str { unicode.trim_where(cell, symbol => is_blank(symbol)) }

// No-break and zero-width spaces count too, since a spreadsheet doesn't show them.
fn is_blank(symbol: Char) -> Bool { symbol.is_space() or unicode.is_default_ignorable(symbol) }

// The file has to have all of the row's columns, except those in `may_lack`.
pub fn each_row<Row: csv.Csv + Owned>(
  text: Str,
  may_lack: [Str] = [],
  handle: fn(Row) fails BadRow,
) {
  var sheet = Sheet(text)
  columns = csv.column_names<Row>()

  // Without this, a file that has lost its header could pass for one with no rows.
  for name in columns {
    if not may_lack.has(name) { _ = sheet.column(name) }
  }

  options = csv.RecordOptions {
    allow_missing: may_lack,
    trim_cells: true,
    decimal_mark: sheet.decimal_mark(),
  }

  {
    refuse_hidden_row(sheet.reader.names, sheet.separator, is_header: true)
    sheet.reader.rename_columns(cell => name_for_decoding(cell, columns))
    while sheet.reader.next() {
      refuse_hidden_row(sheet.reader.row, sheet.separator)
      handle(sheet.reader.decode<Row>(options))
    }
  } catch e {
    fail match e {
      BadRow(row) => at_line(sheet.reader.line, row.problem)
      csv.ParseError(syntax) => at_line(syntax.line, "{syntax.kind.message()}")
      csv.RecordError(cell) => at_line(cell.line, "{cell.column} {cell.message}")
    }
  }
}

fn at_line(line: Int, problem: Str) -> BadSheet { BadSheet { problem: "line {line}: {problem}" } }

// `decode` only looks past spaces and tabs, so other blanks around a wanted name become spaces.
// Other columns are left alone, so that none clash.
//
// Trimming with `column_name` won't do. A column that's there twice, once with a blank, would then
// be refused by `rename_columns`, which doesn't say which column it is. `decode` names it.
fn name_for_decoding(cell: Str, wanted: [Text]) -> Text {
  if not wanted.has(column_name(cell)) { return cell }
  var name = ""
  for symbol in cell.chars {
    name.push_char(if is_blank(symbol) { ' ' } else { symbol })
  }

  name
}

// Stray quotes on two lines, such as ditto marks, would make one cell of all that's between them.
// That shows as a cell with a whole row's separators, or as numbers on one line too many.
fn refuse_hidden_row(cells: [Text], separator: csv.Separator, is_header: Bool = false) {
  if not cells.any(cell => cell.has('\n')) { return }
  has_whole_row = cells.any(cell => cell.has('\n') and cell.split(separator).count() >= cells.size)
  text = cells.join("{Char(separator)}")
  lines_with_numbers = text.lines().count(line => line.split(separator).any(is_number))
  if has_whole_row or lines_with_numbers > (if is_header { 0 } else { 1 }) {
    fail BadRow { problem: "a quoted cell has another row inside it" }
  }
}

fn is_number(cell: Str) -> Bool { cell.trim().replace(",", ".").to_float() is not none }

// Returns the value in thousandths of the column's unit, which have to be in `low..=high`.
pub fn thousandths(column: Str, value: F64, low: Int, high: Int) -> Int {
  require low <= high

  if value.is_nan() { fail BadRow { problem: "{column} must be a number" } }
  rounded = (value * 1000.0).round()
  rounded.to_int(low, high) else {
    bound = if rounded > 0.0 {
      "at most {F64(high) / 1000.0}"
    } else {
      "at least {F64(low) / 1000.0}"
    }

    fail BadRow { problem: "{column} has to be {bound}" }
  }
}

// A new number for a cell. Rows are counted from 0, as `each_row` comes to them.
pub data Change { row: Size, column: Str, thousandths: Int }

// Returns the text with these numbers put in, and all else as it was.
pub fn with_changes(text: Str, changes: [Change]) -> Text {
  var sheet = Sheet(text), row_numbers = List<Size>()
  while sheet.reader.next() { row_numbers.push(sheet.reader.row_number) }

  cells = changes.map(change => {
    number = sheet.number_text(change.thousandths)
    csv.Change.set(row_numbers[change.row], sheet.column(change.column), number)
  })

  csv.with_changes(text, csv.Writer.for_programs(sheet.separator), cells)
}

type Thousandths = Decimal(3)

fn Sheet.number_text(self, count: Int) -> Text {
  number = Thousandths.units(count).text().without_trailing_zeros()
  if @decimal_mark() is :comma { number.replace(".", ",") } else { number }
}
