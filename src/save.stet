// Writes a trial's pylons beside the file that was opened.
import csv
import io
import ./load { BadFile }
import ./rope { Pylon }

// The pylon file as it was when it was opened, whatever has happened to it since.
pub data PylonFile { folder: Path, text: Text }

pub data NotSaved { reason: Text }

// Writes these pylons to a new file, and returns its name.
pub fn PylonFile.save(self, pylons: [Pylon]) -> Text fails NotSaved {
  text = with_pylons(@text, pylons) catch _ {
    fail NotSaved { reason: "with the new numbers in it, the file wouldn't be read as this trial" }
  }

  var number = 0
  loop {
    number += 1
    name = "pylons-{number}.csv"
    io.save_new("{@folder}/{name}", text) catch e {
      if e.reason is :exists { continue }
      fail NotSaved { reason: e.unquoted() }
    }

    return name
  }
}

type Misread {}

// Returns the text with the numbers that differ put in, and all else as it was.
fn with_pylons(text: Str, pylons: [Pylon]) -> Text {
  claim if succeeds { load.read_pylons("", result) == pylons }

  separator = csv.guess_separator(text)
  var reader = csv.named_reader(text, separator), changes = List<csv.Change>()
  (at_column, rope_column) =
    (column(reader.names, "distance_m"), column(reader.names, "rope_elevation_m"))
  for number, opened in load.read_pylons("", text) {
    if not reader.next() { panic("each pylon has a row") }
    (row, pylon) = (reader.row_number, pylons[number])
    if pylon.at != opened.at {
      changes.push(:set(row, at_column, cell(pylon.at, separator)))
    }

    if pylon.rope != opened.rope {
      changes.push(:set(row, rope_column, cell(pylon.rope, separator)))
    }
  }

  changed = csv.with_changes(text, csv.Writer.for_programs(separator), changes)

  // The separator is guessed, so a new decimal comma could change how the whole file is read.
  if load.read_pylons("", changed) != pylons { fail Misread {} }
  changed
}

fn column(names: [Text], wanted: Str) -> Size {
  names.find_where(name => load.column_name(name) == wanted) else panic("the file has been opened")
}

type Metres = Decimal(3)

fn cell(millimetres: Int, separator: csv.Separator) -> Text {
  number = Metres.units(millimetres).text().without_trailing_zeros()
  if load.decimal_mark(separator) is :comma { number.replace(".", ",") } else { number }
}
