// Writes a trial's pylons beside the file that was opened.
import io
import ./load { read_pylons }
import ./rope { Pylon }
import ./sheet { Change }

// The pylon file as it was when it was opened, whatever has happened to it since.
pub data PylonFile { folder: Path, text: Text }

pub data NotSaved { reason: Text }

// Writes these pylons to a new file, and returns its name.
pub fn PylonFile.save(self, pylons: [Pylon]) -> Text fails NotSaved {
  text = with_pylons(@text, pylons) catch _ {
    fail NotSaved { reason: "with the new numbers in it, the file wouldn't be read as this trial" }
  }

  var number = 0
  loop {
    number += 1
    name = "pylons-{number}.csv"
    io.save_new("{@folder}/{name}", text) catch e {
      if e.reason is :exists { continue }
      fail NotSaved { reason: e.unquoted() }
    }

    return name
  }
}

type Misread {}

// Returns the text with the numbers that differ put in, and all else as it was.
fn with_pylons(text: Str, pylons: [Pylon]) -> Text {
  claim if succeeds { read_pylons(result) == pylons }

  var changes = List<Change>()
  for row, opened in read_pylons(text) {
    pylon = pylons[row]
    if pylon.at != opened.at {
      changes.push(Change { row, column: "distance_m", thousandths: pylon.at })
    }

    if pylon.rope != opened.rope {
      changes.push(Change { row, column: "rope_elevation_m", thousandths: pylon.rope })
    }
  }

  changed = sheet.with_changes(text, changes)

  // The separator is guessed, so a new decimal comma could change how the whole file is read.
  if read_pylons(changed) != pylons { fail Misread {} }
  changed
}
