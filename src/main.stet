// clearance FOLDER
//
// Shows a side view of a cable car line, and where its cabins come closest to roofs and ground.
import cli
import io
import screen_io { ScreenIo }
import system
import terminal
import extra/term_ui as ui
import ./design { Design }
import ./editor { Editor }
import ./load { Criteria, Files }
import ./review { Review }
import ./save { PylonFile }
import ./sheet
import ./view

// No file that exists is changed, since `save_new` fails if its name is taken.
claim never uses files except [io.read, io.save_new]

// Shows where a cable car's cabins come closest to roofs and ground. FOLDER holds ground.csv,
// roofs.csv, pylons.csv and cases.csv.
data Options {
  folder: cli.File,
  min_clearance: Metres = 5,  // the least clearance that counts as clear
  max_gap: Metres = 25,  // ground points further apart than this leave a gap in the survey
  pylons: FileName = "pylons.csv",  // the file in FOLDER that has the pylons, such as a saved trial
}

Options is cli.Cli {
  folder as "FOLDER"
  min_clearance as "--min-clearance METRES"
  max_gap as "--max-gap METRES"
  pylons as "--pylons NAME"
}

type Metres = Decimal(3) where 0 <= it <= 100_000

type FileName = Text
  where not it.is_empty() and not it.has('/'), "has to be the name of a file in FOLDER"

// How long the program has to finish after a signal such as SIGTERM.
const time_to_stop = 5s

fn read_file(folder: Path, name: Str) -> Text {
  bytes = io.read("{folder}/{name}")
  load.in_file(name, () => sheet.text_of(bytes))
}

fn read_files(folder: Path, pylons_name: Str) -> Files {
  Files {
    ground: read_file(folder, "ground.csv"),
    roofs: read_file(folder, "roofs.csv"),
    pylons: read_file(folder, pylons_name),
    cases: read_file(folder, "cases.csv"),
    pylons_name,
  }
}

// Of the four files' text, only the pylons' is kept.
fn open(options: Options) -> (Design, PylonFile) {
  folder = options.folder.path()
  files = read_files(folder, options.pylons)
  criteria = Criteria {
    usual_clearance: options.min_clearance.units,
    max_gap: options.max_gap.units,
  }

  (load.read_design(files, criteria), PylonFile { folder, text: files.pylons })
}

// Takes over the terminal, runs the view until it ends, and then puts the terminal back.
fn run_on_screen(take review: Review, file: PylonFile) -> ui.Ending {
  var editor = Editor(review)
  options = ui.Options { uses_mouse: false, uses_alt: false }
  (ending, received) = terminal.full_screen(time_to_stop, screen => with ScreenIo = screen.io() {
    ui.run(edit editor, options, (edit draft, edit provider) => with ui.View = edit provider {
      view.show(edit draft, pylons => file.save(pylons))
    })
  })

  // If a signal stopped the program, it exits by that signal once main has returned.
  if received is some(signal) { Signals.exit_with_signal(signal) }
  ending
}

pub fn main() -> u8 {
  options = cli.read<Options>("clearance") catch e { return cli.report(e) }
  (design, file) = open(options) catch e {
    return match e {
      io.Error(reason) => io.report(1, "clearance: {reason}")
      load.BadFile(bad) =>
        io.report(1, "clearance: {bad.file}: {system.unquoted_line(bad.problem)}")
    }
  }

  ending = run_on_screen(Review(design), file) catch e {
    return io.report(1, "clearance: can't use the terminal: {e}")
  }

  match ending {
    :quit => 0
    :interrupted => 130  // as a shell reports Ctrl-C
  }
}
