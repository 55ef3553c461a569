// The design in sample/, as it is or with a file changed.
import ./design { Design }
import ./load { Criteria, Files }

const ground: Str = embed "../sample/ground.csv"
const roofs: Str = embed "../sample/roofs.csv"
const pylons: Str = embed "../sample/pylons.csv"
const cases: Str = embed "../sample/cases.csv"

pub fn sample_files() -> Files { Files { ground, roofs, pylons, cases } }

// Opens the files as the program does when `--max-gap` isn't given.
pub fn open(files: Files, usual_clearance: Int = 5_000) -> Design {
  load.read_design(files, Criteria { usual_clearance, max_gap: 25_000 })
}

pub fn sample(usual_clearance: Int = 5_000) -> Design { open(sample_files(), usual_clearance) }

// Returns the sample's roofs.csv with a column of figures, which is empty except for this roof.
pub fn roofs_with_figure(name: Str, cell: Str) -> Text {
  var text = "{roofs.lines()[0]},min_clearance_m\n"
  for row in roofs.lines()[1..] {
    text.add("{row},{if row.starts_with("{name},") { cell } else { "" }}\n")
  }

  text
}
