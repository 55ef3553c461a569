// Runs the view with no terminal, a few keys at a time. Saving succeeds, and writes nothing.
import random
import extra/term_ui as ui
import extra/tui
import ./app { Review }
import ./editor { Editor }
import ./load { Criteria, Files }
import ./profile { Profile }
import ./view

pub const up = "\x1b[A"
pub const down = "\x1b[B"
pub const right = "\x1b[C"
pub const left = "\x1b[D"
pub const home = "\x1b[H"
pub const end = "\x1b[F"
pub const page_up = "\x1b[5~"
pub const page_down = "\x1b[6~"

pub data Viewer { editor: Editor, session: ui.Session }

pub fn Viewer.new(profile: Profile, size: (Int, Int) = (80, 24)) -> Viewer {
  Viewer { editor: Editor(Review(profile)), session: ui.Session.new(size) }
}

pub fn Viewer.frame_after(edit self, keys: Str) -> tui.Frame {
  @session.send_keys(keys, uses_alt: false)
  @session.render((edit provider) => with ui.View = edit provider {
    view.show(edit @editor, _ => "a file")
  })
}

// Returns the screen's text with single spaces between its words, to undo any wrapping.
pub fn Viewer.press(edit self, keys: Str) -> Text {
  @frame_after(keys).text().words().list().join(" ")
}

// Returns the keys that take hold of the pylon with this number.
pub fn hold(number: Size) -> Text { "{home}{"p".repeat(number)}e" }

const ground: Str = embed "../sample/ground.csv"
const roofs: Str = embed "../sample/roofs.csv"
const pylons: Str = embed "../sample/pylons.csv"
const cases: Str = embed "../sample/cases.csv"

pub fn sample_files() -> Files { Files { ground, roofs, pylons, cases } }

pub fn sample(min_clearance: Int = 5_000) -> Profile {
  load.read_design(sample_files(), Criteria { min_clearance, max_gap: 25_000 })
}

// Returns the sample's roofs.csv with a column of figures, which is empty except for this roof.
pub fn roofs_with_figure(name: Str, cell: Str) -> Text {
  var text = "{roofs.lines()[0]},min_clearance_m\n"
  for row in roofs.lines()[1..] {
    text.add("{row},{if row.starts_with("{name},") { cell } else { "" }}\n")
  }

  text
}

pub fn words_after(profile: Profile, keys: Str) -> Text {
  var viewer = Viewer(profile)
  viewer.press(keys)
}

pub fn sample_after(keys: Str) -> Text { words_after(sample(), keys) }

// Returns keys that hold, step, raise and undo, with jumps and measurements between them.
pub fn any_trial_keys(edit rng: random.Rng) -> Text {
  keys: [Str; 16] = [
    up,
    up,
    down,
    down,
    left,
    left,
    right,
    right,
    "s",
    "a",
    "z",
    "pe",
    "Pe",
    "ne",
    "uze",
    "mze",
  ]
  "e" + List.filled_by(rng.below(12), _ => keys[rng.below(keys.size)]).join("")
}
