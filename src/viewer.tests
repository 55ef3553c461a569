// Runs the view with no terminal, a few keys at a time. Saving succeeds, and writes nothing.
import random
import extra/term_ui as ui
import extra/tui
import ./chart { gutter }
import ./design { Design }
import ./editor { Editor }
import ./review { Review }
import ./samples { sample }
import ./view

pub const up = "\x1b[A"
pub const down = "\x1b[B"
pub const right = "\x1b[C"
pub const left = "\x1b[D"
pub const home = "\x1b[H"
pub const end = "\x1b[F"
pub const page_up = "\x1b[5~"
pub const page_down = "\x1b[6~"
pub const enter = "\r"
pub const escape = "\x1b"
pub const tab = "\t"
pub const ctrl_c = "\x03"
pub const ctrl_l = "\x0c"

pub data Viewer { editor: Editor, session: ui.Session }

pub fn Viewer.new(design: Design, size: (Int, Int) = (80, 24)) -> Viewer {
  Viewer { editor: Editor(Review(design)), session: ui.Session.new(size) }
}

pub fn Viewer.frame_after(edit self, keys: Str) -> tui.Frame {
  @session.send_keys(keys, uses_alt: false)
  @session.render((edit provider) => with ui.View = edit provider {
    view.show(edit @editor, _ => "a file")
  })
}

pub fn Viewer.press(edit self, keys: Str) -> Text { unwrapped(@frame_after(keys).text()) }

// Returns a screen's text with single spaces between its words, to undo any wrapping.
pub fn unwrapped(screen: Str) -> Text { screen.words().list().join(" ") }

// Returns the number of the screen's row that has the strip with this label.
pub fn strip_row(screen: Str, label: Str) -> Size {
  screen.lines().find_where(row => row.pad_end(gutter).starts_with(label.pad_end(gutter)))
    else panic("it has no such row")
}

// Returns a strip's symbols, one for each column, as far as the screen's text goes.
pub fn strip(screen: Str, label: Str) -> Text {
  screen.lines()[strip_row(screen, label)].pad_end(gutter)[gutter..]
}

// Returns the keys that take hold of the pylon with this number.
pub fn hold(number: Size) -> Text { "{home}{"p".repeat(number)}e" }

// Returns the text on the screen after these keys are typed, row by row.
pub fn text_after(design: Design, keys: Str, size: (Int, Int) = (80, 24)) -> Text {
  var viewer = Viewer(design, size)
  viewer.frame_after(keys).text()
}

// Returns the same with its wrapping undone.
pub fn words_after(design: Design, keys: Str) -> Text { unwrapped(text_after(design, keys)) }

pub fn sample_after(keys: Str) -> Text { words_after(sample(), keys) }

// Returns keys that hold, step, raise and undo, with jumps and measurements between them.
pub fn any_trial_keys(edit rng: random.Rng) -> Text {
  keys: [Str; 16] = [
    up,
    up,
    down,
    down,
    left,
    left,
    right,
    right,
    "s",
    "a",
    "z",
    "pe",
    "Pe",
    "ne",
    "uze",
    "mze",
  ]
  "e" + List.filled_by(rng.below(12), _ => keys[rng.below(keys.size)]).join("")
}
