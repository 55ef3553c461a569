// Lays out the screen: the heading, the picture and its strips, and the readout or the held pylon.
import extra/term_ui as ui
import extra/tui { Frame, Run }
import ./app { App }
import ./chart
import ./columns { gather }
import ./dialogs
import ./editor { Editor }
import ./heading { Heading }
import ./keys { held_hints, hints }
import ./profile { Profile }
import ./readout { Readout }
import ./rope { Pylon }
import ./save { NotSaved }
import ./strips
import ./trial_wording { held_passages, notice_line }
import ./units { Stretch }
import ./viewport { Viewport, Width }
import ./wording { Passage, muted, one_row }

const min_columns = 40
const min_rows = 18

// `write` saves a trial's pylons, and returns the name of the file.
pub fn show(edit editor: Editor, write: fn([Pylon]) -> Text fails NotSaved) {
  keys.at_any_size(edit editor, write)
  ui.with_size((columns, rows) => {
    if columns < min_columns or rows < min_rows {
      return too_small(
        editor,
        "The window has to be {min_columns} by {min_rows} or more. Press q to quit.",
      )
    }

    width = columns - chart.gutter
    keys.on_side_view(edit editor, width)
    lay_out(editor, width, rows)
    dialogs.show(edit editor)
  })
}

// A passage that names a case takes as many rows as it needs. To make room, the heading's count of
// survey points gives way, then the readout's line on what's too close, and then the picture.
fn lay_out(editor: Editor, width: Width, height: Int) {
  selection = editor.app.selection(width)
  heading = Heading(editor.trial)
  var above = rows_of([heading.closest, heading.findings], width)
  below = if editor.held is some(number) {
    rows_of(held_passages(editor, number) + [one_row(held_hints, muted)], width)
  } else {
    readout = Readout(editor, selection)
    in_full = rows_of(readout.in_full() + [one_row(hints, muted)], width)
    has_room = picture_height(height, above, in_full) >= chart.min_rows
    if has_room { in_full } else { rows_of(readout.in_short() + [one_row(hints, muted)], width) }
  }

  points = rows_of([heading.survey_points], width)
  if picture_height(height, above + points, below) >= chart.min_rows { above += points }
  if picture_height(height, above, below) < 1 {
    if editor.held is not none {
      return too_small(
        editor,
        "The window is too small to show the held pylon. Press Esc to let go.",
      )
    }

    return too_small(editor, "The window is too small for the names of the cases. Press q to quit.")
  }

  for row in above { ui.styled_text(row, wraps: false) }
  side_view(editor.trial.review.profile, editor.app, width, selection)
  for row in below { ui.styled_text(row, wraps: false) }
}

type Rows = List<List<Run>>

fn rows_of(passages: [Passage], width: Width) -> Rows {
  passages.flat_map(passage => match passage {
    :wrapped(runs) => tui.wrap(runs, chart.gutter + width)
    :one_row(run) => [[run]]
  })
}

// Returns how many of the window's rows are left for the picture.
fn picture_height(height: Int, above: Rows, below: Rows) -> Int {
  height - above.size - strips.rows - below.size
}

// What the last key said goes first, since there may not be room for more.
fn too_small(editor: Editor, message: Str) {
  if editor.notice is some(notice) { ui.styled_text(notice_line(editor.trial.design(), notice)) }

  ui.text(message)
}

fn side_view(profile: Profile, app: App, width: Width, selection: Stretch) {
  view = app.viewport(width)
  whole = Viewport.whole(view.route, width)
  ui.canvas((edit frame) => {
    columns = gather(profile, view)
    var picture = Frame.new((frame.columns, frame.rows - strips.rows))
    if picture.rows < chart.min_rows {
      picture.put(0, 0, "Enlarge the window to see the picture.", muted)
    } else {
      chart.draw(edit picture, profile.design.line, view, columns, app.cursor)
    }

    frame.put_frame(0, 0, picture)

    var below = Frame.new((frame.columns, strips.rows))
    strips.draw(edit below, profile, view, whole, columns, selection)
    frame.put_frame(0, picture.rows, below)
  })
}
