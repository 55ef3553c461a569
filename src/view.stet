// What the screen shows.
import extra/term_ui as ui
import extra/tui { Frame, Run, Style }
import ./app { App, Review }
import ./chart
import ./columns { gather }
import ./dialogs
import ./editor { Editor }
import ./findings { Kind }
import ./keys { held_hints, hints }
import ./profile { Assessment }
import ./rope { Pylon }
import ./save { NotSaved }
import ./strips
import ./trial { Trial }
import ./trial_wording { held_lines, notice_line }
import ./units { exact_metres, metres }
import ./viewport { Viewport, Width }
import ./wording { muted }

const min_columns = 40
const min_rows = 18

// `write` saves a trial's pylons, and returns the name of the file.
pub fn show(edit editor: Editor, write: fn([Pylon]) -> Text fails NotSaved) {
  keys.at_any_size(edit editor, write)
  ui.with_size((columns, rows) => {
    if columns < min_columns or rows < min_rows {
      return too_small(
        editor,
        "The window has to be {min_columns} by {min_rows} or more. Press q to quit.",
      )
    }

    width = columns - chart.gutter
    keys.on_side_view(edit editor, width)
    lay_out(editor, width, rows)
    dialogs.show(edit editor)
  })
}

// A line that names a case takes as many rows as it needs. To make room, the heading's last row
// gives way, and then the picture.
fn lay_out(editor: Editor, width: Width, rows: Int) {
  var above = heading(editor.trial, width)
  below = if editor.held is some(number) {
    held_lines(editor, number).flat_map(line => wrapped(line, width))
      + (notice_rows(editor, width) else [])
      + one_row(held_hints, muted)
  } else {
    // The hints take a row, and the heading can give one up.
    room = rows - above.size - chart.min_rows - strips.rows
    readout(editor, width, room) + one_row(hints, muted)
  }

  shared_rows = rows - strips.rows - below.size
  if shared_rows - above.size < chart.min_rows { _ = above.pop() }
  if shared_rows <= above.size {
    if editor.held is not none {
      return too_small(
        editor,
        "The window is too small to show the held pylon. Press Esc to let go.",
      )
    }

    return too_small(editor, "The window is too small for the names of the cases. Press q to quit.")
  }

  for row in above { ui.styled_text(row, wraps: false) }
  side_view(editor.trial.review.value, editor.app, width)
  for row in below { ui.styled_text(row, wraps: false) }
}

// What the last key said goes first, since there may not be room for more.
fn too_small(editor: Editor, message: Str) {
  if editor.notice is some(notice) {
    ui.styled_text(notice_line(editor.trial.review.profile, notice))
  }

  ui.text(message)
}

type Rows = List<List<Run>>

// The window's edge may cut this short.
fn one_row(text: Str, style: Style = Style {}) -> Rows { [[Run { text, style }]] }

fn wrapped(runs: [Run], width: Width) -> Rows { tui.wrap(runs, chart.gutter + width) }

fn heading(trial: Trial, width: Width) -> Rows {
  review = trial.review.value
  closest = if review.closest is some(reading) {
    "Closest surveyed: {wording.clearance(review.profile, reading)}"
  } else {
    "Nothing under the line was surveyed"
  }

  figure =
    review.closest.map(reading => review.profile.needs(reading.point)) else review.profile.required
  needed = Run { text: " · needs {exact_metres(figure)}" }
  wrapped([Run { text: closest, style: Style { bold: true } }, needed], width)
    + counts(trial, width)
    + one_row(tally_text(review), muted)
}

fn counts(trial: Trial, width: Width) -> Rows {
  now = Kind.all.map(kind => trial.review.value.count(kind).with_noun(kind.noun, kind.plural))
  if not trial.is_changed() { return one_row(now.join(" · ")) }

  compared = Kind.all.map(
    kind => now[Int(kind)] + match kind {
      :tight => " ({trial.opened.value.count(kind).with_commas()} at opening)"
      :uplift => " ({trial.opened.value.count(kind).with_commas()})"
      :gap => ""
    }
  )

  badge = Run { text: " TRIAL ", style: Style { bold: true, reverse: true } }
  wrapped([badge, Run { text: " {compared.join(" · ")}" }], width)
}

fn tally_text(review: Review) -> Text {
  tally = review.tally
  (passing, failing) = (tally.passing.with_commas(), tally.failing.with_commas())
  points = review.profile.survey.size().with_noun("survey point", "survey points")
  "{points}: {passing} pass, {failing} too close, {tally.off_line.with_commas()} beyond the stations"
}

fn side_view(review: Review, app: App, width: Width) {
  view = app.viewport(width)
  whole = Viewport.whole(view.route, width)
  profile = review.profile
  ui.canvas((edit frame) => {
    columns = gather(profile, view)
    var picture = Frame.new((frame.columns, frame.rows - strips.rows))
    if picture.rows < chart.min_rows {
      picture.put(0, 0, "Enlarge the window to see the picture.", muted)
    } else {
      chart.draw(edit picture, profile, view, columns, app.cursor)
    }

    frame.put_frame(0, 0, picture)

    var below = Frame.new((frame.columns, strips.rows))
    strips.draw(edit below, profile, view, whole, columns, app.selection(width))
    frame.put_frame(0, picture.rows, below)
  })
}

fn notice_rows(editor: Editor, width: Width) -> Rows? {
  wrapped(notice_line(editor.trial.review.profile, try editor.notice), width)
}

// The line on what's too close is left out if the readout would then have more than `room` rows.
fn readout(editor: Editor, width: Width, room: Int) -> Rows {
  review = editor.trial.review.value
  app = editor.app
  selection = app.selection(width)
  found = review.profile.assess(selection)
  count = review.profile.survey.count_in(selection, review.profile.line.extent())
  points = count.with_noun("survey point", "survey points")
  extent = if app.mark is none {
    one_row("Cursor: {wording.stretch_text(selection)} · {points}", muted)
  } else {
    // Both ends are part of the stretch, so it's a millimetre longer than they're apart.
    length = metres(selection.length() + 1)
    one_row("Measuring {length}: {wording.stretch_text(selection)} · {points}")
  }

  verdict = wrapped(wording.verdict_line(review.profile, found), width)
    + one_row(wording.place_line(review.profile, found))
  rest = extent + (notice_rows(editor, width) else remark(review, app, width, found))
  reason = wording.too_close_line(review.profile, found) else return verdict + rest
  in_full = verdict + wrapped(reason, width) + rest
  if in_full.size <= room { in_full } else { verdict + rest }
}

// Describes the finding that the user jumped to, which may not be the worst in its column, or else
// a pylon in the selection, or else the two elevations that make up the clearance.
fn remark(review: Review, app: App, width: Width, found: Assessment) -> Rows {
  profile = review.profile
  if app.none_of is some(kind) { return one_row("There are no {kind.plural}.") }
  if app.arrival is some(index) {
    finding = review.findings[index]
    kind = finding.kind()
    number = review.findings[..index].count(earlier => earlier.kind() == kind) + 1
    text = "{number} of {review.count(kind)}: {wording.finding_text(profile, finding)}"
    return wrapped([Run { text, style: wording.finding_style(finding) }], width)
  }

  (pylons, selection) = (profile.line.pylons, app.selection(width))
  nearest = pylons.find_min_by(pylon => {
    (not selection.has(pylon.at), (pylon.at - app.cursor).abs())
  }) else panic("a line has pylons")

  if not selection.has(pylons[nearest].at) {
    text = found.closest.map(reading => wording.elevations(profile, reading)) else ""
    return one_row(text, muted)
  }

  wrapped(wording.pylon_line(profile, nearest), width)
}
