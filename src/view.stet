// What the screen shows, and what each key does.
import extra/term_ui as ui
import extra/tui { Frame, Run, Style }
import ./app { App, Review }
import ./chart
import ./columns { gather }
import ./dialogs
import ./findings { Kind }
import ./profile { Assessment }
import ./strips
import ./units { exact_metres, metres }
import ./viewport { Viewport, Width }
import ./wording { muted }

const min_columns = 40
const min_rows = 18
const hints = "? help  q quit  ←→ pan  ↑↓ zoom  n tight  u uplift  g gap  m measure  f list"

pub fn show(review: Review, edit app: App) {
  if ui.is_pressed(:char('q')) { ui.quit() }
  ui.with_size((columns, rows) => {
    if columns < min_columns or rows < min_rows {
      return ui.text("The window has to be {min_columns} by {min_rows} or more. Press q to quit.")
    }

    width = columns - chart.gutter
    move_keys(edit app, width)
    jump_keys(review, edit app)
    if ui.is_pressed(:char('m')) or (app.mark is not none and ui.is_pressed(:escape)) {
      app.toggle_mark(width)
    }

    if ui.is_pressed(:char('f')) { app.open_findings(review) }
    if ui.is_pressed(:char('?')) { app.dialog = :help }

    lay_out(review, app, width, rows)
    dialogs.show(review, edit app)
  })
}

// A line that names a case takes as many rows as it needs. To make room, the heading's last row
// gives way, and then the picture.
fn lay_out(review: Review, app: App, width: Width, rows: Int) {
  var above = heading(review, width)
  below = readout(review, app, width) + one_row(hints, muted)
  shared_rows = rows - strips.rows - below.size
  if shared_rows - above.size < chart.min_rows { _ = above.pop() }
  if shared_rows <= above.size {
    return ui.text("The window is too small for the names of the cases. Press q to quit.")
  }

  for row in above { ui.styled_text(row, wraps: false) }
  side_view(review, app, width)
  for row in below { ui.styled_text(row, wraps: false) }
}

type Rows = List<List<Run>>

// The window's edge may cut this short.
fn one_row(text: Str, style: Style = Style {}) -> Rows { [[Run { text, style }]] }

fn wrapped(runs: [Run], width: Width) -> Rows { tui.wrap(runs, chart.gutter + width) }

fn move_keys(edit app: App, width: Width) {
  if ui.is_pressed(:left) or ui.is_pressed(:char('h')) { app.pan(-1, width) }
  if ui.is_pressed(:right) or ui.is_pressed(:char('l')) { app.pan(1, width) }
  if ui.is_pressed(:page_up) or ui.is_pressed(:char('H')) { app.pan(-width / 2, width) }
  if ui.is_pressed(:page_down) or ui.is_pressed(:char('L')) { app.pan(width / 2, width) }
  if ui.is_pressed(:home) { app.go_to(Int.min_value()) }
  if ui.is_pressed(:end) { app.go_to(Int.max_value()) }
  if ui.is_pressed(:up) or ui.is_pressed(:char('+')) { app.zoom_in(width) }
  if ui.is_pressed(:down) or ui.is_pressed(:char('-')) { app.zoom_out(width) }
  if ui.is_pressed(:char('0')) { app.zoom_to_fit() }
}

fn jump_keys(review: Review, edit app: App) {
  if ui.is_pressed(:char('n')) { app.jump(review, :tight, :forward) }
  if ui.is_pressed(:char('N')) { app.jump(review, :tight, :backward) }
  if ui.is_pressed(:char('u')) { app.jump(review, :uplift, :forward) }
  if ui.is_pressed(:char('U')) { app.jump(review, :uplift, :backward) }
  if ui.is_pressed(:char('g')) { app.jump(review, :gap, :forward) }
  if ui.is_pressed(:char('G')) { app.jump(review, :gap, :backward) }
  if ui.is_pressed(:char('p')) { app.jump_to_pylon(review, :forward) }
  if ui.is_pressed(:char('P')) { app.jump_to_pylon(review, :backward) }
  if ui.is_pressed(:char('c')) { app.jump_to_closest(review) }
}

fn heading(review: Review, width: Width) -> Rows {
  closest = if review.closest is some(reading) {
    "Closest surveyed: {wording.clearance(review.profile, reading)}"
  } else {
    "Nothing under the line was surveyed"
  }

  needed = Run { text: " · needs {exact_metres(review.profile.required)}" }
  counts = Kind.all.map(kind => review.count(kind).with_noun(kind.noun, kind.plural))
  wrapped([Run { text: closest, style: Style { bold: true } }, needed], width)
    + one_row(counts.join(" · "))
    + one_row(tally_text(review), muted)
}

fn tally_text(review: Review) -> Text {
  tally = review.tally
  (passing, failing) = (tally.passing.with_commas(), tally.failing.with_commas())
  points = review.profile.survey.size().with_noun("survey point", "survey points")
  "{points}: {passing} pass, {failing} too close, {tally.off_line.with_commas()} beyond the stations"
}

fn side_view(review: Review, app: App, width: Width) {
  view = app.viewport(width)
  whole = Viewport.whole(view.route, width)
  profile = review.profile
  ui.canvas((edit frame) => {
    columns = gather(profile, view)
    var picture = Frame.new((frame.columns, frame.rows - strips.rows))
    if picture.rows < chart.min_rows {
      picture.put(0, 0, "Enlarge the window to see the picture.", muted)
    } else {
      chart.draw(edit picture, profile, view, columns, app.cursor)
    }

    frame.put_frame(0, 0, picture)

    var below = Frame.new((frame.columns, strips.rows))
    strips.draw(edit below, profile, view, whole, columns, app.selection(width))
    frame.put_frame(0, picture.rows, below)
  })
}

fn readout(review: Review, app: App, width: Width) -> Rows {
  selection = app.selection(width)
  found = review.profile.assess(selection)
  points = review.profile.survey.count_in(selection).with_noun("survey point", "survey points")
  extent = if app.mark is none {
    one_row("Cursor: {wording.stretch_text(selection)} · {points}", muted)
  } else {
    // Both ends are part of the stretch, so it's a millimetre longer than they're apart.
    length = metres(selection.length() + 1)
    one_row("Measuring {length}: {wording.stretch_text(selection)} · {points}")
  }

  wrapped(wording.verdict_line(review.profile, found), width)
    + one_row(wording.place_line(review.profile, found))
    + extent
    + remark(review, app, width, found)
}

// Describes the finding that the user jumped to, which may not be the worst in its column, or else
// a pylon in the selection, or else the two elevations that make up the clearance.
fn remark(review: Review, app: App, width: Width, found: Assessment) -> Rows {
  profile = review.profile
  if app.none_of is some(kind) { return one_row("There are no {kind.plural}.") }
  if app.arrival is some(index) {
    finding = review.findings[index]
    kind = finding.kind()
    number = review.findings[..index].count(earlier => earlier.kind() == kind) + 1
    text = "{number} of {review.count(kind)}: {wording.finding_text(profile, finding)}"
    return wrapped([Run { text, style: wording.finding_style(finding) }], width)
  }

  (pylons, selection) = (profile.line.pylons, app.selection(width))
  nearest = pylons.find_min_by(pylon => {
    (not selection.has(pylon.at), (pylon.at - app.cursor).abs())
  }) else panic("a line has pylons")

  if not selection.has(pylons[nearest].at) {
    text = found.closest.map(reading => wording.elevations(profile, reading)) else ""
    return one_row(text, muted)
  }

  style = if profile.line.is_lifted(nearest) { wording.uplift_style } else { Style {} }
  wrapped([Run { text: wording.pylon_text(profile, nearest), style }], width)
}
