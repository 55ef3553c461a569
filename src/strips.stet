// The rows below the picture. Each has one symbol for a column, so what they mark stays visible
// when it's too low or too narrow to show in the picture.
import extra/tui { Frame, Style }
import ./chart { gutter }
import ./columns { Column }
import ./profile { Profile }
import ./units { Stretch }
import ./viewport { Viewport }
import ./wording { look, muted }

pub const rows = 4

// `whole` is the whole route, at the width of the picture. The selection is highlighted.
pub fn draw(
  edit frame: Frame,
  profile: Profile,
  view: Viewport,
  whole: Viewport,
  columns: [Column],
  selection: Stretch,
) {
  for row, label in ["roofs", "check", "metres", "route"] { frame.put(0, row, label, muted) }
  for index, column in columns {
    if column.has_narrow_roof {
      frame.put(gutter + index, 0, "▲", chart.pole_style)
    } else if column.block_top is not none {
      frame.put(gutter + index, 0, "▬", chart.roof_style)
    }

    shown = look(column.assessment.verdict)
    is_selected = column.cell.overlap(selection) is not none
    frame.put(gutter + index, 1, shown.symbol, Style { ..shown.style, reverse: is_selected })
  }

  draw_distances(edit frame, 2, view)
  draw_overview(edit frame, 3, profile, view, whole)
}

// Ticks are at round distances, with room between them for the longest label.
fn draw_distances(edit frame: Frame, row: Int, view: Viewport) {
  step = viewport.coarser(max(10 * view.scale - 1, 99))
  in_view = view.extent()
  for tick in in_view.from.ceil_div(step)..=in_view.to.floor_div(step) {
    label = "╵{F64(tick * step) / 1000.0}"
    column = gutter + view.column_of(tick * step)
    if column + label.char_count() <= frame.columns { frame.put(column, row, label, muted) }
  }
}

// The part that's in view is in reverse video.
fn draw_overview(edit frame: Frame, row: Int, profile: Profile, view: Viewport, whole: Viewport) {
  line = profile.design.line
  lifted = Set.of(line.lifted_pylons().map(number => whole.column_of(line.pylons[number].at)))
  for index in 0..whole.columns {
    cell = whole.cell(index)
    verdict = profile.assess(cell).verdict
    (symbol, style) = if verdict is :clear and lifted.has(index) {
      ("↑", wording.uplift_style)
    } else {
      (look(verdict).symbol, look(verdict).style)
    }

    is_in_view = cell.overlap(view.extent()) is not none
    frame.put(gutter + index, row, symbol, Style { ..style, reverse: is_in_view })
  }
}
