// What each column of the side view holds, before any of it is drawn.
import ./geometry { true_level }
import ./line { Line, Span }
import ./profile { Assessment, Profile }
import ./survey { Roof }
import ./units { Levels, Stretch }
import ./viewport { Viewport }

// Each top is the highest of its kind that reaches into the column at all. A *pole* is a roof that
// fills less than a quarter of a column, and a *narrow* roof is any that doesn't fill one.
pub data Column {
  cell: Stretch,
  assessment: Assessment,
  ground: Levels?,
  block_top: Int? = none,
  pole_top: Int? = none,
  has_narrow_roof: Bool = false,
}

// The column has a top that's at least as high as the roof, and says so if the roof is narrow.
spec fn marks(column: Column, roof: Roof, scale: Int) -> Bool {
  width = roof.extent.to - roof.extent.from
  top = if 4 * width < scale { column.pole_top } else { column.block_top }
  top is some(level) and level >= roof.top and (column.has_narrow_roof or width >= scale)
}

// The column marks each of the roofs that reaches into it at all.
spec fn marks_all(column: Column, roofs: [Roof], scale: Int) -> Bool {
  every roof in roofs {
    if roof.extent.from <= column.cell.to and column.cell.from <= roof.extent.to {
      marks(column, roof, scale)
    }
  }
}

pub fn gather(profile: Profile, view: Viewport) -> List<Column> {
  claim result.size == view.columns
  claim every index, column in result {
    column.cell == view.cell(index) and column.assessment == profile.assess(view.cell(index))
  }

  claim every column in result { marks_all(column, profile.design.survey.roofs, view.scale) }

  var columns = List.filled_by(view.columns, index => {
    cell = view.cell(index)
    Column {
      cell,
      assessment: profile.assess(cell),
      ground: profile.design.survey.ground_levels(cell),
    }
  })

  in_view = view.extent()
  for number, roof in profile.design.survey.roofs {
    // A later roof never takes away an earlier one's mark.
    invariant every column in columns {
      marks_all(column, profile.design.survey.roofs[..number], view.scale)
    }

    prove every i, column in columns {
      (roof.extent.from <= column.cell.to and column.cell.from <= roof.extent.to)
        == (roof.extent.overlap(in_view) is some(part)
          and view.column_of(part.from) <= i <= view.column_of(part.to))
    } by {
      viewport.columns_of_a_stretch(view, roof.extent, i)
    }

    part = roof.extent.overlap(in_view) else continue
    width = roof.extent.length()
    first = view.column_of(part.from)
    for index in first..view.column_of(part.to) + 1 {
      invariant every column in columns {
        marks_all(column, profile.design.survey.roofs[..number], view.scale)
      }

      invariant every i, column in columns {
        if first <= i < index { marks(column, roof, view.scale) }
      }

      edit column = columns[index]
      if width < view.scale { column.has_narrow_roof = true }
      edit top = if 4 * width < view.scale { column.pole_top } else { column.block_top }
      top = max(top else roof.top, roof.top)
    }
  }

  columns
}

// The elevations that the cabin floors sweep through in all of the cases, and those of the lowest
// rope that carries them.
pub data Sweep { floors: Levels, rope: Levels }

// In the span, no case's floor is outside `levels` anywhere in `within`.
spec fn takes_in(levels: Levels?, span: Span, within: Stretch) -> Bool {
  every floor in span.floors, at in within.from..=within.to {
    if span.extent.has(at) {
      levels is some(band) and band.low <= true_level(floor, at) <= band.high
    }
  }
}

// It's none beyond the stations.
pub fn sweep(line: Line, within: Stretch) -> Sweep? {
  claim every span in line.spans { takes_in(result?.floors, span, within) }

  var floors: Levels? = none, rope: Levels? = none
  for span in line.spans {
    part = span.extent.overlap(within) else continue
    for floor in span.floors { floors = floor.levels(part).joined(floors) }

    slackest = span.floors.max_by(floor => floor.sag) else panic("a line has a case")
    under = slackest.levels(part)
    rope = Levels { low: under.low + slackest.drop, high: under.high + slackest.drop }.joined(rope)
  }

  Sweep { floors: try floors, rope: try rope }
}
