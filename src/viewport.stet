// Divides the route among the screen's columns. A column stands for a whole stretch and not for a
// sample of it, and the stretches leave no gap, so nothing can fall between two columns.
import ./units { Distance, Stretch }

// How many millimetres of the route a column takes in.
pub type Scale = Int where 1 <= it <= 1_000_000_000

pub type Width = Int where it >= 1

// The route is cut into cells from its start, so that panning doesn't change what shares a cell.
// `first` is the cell in the leftmost column, and `columns` is how many are in view.
pub type Viewport {
  pub readonly route: Stretch,
  pub readonly scale: Scale,
  pub readonly columns: Width,
  first: Size,
}
  claim (@first + @columns - 1) * @scale <= @route.length()

// Returns the closest scale at which all of the route fits.
pub fn whole_scale(route: Stretch, width: Width) -> Scale { route.length() / width + 1 }

// Puts `focus` as near the middle as the ends of the route allow.
pub fn Viewport.new(route: Stretch, scale: Scale, width: Width, focus: Distance) -> Viewport {
  require route.has(focus)
  claim result.route == route and result.scale == scale and result.columns <= width
  claim result.extent().has(focus)

  cells = route.length() / scale + 1
  columns = min(cells, width)
  first = ((focus - route.from) / scale - columns / 2).clamp(0, cells - columns)
  Viewport { route, scale, columns, first }
}

pub fn Viewport.whole(route: Stretch, width: Width) -> Viewport {
  claim result.extent() == route

  Viewport(route, whole_scale(route, width), width, route.from)
}

// Returns the part of the route that's in view.
pub fn Viewport.extent(self) -> Stretch { @cell(0).joined(@cell(@columns - 1)) }

pub fn Viewport.cell(self, column: Int) -> Stretch {
  require 0 <= column < @columns
  claim @route.contains(result)

  from = @route.from + (@first + column) * @scale
  Stretch { from, to: min(from + @scale - 1, @route.to) }
}

// Returns the column that has this position. It's outside `0..columns` if that's out of view.
pub fn Viewport.column_of(self, at: Distance) -> Int {
  (at - @route.from).floor_div(@scale) - @first
}

// Returns all of the cells that the stretch touches, whether or not they're in view.
pub fn Viewport.whole_cells(self, stretch: Stretch) -> Stretch {
  require @route.contains(stretch)

  first = (stretch.from - @route.from) / @scale
  last = (stretch.to - @route.from) / @scale
  Stretch {
    from: @route.from + first * @scale,
    to: min(@route.from + (last + 1) * @scale - 1, @route.to),
  }
}

// Each position in view is in one column's cell, and in no other's.
pub proof fn cells_divide_the_view(view: Viewport, at: Distance, column: Int) {
  require view.extent().has(at), 0 <= column < view.columns
  claim 0 <= view.column_of(at) < view.columns
  claim view.cell(column).has(at) == (column == view.column_of(at))
}

// A stretch reaches into the columns from that of its first position in view to that of its last.
pub proof fn columns_of_a_stretch(view: Viewport, stretch: Stretch, column: Int) {
  require 0 <= column < view.columns
  claim (stretch.from <= view.cell(column).to and view.cell(column).from <= stretch.to)
    == (stretch.overlap(view.extent()) is some(part)
      and view.column_of(part.from) <= column <= view.column_of(part.to))
}

// Zooming goes through 1, 2 and 5 times the powers of ten, from a centimetre up.
const round_scales = List.filled_by(24, step => [10, 20, 50][step % 3] * Int(10).pow(step / 3))

pub fn finer(scale: Scale) -> Scale { round_scales.last_where(step => step < scale) else scale }

pub fn coarser(scale: Scale) -> Scale { round_scales.first_where(step => step > scale) else scale }
