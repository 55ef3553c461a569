// Where the user is looking, and what they can do about it. This module draws nothing.
import ./findings { Finding, Kind }
import ./review { Review }
import ./units { Distance, Stretch }
import ./viewport { Scale, Viewport, Width }

pub type Direction = forward | backward

pub type Dialog = help | findings(selected: Size)

// At this scale a house is a few columns wide, and a span or two fits on the screen.
const first_scale = 5_000

// A `zoom` of none fits the whole route on the screen, whatever its size. `arrival` is the finding
// that the cursor was sent to, by its position in the list. `none_of` is the kind that the last
// jump looked for in vain. `mark` is the column where a measurement began, as it was at that zoom.
pub type App {
  route: Stretch,
  pub readonly cursor: Distance,
  zoom: Scale? = first_scale,
  pub readonly arrival: Size? = none,
  pub readonly none_of: Kind? = none,
  pub readonly mark: Stretch? = none,
  pub dialog: Dialog? = none,
} where route.has(cursor) and (if mark is some(marked) { route.contains(marked) })

// It starts where the cabins come closest to something.
pub fn App.new(review: Review) -> App {
  claim result.route == review.design().line.extent()

  route = review.design().line.extent()
  var app = App { route, cursor: route.from }
  app.jump_to_closest(review)
  app
}

fn App.scale(self, width: Width) -> Scale {
  whole = viewport.whole_scale(@route, width)
  min(@zoom else whole, whole)
}

pub fn App.viewport(self, width: Width) -> Viewport {
  Viewport(@route, @scale(width), width, @cursor)
}

// Starts measuring from the cursor's column, or stops.
pub fn App.toggle_mark(edit self, width: Width) {
  @mark = if @mark is none { @selection(width) } else { none }
}

pub fn App.stop_measuring(edit self) { @mark = none }

// Returns the stretch that's being measured: the cursor's column, and all the way to any mark.
pub fn App.selection(self, width: Width) -> Stretch {
  // It's made of whole columns, in view or not: those of the cursor and the mark, and all between.
  spec view = @viewport(width)
  spec first = view.column_of(min(@cursor, @mark?.from else @cursor))
  spec last = view.column_of(max(@cursor, @mark?.to else @cursor))
  claim @route.contains(result)
  claim every at in @route.from..=@route.to {
    result.has(at) == (first <= view.column_of(at) <= last)
  }

  here = Stretch.point(@cursor)
  @viewport(width).whole_cells(here.joined(@mark else here))
}

// Moves the cursor, which stops at the stations.
pub fn App.go_to(edit self, at: Int) {
  @cursor = at.clamp(@route.from, @route.to)
  @forget_jump()
}

// What a jump found is out of date once the cursor has moved, or the findings have changed.
pub fn App.forget_jump(edit self) {
  @arrival = none
  @none_of = none
}

pub fn App.go_to_finding(edit self, review: Review, index: Size) {
  require index < review.findings.size
  claim @is_at_finding(review, index)

  @go_to(review.findings[index].at)
  @arrival = index
}

spec fn App.is_at_finding(self, review: Review, index: Int) -> Bool {
  @arrival == index
    and @none_of is none
    and index < review.findings.size
    and (@route != review.design().line.extent() or @cursor == review.findings[index].at)
}

// A jump in this direction comes to the finding before it has to go round.
spec fn App.is_heading_for(self, review: Review, direction: Direction, index: Int) -> Bool {
  lead = if @arrival is some(here) { index - here } else { review.findings[index].at - @cursor }

  if direction is :forward { lead > 0 } else { lead < 0 }
}

// A jump in this direction comes to the finding `a` no later than to `b`.
spec fn App.meets_first(self, review: Review, direction: Direction, a: Int, b: Int) -> Bool {
  if @is_heading_for(review, direction, a) != @is_heading_for(review, direction, b) {
    return @is_heading_for(review, direction, a)
  }

  if direction is :forward { a <= b } else { a >= b }
}

// Goes to the next finding of this kind, and round to the first after the last. Findings can share
// a position, so from one of them it goes by the order of the list.
pub fn App.jump(edit self, review: Review, kind: Kind, direction: Direction) {
  require if @arrival is some(index) { index < review.findings.size }
  claim @route == old @route
  claim if @none_of is none and @arrival is some(index) {
    @is_at_finding(review, index)
      and review.findings[index].kind() == kind
      and every other, finding in review.findings {
        finding.kind() != kind or (old self).meets_first(review, direction, index, other)
      }
  } else {
    @none_of == kind
      and @cursor == old @cursor
      and every finding in review.findings { finding.kind() != kind }
  }

  // One that finds nothing doesn't change where the next one goes.
  claim if @none_of is not none {
    every index in 0..review.findings.size, way: Direction {
      @is_heading_for(review, way, index) == (old self).is_heading_for(review, way, index)
    }
  }

  all = review.findings
  (behind, ahead) = if @arrival is some(index) {
    (index, index + 1)
  } else {
    (
      all.partition_point(finding => finding.at < @cursor),
      all.partition_point(finding => finding.at <= @cursor),
    )
  }

  next = match direction {
    :forward => next_of_kind(all, kind, ahead) else next_of_kind(all, kind, 0)
    :backward => previous_of_kind(all, kind, behind) else previous_of_kind(all, kind, all.size)
  }

  if next is some(index) { @go_to_finding(review, index) } else { @none_of = kind }
}

fn next_of_kind(all: [Finding], kind: Kind, first: Size) -> Size? {
  all[first..].find_where(finding => finding.kind() == kind).map(offset => first + offset)
}

fn previous_of_kind(all: [Finding], kind: Kind, end: Size) -> Size? {
  all[..end].find_last_where(finding => finding.kind() == kind)
}

pub fn App.jump_to_pylon(edit self, review: Review, direction: Direction) {
  pylons = review.design().line.pylons
  next = match direction {
    :forward => pylons.first_where(pylon => pylon.at > @cursor)
    :backward => pylons.last_where(pylon => pylon.at < @cursor)
  }

  if next is some(pylon) { @go_to(pylon.at) }
}

pub fn App.jump_to_closest(edit self, review: Review) {
  if review.closest is some(reading) { @go_to(reading.approach.at) }
}

pub fn App.pan(edit self, columns: Int, width: Width) { @go_to(@cursor + columns * @scale(width)) }

pub fn App.zoom_in(edit self, width: Width) { @zoom = viewport.finer(@scale(width)) }

pub fn App.zoom_out(edit self, width: Width) { @zoom = viewport.coarser(@scale(width)) }

pub fn App.zoom_to_fit(edit self) { @zoom = none }

// The list opens at the first finding that's not behind the cursor.
pub fn App.open_findings(edit self, review: Review) {
  @dialog = :findings(review.findings.partition_point(finding => finding.at < @cursor))
}
