// What was measured along the route, and what wasn't.
import ./geometry { Edge }
import ./units { Distance, Length, Level, Levels, Stretch }

// `follows_break` is set if the survey says that it's missing the ground just before this point.
pub data GroundPoint { at: Distance, level: Level, follows_break: Bool = false }

// A roof, or anything else that stands on the ground. A mast or a wire may have no width.
// `own_clearance` is its own figure for the clearance that it needs, if it has one.
pub data Roof { name: Text, extent: Stretch, top: Level, own_clearance: Length? = none }

// The *usual clearance* is the figure that `--min-clearance` sets. A roof's own takes its place,
// whether it's more or less.
pub fn Roof.needs(self, usual_clearance: Length) -> Length { @own_clearance else usual_clearance }

// A *survey point* is a ground point or a roof. They're numbered together, with the ground first.
// Two ground points at one distance are the top and the foot of a wall.
pub type Survey {
  pub readonly ground: List<GroundPoint>,
  pub readonly roofs: List<Roof>,
  pub readonly max_gap: Length,
}
  claim every i in 0..@ground.size, j in i..@ground.size { @ground[i].at <= @ground[j].at }
  claim every i in 0..@roofs.size, j in i..@roofs.size {
    @roofs[i].extent.from <= @roofs[j].extent.from
  }

// Ground points that are more than `max_gap` apart have unsurveyed ground between them.
pub fn Survey.new(
  take ground: List<GroundPoint>,
  take roofs: List<Roof>,
  max_gap: Length,
) -> Survey {
  claim is_permutation(result.ground, old ground) and is_permutation(result.roofs, old roofs)
  claim result.max_gap == max_gap

  // Ground that's in order stays so, since a wall's top and foot mustn't change places.
  claim if (old ground).sorted((a, b) => a.at < b.at) { result.ground == old ground }

  ground.sort_by(point => point.at)
  roofs.sort_by(roof => roof.extent.from)
  Survey { ground, roofs, max_gap }
}

pub fn Survey.size(self) -> Size { @ground.size + @roofs.size }

// Returns the roof that has this number, or none if it's a ground point's.
pub fn Survey.roof(self, point: Size) -> read Roof? { @roofs.get(point - @ground.size) }

// Returns the least clearance that counts as clear over a survey point's edge.
pub fn Survey.needs(self, point: Size, usual_clearance: Length) -> Length {
  claim if @ground.size <= point < @size()
      and @roofs[point - @ground.size].own_clearance is some(own) {
    result == own
  } else {
    result == usual_clearance
  }

  if @roof(point) is some(roof) { roof.needs(usual_clearance) } else { usual_clearance }
}

// Returns whether the ground is unknown between this ground point and the next.
fn Survey.has_gap_after(self, point: Size) -> Bool {
  next = @ground[point + 1]
  step = next.at - @ground[point].at
  step > 0 and (next.follows_break or step > @max_gap)
}

// Returns the one edge that a survey point gives the cabins to clear. A ground point's runs on to
// the next point if the ground between them is known, and otherwise has no width.
pub fn Survey.edge(self, point: Size) -> Edge {
  require point < @size()
  claim if point < @ground.size {
    result.extent.from == @ground[point].at and result.start == @ground[point].level
  } else {
    roof = @roofs[point - @ground.size]
    result == Edge { extent: roof.extent, start: roof.top, end: roof.top }
  }

  claim if point + 1 < @ground.size {
    next = @ground[point + 1]
    if next.at > @ground[point].at and @covers(Stretch { from: @ground[point].at, to: next.at }) {
      result.extent.to == next.at and result.end == next.level
    } else {
      result.extent.to == result.extent.from
    }
  }

  claim if point + 1 == @ground.size { result.extent.to == result.extent.from }

  if @roof(point) is some(roof) { return Edge.flat(roof.extent, roof.top) }
  here = @ground[point]
  if @ground.get(point + 1) is some(next) and next.at > here.at and not @has_gap_after(point) {
    return Edge {
      extent: Stretch { from: here.at, to: next.at },
      start: here.level,
      end: next.level,
    }
  }

  Edge.flat(Stretch.point(here.at), here.level)
}

// Returns the numbers of the ground points whose edges may reach into the stretch, as the first and
// one past the last.
fn Survey.ground_near(self, stretch: Stretch) -> (Size, Size) {
  first_inside = @ground.partition_point(point => point.at < stretch.from)
  (max(first_inside - 1, 0), @ground.partition_point(point => point.at <= stretch.to))
}

// Returns the lowest and the highest of the surveyed ground in the stretch, if there's any.
pub fn Survey.ground_levels(self, stretch: Stretch) -> Levels? {
  var levels: Levels? = none
  (first, end) = @ground_near(stretch)
  for point in first..end {
    edge = @edge(point)
    part = edge.extent.overlap(stretch) else continue
    levels = Levels.between(edge.level(part.from), edge.level(part.to)).joined(levels)
  }

  levels
}

// All of the stretch lies between ground points, and no two neighbours that it runs between have a
// break or too long a step between them.
pub spec fn Survey.covers(self, stretch: Stretch) -> Bool {
  @ground.size > 0
    and @ground[0].at <= stretch.from
    and stretch.to <= @ground[@ground.size - 1].at
    and every i in 1..@ground.size {
      (left, right) = (@ground[i - 1].at, @ground[i].at)
      if left < right and left < stretch.to and stretch.from < right {
        right - left <= @max_gap and not @ground[i].follows_break
      }
    }
}

pub fn Survey.is_surveyed(self, stretch: Stretch) -> Bool {
  claim result == @covers(stretch)

  if @ground.is_empty() { return false }
  if stretch.from < @ground[0].at or @ground[@ground.size - 1].at < stretch.to { return false }
  first = @ground.partition_point(point => point.at <= stretch.from) - 1
  end = @ground.partition_point(point => point.at < stretch.to)
  for point in first..end {
    if @has_gap_after(point) { return false }
  }

  true
}

// The ground is known all the way from `at` to the next millimetre.
pub spec fn Survey.knows_step(self, at: Int) -> Bool {
  any i in 1..@ground.size {
    (left, right) = (@ground[i - 1].at, @ground[i].at)
    left <= at < right and right - left <= @max_gap and not @ground[i].follows_break
  }
}

// The gaps take in every unsurveyed millimetre of `within`, and no others.
pub spec fn Survey.has_gaps(self, within: Stretch, gaps: [Stretch]) -> Bool {
  (every gap in gaps {
    within.contains(gap)
      and gap.from < gap.to
      and every at in gap.from..gap.to { not @knows_step(at) }
  })
    and every at in within.from..within.to {
      @knows_step(at) or any gap in gaps { gap.from <= at < gap.to }
    }
}

// Returns the unsurveyed parts of `within`, in order. A lone point doesn't divide one.
pub fn Survey.gaps(self, within: Stretch) -> List<Stretch> {
  claim @has_gaps(within, result)
  claim every i in 1..result.size { result[i - 1].to < result[i].from }

  var gaps = List<Stretch>(), known_until = within.from
  for point in 0..@ground.size {
    invariant known_until == within.from
      or (point < @ground.size and known_until <= @ground[point].at)
      or point == @ground.size
    invariant @has_gaps(Stretch { from: within.from, to: known_until }, gaps)
    invariant every gap in gaps { gap.to < known_until }
    invariant every at in known_until..within.to {
      if point == @ground.size or at < @ground[point].at { not @knows_step(at) }
    }

    known = @edge(point).extent.overlap(within) else continue
    if known.length() == 0 { continue }
    if known_until < known.from { gaps.push(Stretch { from: known_until, to: known.from }) }
    known_until = known.to
  }

  if known_until < within.to { gaps.push(Stretch { from: known_until, to: within.to }) }
  gaps
}

// The list of gaps and the verdicts agree on what's surveyed.
pub proof fn steps_make_up_a_stretch(survey: Survey, stretch: Stretch) {
  require stretch.from < stretch.to
  claim survey.covers(stretch) == every at in stretch.from..stretch.to { survey.knows_step(at) }

  if every at in stretch.from..stretch.to { survey.knows_step(at) } {
    prove every i in 1..survey.ground.size {
      (left, right) = (survey.ground[i - 1].at, survey.ground[i].at)
      if left < right and left < stretch.to and stretch.from < right {
        right - left <= survey.max_gap and not survey.ground[i].follows_break
      }
    }
  }
}
