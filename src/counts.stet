// Counts the survey points in two ways: by their outcome, for the heading, and by the stretch that
// they're in, for the readout. The proofs at the end show that the two agree.
import ./design { Design }
import ./geometry { Edge }
import ./line { change_is_local }
import ./survey { GroundPoint, Roof, Survey }
import ./units { Distance, Length, Level, Stretch }

// How many survey points have the clearance that they need, how many don't, and how many lie beyond
// the stations.
pub data Tally { passing: Int, failing: Int, off_line: Int }

type Outcome = passing | failing | off_line

// A survey point passes if no case has less than it needs over any part of it.
spec fn true_outcome(design: Design, extent: Stretch, level: Level, needed: Length) -> Outcome {
  route = design.line.extent()
  if extent.to < route.from or route.to < extent.from { return :off_line }
  is_clear = design.line.stays_above(Edge.flat(extent, level), extent, needed)
  if is_clear { :passing } else { :failing }
}

spec fn ground_with_outcome(design: Design, points: [GroundPoint], wanted: Outcome) -> Int {
  points.count(point => {
    true_outcome(design, Stretch.point(point.at), point.level, design.usual_clearance) == wanted
  })
}

spec fn roofs_with_outcome(design: Design, roofs: [Roof], wanted: Outcome) -> Int {
  roofs.count(roof => {
    true_outcome(design, roof.extent, roof.top, roof.own_clearance else design.usual_clearance)
      == wanted
  })
}

spec fn points_with_outcome(design: Design, wanted: Outcome) -> Int {
  ground_with_outcome(design, design.survey.ground, wanted)
    + roofs_with_outcome(design, design.survey.roofs, wanted)
}

pub spec fn Tally.is_right_for(self, design: Design) -> Bool {
  @passing == points_with_outcome(design, :passing)
    and @failing == points_with_outcome(design, :failing)
    and @off_line == points_with_outcome(design, :off_line)
}

fn outcome(design: Design, extent: Stretch, level: Level, needed: Length) -> Outcome {
  claim result == true_outcome(design, extent, level, needed)

  approach = design.line.closest(Edge.flat(extent, level), extent) else return :off_line
  if approach.clearance >= needed { :passing } else { :failing }
}

fn Tally.add(edit self, outcome: Outcome, count: Int = 1) {
  match outcome {
    :passing => @passing += count
    :failing => @failing += count
    :off_line => @off_line += count
  }
}

// A ground point is judged where it stands, and a roof by its worst part.
pub fn Tally.new(design: Design) -> Tally {
  claim result.passing + result.failing + result.off_line == design.survey.size()
  claim result.is_right_for(design)

  var counts = Tally { passing: 0, failing: 0, off_line: 0 }
  for point in design.survey.ground {
    counts.add(outcome(design, Stretch.point(point.at), point.level, design.usual_clearance))
  }

  for roof in design.survey.roofs {
    counts.add(outcome(design, roof.extent, roof.top, roof.needs(design.usual_clearance)))
  }

  counts
}

// Returns the tally for `after`, given that this one is for `before`. Only the survey points under
// the changed pylon's spans are judged again.
pub fn Tally.updated(self, before: Design, after: Design, pylon: Size) -> Tally {
  proved require @is_right_for(before) and after.differs_only_at(before, pylon)
  claim result.is_right_for(after)

  var counts = self
  for index, point in before.survey.ground {
    invariant every wanted: Outcome {
      counts.of(wanted) - @of(wanted)
        == ground_with_outcome(after, before.survey.ground[..index], wanted)
          - ground_with_outcome(before, before.survey.ground[..index], wanted)
    }

    counts.recount(
      before,
      after,
      pylon,
      Stretch.point(point.at),
      point.level,
      before.usual_clearance,
    )
  }

  spec with_ground = counts
  for index, roof in before.survey.roofs {
    invariant every wanted: Outcome {
      counts.of(wanted) - with_ground.of(wanted)
        == roofs_with_outcome(after, before.survey.roofs[..index], wanted)
          - roofs_with_outcome(before, before.survey.roofs[..index], wanted)
    }

    counts.recount(before, after, pylon, roof.extent, roof.top, roof.needs(before.usual_clearance))
  }

  counts
}

spec fn Tally.of(self, outcome: Outcome) -> Int {
  match outcome {
    :passing => @passing
    :failing => @failing
    :off_line => @off_line
  }
}

fn Tally.recount(
  edit self,
  before: Design,
  after: Design,
  pylon: Size,
  extent: Stretch,
  level: Level,
  needed: Length,
) {
  proved require after.differs_only_at(before, pylon)
  claim every wanted: Outcome {
    @of(wanted) - (old self).of(wanted)
      == Int(true_outcome(after, extent, level, needed) == wanted)
        - Int(true_outcome(before, extent, level, needed) == wanted)
  }

  if extent.overlap(before.line.around(pylon)) is none {
    proof change_is_local(before.line, after.line, pylon)
    return
  }

  @add(outcome(before, extent, level, needed), -1)
  @add(outcome(after, extent, level, needed))
}

// How many ground points stand in the stretch.
spec fn ground_in_stretch(points: [GroundPoint], stretch: Stretch) -> Int {
  points.count(point => stretch.has(point.at))
}

// How many roofs have their first part that's under the line in the stretch.
spec fn roofs_in_stretch(roofs: [Roof], stretch: Stretch, route: Stretch) -> Int {
  roofs.count(roof => roof.extent.overlap(route) is some(part) and stretch.has(part.from))
}

// Returns how many survey points are in a stretch of the route. A roof is counted where it first
// comes under the line, so that stretches that lie side by side never share one.
pub fn points_in_stretch(survey: Survey, stretch: Stretch, route: Stretch) -> Int {
  require route.contains(stretch)
  claim result
    == ground_in_stretch(survey.ground, stretch) + roofs_in_stretch(survey.roofs, stretch, route)

  proof roofs_by_start(survey.roofs, stretch, route)
  starting = points_before(survey, stretch.to + 1) - points_before(survey, stretch.from)
  if stretch.from > route.from { return starting }
  starting + survey.roofs.count(roof => roof.extent.from < route.from <= roof.extent.to)
}

proof fn roofs_by_start(roofs: [Roof], stretch: Stretch, route: Stretch) {
  require route.contains(stretch)

  spec overhanging = roofs.count(roof => roof.extent.from < route.from <= roof.extent.to)
  claim roofs_in_stretch(roofs, stretch, route)
    == roofs.count(roof => roof.extent.from < stretch.to + 1)
      - roofs.count(roof => roof.extent.from < stretch.from)
      + if stretch.from == route.from { overhanging } else { 0 }

  if roofs.size > 0 { roofs_by_start(roofs[..roofs.size - 1], stretch, route) }
}

fn points_before(survey: Survey, end: Int) -> Int {
  claim result
    == survey.ground.count(point => point.at < end)
      + survey.roofs.count(roof => roof.extent.from < end)

  survey.ground.partition_point(point => point.at < end)
    + survey.roofs.partition_point(roof => roof.extent.from < end)
}

// Measuring from station to station counts the points that the heading has under the line, and so
// do two stretches that share the route between them.
pub proof fn route_counts_the_tally(tally: Tally, design: Design, cut: Distance) {
  require tally.is_right_for(design)

  spec route = design.line.extent()
  claim points_in_stretch(design.survey, route, route) == tally.passing + tally.failing
  claim if route.from <= cut < route.to {
    points_in_stretch(design.survey, Stretch { ..route, to: cut }, route)
        + points_in_stretch(design.survey, Stretch { ..route, from: cut + 1 }, route)
      == tally.passing + tally.failing
  }

  ground_under_the_line(design, design.survey.ground, cut)
  roofs_under_the_line(design, design.survey.roofs, cut)
}

proof fn ground_under_the_line(design: Design, points: [GroundPoint], cut: Distance) {
  spec route = design.line.extent()
  claim ground_in_stretch(points, route)
    == ground_with_outcome(design, points, :passing) + ground_with_outcome(design, points, :failing)
  claim if route.from <= cut < route.to {
    ground_in_stretch(points, route)
      == ground_in_stretch(points, Stretch { ..route, to: cut })
        + ground_in_stretch(points, Stretch { ..route, from: cut + 1 })
  }

  if points.size > 0 {
    ground_under_the_line(design, points[..points.size - 1], cut)
  }
}

proof fn roofs_under_the_line(design: Design, roofs: [Roof], cut: Distance) {
  spec route = design.line.extent()
  claim roofs_in_stretch(roofs, route, route)
    == roofs_with_outcome(design, roofs, :passing) + roofs_with_outcome(design, roofs, :failing)
  claim if route.from <= cut < route.to {
    roofs_in_stretch(roofs, route, route)
      == roofs_in_stretch(roofs, Stretch { ..route, to: cut }, route)
        + roofs_in_stretch(roofs, Stretch { ..route, from: cut + 1 }, route)
  }

  if roofs.size > 0 { roofs_under_the_line(design, roofs[..roofs.size - 1], cut) }
}
