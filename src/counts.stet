// Counts the survey points in two ways: by their outcome, for the heading, and by the stretch that
// they're in, for the readout. The proofs at the end show that the two agree.
import ./geometry { Edge }
import ./line { change_is_local }
import ./profile { Profile }
import ./survey { GroundPoint, Roof, Survey }
import ./units { Distance, Length, Level, Stretch }

// How many survey points have the clearance that they need, how many don't, and how many lie beyond
// the stations.
pub data Tally { passing: Int, failing: Int, off_line: Int }

type Outcome = passing | failing | off_line

// A survey point passes if no case has less than it needs over any part of it.
spec fn true_outcome(profile: Profile, extent: Stretch, level: Level, needed: Length) -> Outcome {
  route = profile.line.extent()
  if extent.to < route.from or route.to < extent.from { return :off_line }
  is_clear = profile.line.stays_above(Edge.flat(extent, level), extent, needed)
  if is_clear { :passing } else { :failing }
}

spec fn ground_with_outcome(profile: Profile, points: [GroundPoint], wanted: Outcome) -> Int {
  points.count(point => {
    true_outcome(profile, Stretch.point(point.at), point.level, profile.usual_clearance) == wanted
  })
}

spec fn roofs_with_outcome(profile: Profile, roofs: [Roof], wanted: Outcome) -> Int {
  roofs.count(roof => {
    true_outcome(profile, roof.extent, roof.top, roof.own_clearance else profile.usual_clearance)
      == wanted
  })
}

spec fn points_with_outcome(profile: Profile, wanted: Outcome) -> Int {
  ground_with_outcome(profile, profile.survey.ground, wanted)
    + roofs_with_outcome(profile, profile.survey.roofs, wanted)
}

pub spec fn Tally.is_right_for(self, profile: Profile) -> Bool {
  @passing == points_with_outcome(profile, :passing)
    and @failing == points_with_outcome(profile, :failing)
    and @off_line == points_with_outcome(profile, :off_line)
}

fn outcome(profile: Profile, extent: Stretch, level: Level, needed: Length) -> Outcome {
  claim result == true_outcome(profile, extent, level, needed)

  approach = profile.line.closest(Edge.flat(extent, level), extent) else return :off_line
  if approach.clearance >= needed { :passing } else { :failing }
}

fn Tally.add(edit self, outcome: Outcome, count: Int = 1) {
  match outcome {
    :passing => @passing += count
    :failing => @failing += count
    :off_line => @off_line += count
  }
}

// A ground point is judged where it stands, and a roof by its worst part.
pub fn Tally.new(profile: Profile) -> Tally {
  claim result.passing + result.failing + result.off_line == profile.survey.size()
  claim result.is_right_for(profile)

  var counts = Tally { passing: 0, failing: 0, off_line: 0 }
  for point in profile.survey.ground {
    counts.add(outcome(profile, Stretch.point(point.at), point.level, profile.usual_clearance))
  }

  for roof in profile.survey.roofs {
    counts.add(outcome(profile, roof.extent, roof.top, roof.needs(profile.usual_clearance)))
  }

  counts
}

// Returns the tally for `after`, given that this one is for `before`. Only the survey points under
// the changed pylon's spans are judged again.
pub fn Tally.updated(self, before: Profile, after: Profile, pylon: Size) -> Tally {
  proved require @is_right_for(before) and after.differs_only_at(before, pylon)
  claim result.is_right_for(after)

  var counts = self
  for index, point in before.survey.ground {
    invariant every wanted: Outcome {
      counts.of(wanted) - @of(wanted)
        == ground_with_outcome(after, before.survey.ground[..index], wanted)
          - ground_with_outcome(before, before.survey.ground[..index], wanted)
    }

    counts.recount(
      before,
      after,
      pylon,
      Stretch.point(point.at),
      point.level,
      before.usual_clearance,
    )
  }

  spec with_ground = counts
  for index, roof in before.survey.roofs {
    invariant every wanted: Outcome {
      counts.of(wanted) - with_ground.of(wanted)
        == roofs_with_outcome(after, before.survey.roofs[..index], wanted)
          - roofs_with_outcome(before, before.survey.roofs[..index], wanted)
    }

    counts.recount(before, after, pylon, roof.extent, roof.top, roof.needs(before.usual_clearance))
  }

  counts
}

spec fn Tally.of(self, outcome: Outcome) -> Int {
  match outcome {
    :passing => @passing
    :failing => @failing
    :off_line => @off_line
  }
}

fn Tally.recount(
  edit self,
  before: Profile,
  after: Profile,
  pylon: Size,
  extent: Stretch,
  level: Level,
  needed: Length,
) {
  proved require after.differs_only_at(before, pylon)
  claim every wanted: Outcome {
    @of(wanted) - (old self).of(wanted)
      == Int(true_outcome(after, extent, level, needed) == wanted)
        - Int(true_outcome(before, extent, level, needed) == wanted)
  }

  if extent.overlap(before.line.around(pylon)) is none {
    proof change_is_local(before.line, after.line, pylon)
    return
  }

  @add(outcome(before, extent, level, needed), -1)
  @add(outcome(after, extent, level, needed))
}

// How many ground points stand in the stretch.
spec fn ground_in_stretch(points: [GroundPoint], stretch: Stretch) -> Int {
  points.count(point => stretch.has(point.at))
}

// How many roofs have their first part that's under the line in the stretch.
spec fn roofs_in_stretch(roofs: [Roof], stretch: Stretch, route: Stretch) -> Int {
  roofs.count(roof => roof.extent.overlap(route) is some(part) and stretch.has(part.from))
}

// Returns how many survey points are in a stretch of the route. A roof is counted where it first
// comes under the line, so that stretches that lie side by side never share one.
pub fn points_in_stretch(survey: Survey, stretch: Stretch, route: Stretch) -> Int {
  require route.contains(stretch)
  claim result
    == ground_in_stretch(survey.ground, stretch) + roofs_in_stretch(survey.roofs, stretch, route)

  proof roofs_by_start(survey.roofs, stretch, route)
  starting = points_before(survey, stretch.to + 1) - points_before(survey, stretch.from)
  if stretch.from > route.from { return starting }
  starting + survey.roofs.count(roof => roof.extent.from < route.from <= roof.extent.to)
}

proof fn roofs_by_start(roofs: [Roof], stretch: Stretch, route: Stretch) {
  require route.contains(stretch)

  spec overhanging = roofs.count(roof => roof.extent.from < route.from <= roof.extent.to)
  claim roofs_in_stretch(roofs, stretch, route)
    == roofs.count(roof => roof.extent.from < stretch.to + 1)
      - roofs.count(roof => roof.extent.from < stretch.from)
      + if stretch.from == route.from { overhanging } else { 0 }

  if roofs.size > 0 { roofs_by_start(roofs[..roofs.size - 1], stretch, route) }
}

fn points_before(survey: Survey, end: Int) -> Int {
  claim result
    == survey.ground.count(point => point.at < end)
      + survey.roofs.count(roof => roof.extent.from < end)

  survey.ground.partition_point(point => point.at < end)
    + survey.roofs.partition_point(roof => roof.extent.from < end)
}

// Measuring from station to station counts the points that the heading has under the line, and so
// do two stretches that share the route between them.
pub proof fn route_counts_the_tally(tally: Tally, profile: Profile, cut: Distance) {
  require tally.is_right_for(profile)

  spec route = profile.line.extent()
  claim points_in_stretch(profile.survey, route, route) == tally.passing + tally.failing
  claim if route.from <= cut < route.to {
    points_in_stretch(profile.survey, Stretch { ..route, to: cut }, route)
        + points_in_stretch(profile.survey, Stretch { ..route, from: cut + 1 }, route)
      == tally.passing + tally.failing
  }

  ground_under_the_line(profile, profile.survey.ground, cut)
  roofs_under_the_line(profile, profile.survey.roofs, cut)
}

proof fn ground_under_the_line(profile: Profile, points: [GroundPoint], cut: Distance) {
  spec route = profile.line.extent()
  claim ground_in_stretch(points, route)
    == ground_with_outcome(profile, points, :passing)
      + ground_with_outcome(profile, points, :failing)
  claim if route.from <= cut < route.to {
    ground_in_stretch(points, route)
      == ground_in_stretch(points, Stretch { ..route, to: cut })
        + ground_in_stretch(points, Stretch { ..route, from: cut + 1 })
  }

  if points.size > 0 {
    ground_under_the_line(profile, points[..points.size - 1], cut)
  }
}

proof fn roofs_under_the_line(profile: Profile, roofs: [Roof], cut: Distance) {
  spec route = profile.line.extent()
  claim roofs_in_stretch(roofs, route, route)
    == roofs_with_outcome(profile, roofs, :passing) + roofs_with_outcome(profile, roofs, :failing)
  claim if route.from <= cut < route.to {
    roofs_in_stretch(roofs, route, route)
      == roofs_in_stretch(roofs, Stretch { ..route, to: cut }, route)
        + roofs_in_stretch(roofs, Stretch { ..route, from: cut + 1 }, route)
  }

  if roofs.size > 0 { roofs_under_the_line(profile, roofs[..roofs.size - 1], cut) }
}
