// The places that a designer has to look at, and an account of every survey point.
import ./geometry { Edge }
import ./line { change_is_local }
import ./profile { Profile }
import ./spots { Spot, SpotBatches, absorbing_loses_nothing, lists_point, spot_means_too_close }
import ./survey { GroundPoint, Roof, ground_in, roofs_in }
import ./units { Distance, Length, Level, Stretch }

pub type Problem = tight(Spot) | uplift(pylon: Size) | gap(Stretch)

pub data Finding { at: Distance, problem: Problem }

pub table Kind | noun: Str           | plural: Str {
  tight        | "tight spot"        | "tight spots"
  uplift       | "pylon with uplift" | "pylons with uplift"
  gap          | "survey gap"        | "survey gaps"
}

pub fn Finding.kind(self) -> Kind {
  match @problem {
    :tight(_) => :tight
    :uplift(_) => :uplift
    :gap(_) => :gap
  }
}

// The problem is a real one, and the finding is at its place, between the stations.
spec fn Finding.is_real(self, profile: Profile) -> Bool {
  profile.line.extent().has(@at) and match @problem {
    :tight(spot) => spot.is_real(profile) and @at == spot.worst.approach.at
    :uplift(pylon) => profile.line.is_pulled_up(pylon) and @at == profile.line.pylons[pylon].at
    :gap(gap) => gap.has(@at)
  }
}

spec fn spots_in(findings: [Finding]) -> [Spot] {
  findings.filter_map(finding => if finding.problem is :tight(spot) { spot } else { none })
}

spec fn gaps_in(findings: [Finding]) -> [Stretch] {
  findings.filter_map(finding => if finding.problem is :gap(gap) { gap } else { none })
}

// The findings are real and in order, and leave out no tight place, uplift or unsurveyed ground.
pub spec fn is_complete(findings: [Finding], profile: Profile) -> Bool {
  (every finding in findings { finding.is_real(profile) })
    and (every i in 0..findings.size, j in i..findings.size { findings[i].at <= findings[j].at })
    and (every point in 0..profile.survey.size() {
      lists_point(spots_in(findings), profile, point)
    })
    and (every pylon in 0..profile.line.pylons.size {
      not profile.line.is_pulled_up(pylon)
        or any finding in findings { finding.problem is :uplift(listed) and listed == pylon }
    })
    and profile.survey.has_gaps(profile.line.extent(), gaps_in(findings))
}

// A roof with its own figure has a tight spot exactly when a cabin comes closer than that, whatever
// the rest of the route needs.
pub proof fn own_figure_decides(findings: [Finding], profile: Profile, number: Size, own: Length) {
  require is_complete(findings, profile), number < profile.survey.roofs.size
  require profile.survey.roofs[number].min_clearance == own

  spec roof = profile.survey.roofs[number]
  spec point = profile.survey.ground.size + number
  claim profile.line.stays_above(Edge.flat(roof.extent, roof.top), roof.extent, own)
    == every spot in spots_in(findings) { spot.worst.point != point }

  spot_means_too_close(spots_in(findings), profile, point)
}

// Returns all of the findings, in order along the route.
pub fn find_all(profile: Profile, batches: SpotBatches) -> List<Finding> {
  proved require batches.is_right_for(profile)
  claim is_complete(result, profile)

  line = profile.line
  (spots, lifted, gaps) =
    (batches.joined(profile), line.lifted_pylons(), profile.survey.gaps(line.extent()))
  var findings = spots.map(spot => Finding { at: spot.worst.approach.at, problem: :tight(spot) })
    + lifted.map(number => Finding { at: line.pylons[number].at, problem: :uplift(number) })
    + gaps.map(gap => Finding { at: gap.from + gap.length() / 2, problem: :gap(gap) })
  prove every finding in findings { finding.is_real(profile) }
  prove every i in 0..spots.size { findings[i].problem == :tight(spots[i]) }
  prove every i in 0..lifted.size { findings[spots.size + i].problem == :uplift(lifted[i]) }
  prove every i in 0..gaps.size {
    findings[spots.size + lifted.size + i].problem == :gap(gaps[i])
  }

  findings.sort_by(finding => finding.at)

  prove every point in 0..profile.survey.size() {
    lists_point(spots_in(findings), profile, point)
  } by {
    absorbing_loses_nothing(spots_in(findings), spots, profile, point)
  }

  prove every gap in gaps { gaps_in(findings).has(gap) }
  prove every gap in gaps_in(findings) { gaps.has(gap) }
  findings
}

// How many survey points have the clearance that they need, how many don't, and how many lie beyond
// the stations.
pub data Tally { passing: Int, failing: Int, off_line: Int }

type Outcome = passing | failing | off_line

// A survey point passes if no case has less than it needs over any part of it.
spec fn true_outcome(profile: Profile, extent: Stretch, level: Level, needed: Length) -> Outcome {
  route = profile.line.extent()
  if extent.to < route.from or route.to < extent.from { return :off_line }
  is_clear = profile.line.stays_above(Edge.flat(extent, level), extent, needed)
  if is_clear { :passing } else { :failing }
}

spec fn ground_count(profile: Profile, points: [GroundPoint], wanted: Outcome) -> Int {
  points.count(point => {
    true_outcome(profile, Stretch.point(point.at), point.level, profile.required) == wanted
  })
}

spec fn roof_count(profile: Profile, roofs: [Roof], wanted: Outcome) -> Int {
  roofs.count(roof => {
    true_outcome(profile, roof.extent, roof.top, roof.min_clearance else profile.required) == wanted
  })
}

spec fn true_count(profile: Profile, wanted: Outcome) -> Int {
  ground_count(profile, profile.survey.ground, wanted)
    + roof_count(profile, profile.survey.roofs, wanted)
}

pub spec fn Tally.is_right_for(self, profile: Profile) -> Bool {
  @passing == true_count(profile, :passing)
    and @failing == true_count(profile, :failing)
    and @off_line == true_count(profile, :off_line)
}

// Measuring from station to station counts the points that the heading has under the line, and so
// do two stretches that share the route between them.
pub proof fn route_counts_the_tally(tally: Tally, profile: Profile, cut: Distance) {
  require tally.is_right_for(profile)

  spec route = profile.line.extent()
  claim profile.survey.count_in(route, route) == tally.passing + tally.failing
  claim if route.from <= cut < route.to {
    profile.survey.count_in(Stretch { ..route, to: cut }, route)
        + profile.survey.count_in(Stretch { ..route, from: cut + 1 }, route)
      == tally.passing + tally.failing
  }

  ground_under_the_line(profile, profile.survey.ground, cut)
  roofs_under_the_line(profile, profile.survey.roofs, cut)
}

proof fn ground_under_the_line(profile: Profile, points: [GroundPoint], cut: Distance) {
  spec route = profile.line.extent()
  claim ground_in(points, route)
    == ground_count(profile, points, :passing) + ground_count(profile, points, :failing)
  claim if route.from <= cut < route.to {
    ground_in(points, route)
      == ground_in(points, Stretch { ..route, to: cut })
        + ground_in(points, Stretch { ..route, from: cut + 1 })
  }

  if points.size > 0 {
    ground_under_the_line(profile, points[..points.size - 1], cut)
  }
}

proof fn roofs_under_the_line(profile: Profile, roofs: [Roof], cut: Distance) {
  spec route = profile.line.extent()
  claim roofs_in(roofs, route, route)
    == roof_count(profile, roofs, :passing) + roof_count(profile, roofs, :failing)
  claim if route.from <= cut < route.to {
    roofs_in(roofs, route, route)
      == roofs_in(roofs, Stretch { ..route, to: cut }, route)
        + roofs_in(roofs, Stretch { ..route, from: cut + 1 }, route)
  }

  if roofs.size > 0 { roofs_under_the_line(profile, roofs[..roofs.size - 1], cut) }
}

fn outcome(profile: Profile, extent: Stretch, level: Level, needed: Length) -> Outcome {
  claim result == true_outcome(profile, extent, level, needed)

  approach = profile.line.closest(Edge.flat(extent, level), extent) else return :off_line
  if approach.clearance >= needed { :passing } else { :failing }
}

fn Tally.add(edit self, outcome: Outcome, count: Int = 1) {
  match outcome {
    :passing => @passing += count
    :failing => @failing += count
    :off_line => @off_line += count
  }
}

// A ground point is judged where it stands, and a roof by its worst part.
pub fn tally(profile: Profile) -> Tally {
  claim result.passing + result.failing + result.off_line == profile.survey.size()
  claim result.is_right_for(profile)

  var counts = Tally { passing: 0, failing: 0, off_line: 0 }
  for point in profile.survey.ground {
    counts.add(outcome(profile, Stretch.point(point.at), point.level, profile.required))
  }

  for roof in profile.survey.roofs {
    counts.add(outcome(profile, roof.extent, roof.top, roof.needs(profile.required)))
  }

  counts
}

// Returns the tally for `after`, given that this one is for `before`. Only the survey points under
// the changed pylon's spans are judged again.
pub fn Tally.updated(self, before: Profile, after: Profile, pylon: Size) -> Tally {
  proved require @is_right_for(before) and after.differs_only_at(before, pylon)
  claim result.is_right_for(after)

  var counts = self
  for index, point in before.survey.ground {
    invariant every wanted: Outcome {
      counts.of(wanted) - @of(wanted)
        == ground_count(after, before.survey.ground[..index], wanted)
          - ground_count(before, before.survey.ground[..index], wanted)
    }

    counts.recount(before, after, pylon, Stretch.point(point.at), point.level, before.required)
  }

  spec with_ground = counts
  for index, roof in before.survey.roofs {
    invariant every wanted: Outcome {
      counts.of(wanted) - with_ground.of(wanted)
        == roof_count(after, before.survey.roofs[..index], wanted)
          - roof_count(before, before.survey.roofs[..index], wanted)
    }

    counts.recount(before, after, pylon, roof.extent, roof.top, roof.needs(before.required))
  }

  counts
}

spec fn Tally.of(self, outcome: Outcome) -> Int {
  match outcome {
    :passing => @passing
    :failing => @failing
    :off_line => @off_line
  }
}

fn Tally.recount(
  edit self,
  before: Profile,
  after: Profile,
  pylon: Size,
  extent: Stretch,
  level: Level,
  needed: Length,
) {
  proved require after.differs_only_at(before, pylon)
  claim every wanted: Outcome {
    @of(wanted) - (old self).of(wanted)
      == Int(true_outcome(after, extent, level, needed) == wanted)
        - Int(true_outcome(before, extent, level, needed) == wanted)
  }

  if extent.overlap(before.line.around(pylon)) is none {
    proof change_is_local(before.line, after.line, pylon)
    return
  }

  @add(outcome(before, extent, level, needed), -1)
  @add(outcome(after, extent, level, needed))
}
