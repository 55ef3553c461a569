// The places that a designer has to look at: tight spots, pylons with uplift and survey gaps.
import ./design { Design }
import ./geometry { Edge }
import ./profile { Profile }
import ./spots { Spot, SpotsByBatch, absorbing_loses_nothing, lists_point, spot_means_too_close }
import ./units { Distance, Length, Stretch }

pub type Problem = tight(Spot) | uplift(pylon: Size) | gap(Stretch)

pub data Finding { at: Distance, problem: Problem }

pub table Kind | noun: Str           | plural: Str {
  tight        | "tight spot"        | "tight spots"
  uplift       | "pylon with uplift" | "pylons with uplift"
  gap          | "survey gap"        | "survey gaps"
}

pub fn Finding.kind(self) -> Kind {
  match @problem {
    :tight(_) => :tight
    :uplift(_) => :uplift
    :gap(_) => :gap
  }
}

// The problem is a real one, and the finding is at its place, between the stations.
spec fn Finding.is_real(self, design: Design) -> Bool {
  design.line.extent().has(@at) and match @problem {
    :tight(spot) => spot.is_real(design) and @at == spot.worst.approach.at
    :uplift(pylon) => design.line.is_pulled_up(pylon) and @at == design.line.pylons[pylon].at
    :gap(gap) => gap.has(@at)
  }
}

spec fn spots_in(findings: [Finding]) -> [Spot] {
  findings.filter_map(finding => if finding.problem is :tight(spot) { spot } else { none })
}

spec fn gaps_in(findings: [Finding]) -> [Stretch] {
  findings.filter_map(finding => if finding.problem is :gap(gap) { gap } else { none })
}

// The findings are real and in order, and leave out no tight place, uplift or unsurveyed ground.
pub spec fn is_complete(findings: [Finding], design: Design) -> Bool {
  (every finding in findings { finding.is_real(design) })
    and (every i in 0..findings.size, j in i..findings.size { findings[i].at <= findings[j].at })
    and (every point in 0..design.survey.size() { lists_point(spots_in(findings), design, point) })
    and (every pylon in 0..design.line.pylons.size {
      not design.line.is_pulled_up(pylon)
        or any finding in findings { finding.problem is :uplift(listed) and listed == pylon }
    })
    and design.survey.has_gaps(design.line.extent(), gaps_in(findings))
}

// A roof with its own figure has a tight spot exactly when a cabin comes closer than that, whatever
// the rest of the route needs.
pub proof fn own_figure_decides(findings: [Finding], design: Design, number: Size, own: Length) {
  require is_complete(findings, design), number < design.survey.roofs.size
  require design.survey.roofs[number].own_clearance == own

  spec roof = design.survey.roofs[number]
  spec point = design.survey.ground.size + number
  claim design.line.stays_above(Edge.flat(roof.extent, roof.top), roof.extent, own)
    == every spot in spots_in(findings) { spot.worst.point != point }

  spot_means_too_close(spots_in(findings), design, point)
}

// Returns all of the findings, in order along the route.
pub fn find_all(profile: Profile, by_batch: SpotsByBatch) -> List<Finding> {
  proved require by_batch.is_right_for(profile)
  claim is_complete(result, profile.design)

  design = profile.design
  line = design.line
  (spots, lifted, gaps) =
    (by_batch.joined(profile), line.lifted_pylons(), design.survey.gaps(line.extent()))
  var findings = spots.map(spot => Finding { at: spot.worst.approach.at, problem: :tight(spot) })
    + lifted.map(number => Finding { at: line.pylons[number].at, problem: :uplift(number) })
    + gaps.map(gap => Finding { at: gap.from + gap.length() / 2, problem: :gap(gap) })
  prove every finding in findings { finding.is_real(design) }
  prove every i in 0..spots.size { findings[i].problem == :tight(spots[i]) }
  prove every i in 0..lifted.size { findings[spots.size + i].problem == :uplift(lifted[i]) }
  prove every i in 0..gaps.size {
    findings[spots.size + lifted.size + i].problem == :gap(gaps[i])
  }

  findings.sort_by(finding => finding.at)

  prove every point in 0..design.survey.size() {
    lists_point(spots_in(findings), design, point)
  } by {
    absorbing_loses_nothing(spots_in(findings), spots, design, point)
  }

  prove every gap in gaps { gaps_in(findings).has(gap) }
  prove every gap in gaps_in(findings) { gaps.has(gap) }
  findings
}
