// The places that a designer has to look at, and an account of every survey point.
import ./geometry { Edge }
import ./profile { Profile }
import ./spots { Spot, tight_spots }
import ./units { Distance, Level, Stretch }

pub type Problem = tight(Spot) | uplift(pylon: Size) | gap(Stretch)

pub data Finding { at: Distance, problem: Problem }

pub table Kind | noun: Str           | plural: Str {
  tight        | "tight spot"        | "tight spots"
  uplift       | "pylon with uplift" | "pylons with uplift"
  gap          | "survey gap"        | "survey gaps"
}

pub fn Finding.kind(self) -> Kind {
  match @problem {
    :tight(_) => :tight
    :uplift(_) => :uplift
    :gap(_) => :gap
  }
}

// Returns all of the findings, in order along the route.
pub fn find_all(profile: Profile) -> List<Finding> {
  var findings = tight_spots(profile).map(spot => {
    Finding { at: spot.worst.approach.at, problem: :tight(spot) }
  })

  for index, pylon in profile.line.pylons {
    if profile.line.is_lifted(index) {
      findings.push(Finding { at: pylon.at, problem: :uplift(index) })
    }
  }

  for gap in profile.survey.gaps(profile.line.extent()) {
    findings.push(Finding { at: gap.from + gap.length() / 2, problem: :gap(gap) })
  }

  findings.sort_by(finding => finding.at)
  findings
}

// How many survey points have the required clearance, how many don't, and how many lie beyond the
// stations.
pub data Tally { passing: Int, failing: Int, off_line: Int }

type Outcome = passing | failing | off_line

// A survey point passes if no case has too little clearance over any part of it.
spec fn true_outcome(profile: Profile, extent: Stretch, level: Level) -> Outcome {
  route = profile.line.extent()
  if extent.to < route.from or route.to < extent.from { return :off_line }
  is_clear = profile.line.stays_above(Edge.flat(extent, level), extent, profile.required)
  if is_clear { :passing } else { :failing }
}

spec fn true_count(profile: Profile, wanted: Outcome) -> Int {
  profile.survey.ground.count(
    point => true_outcome(profile, Stretch.point(point.at), point.level) == wanted
  ) + profile.survey.roofs.count(roof => true_outcome(profile, roof.extent, roof.top) == wanted)
}

pub spec fn Tally.is_right_for(self, profile: Profile) -> Bool {
  @passing == true_count(profile, :passing)
    and @failing == true_count(profile, :failing)
    and @off_line == true_count(profile, :off_line)
}

fn outcome(profile: Profile, extent: Stretch, level: Level) -> Outcome {
  claim result == true_outcome(profile, extent, level)

  approach = profile.line.closest(Edge.flat(extent, level), extent) else return :off_line
  if profile.shortfall(approach.clearance) is none { :passing } else { :failing }
}

fn Tally.add(edit self, outcome: Outcome) {
  match outcome {
    :passing => @passing += 1
    :failing => @failing += 1
    :off_line => @off_line += 1
  }
}

// A ground point is judged where it stands, and a roof by its worst part.
pub fn tally(profile: Profile) -> Tally {
  claim result.passing + result.failing + result.off_line == profile.survey.size()
  claim result.is_right_for(profile)

  var counts = Tally { passing: 0, failing: 0, off_line: 0 }
  for point in profile.survey.ground {
    counts.add(outcome(profile, Stretch.point(point.at), point.level))
  }

  for roof in profile.survey.roofs { counts.add(outcome(profile, roof.extent, roof.top)) }

  counts
}
