// The places that a designer has to look at, and an account of every survey point.
import ./geometry { Edge }
import ./profile { Profile, Reading }
import ./units { Distance, Stretch }

// A tight spot is a roof, or an unbroken run of ground, that has too little clearance.
pub type Problem = tight(Reading) | uplift(pylon: Size) | gap(Stretch)

pub data Finding { at: Distance, problem: Problem }

pub table Kind | noun: Str           | plural: Str {
  tight        | "tight spot"        | "tight spots"
  uplift       | "pylon with uplift" | "pylons with uplift"
  gap          | "survey gap"        | "survey gaps"
}

pub fn Finding.kind(self) -> Kind {
  match @problem {
    :tight(_) => :tight
    :uplift(_) => :uplift
    :gap(_) => :gap
  }
}

// Returns all of the findings, in order along the route.
pub fn find_all(profile: Profile) -> List<Finding> {
  var findings =
    tight_spots(profile).map(spot => { Finding { at: spot.approach.at, problem: :tight(spot) } })
  for index, pylon in profile.line.pylons {
    if profile.line.is_lifted(index) {
      findings.push(Finding { at: pylon.at, problem: :uplift(index) })
    }
  }

  for gap in profile.survey.gaps(profile.line.extent()) {
    findings.push(Finding { at: gap.from + gap.length() / 2, problem: :gap(gap) })
  }

  findings.sort_by(finding => finding.at)
  findings
}

// Returns the worst reading of each tight spot. An edge is taken a span at a time, since a long one
// can be tight in two spans and clear at the pylon between them.
fn tight_spots(profile: Profile) -> List<Reading> {
  var spots = List<Reading>(), tight_until: Distance? = none
  for point in 0..profile.survey.size() {
    edge = profile.survey.edge(point)
    if profile.survey.roof(point) is not none { tight_until = none }
    for index, span in profile.line.spans {
      part = edge.extent.overlap(span.extent) else continue
      approach = profile.line.closest_in_span(index, edge, part) else panic("they overlap")
      if profile.shortfall(approach.clearance) is none { continue }

      reading = Reading { approach, point }
      if tight_until == part.from and is_tight_at(profile, edge, part.from) {
        edit spot = spots[spots.size - 1]
        if approach.clearance < spot.approach.clearance { spot = reading }
      } else {
        spots.push(reading)
      }

      tight_until = if is_tight_at(profile, edge, part.to) { part.to } else { none }
    }
  }

  spots
}

fn is_tight_at(profile: Profile, edge: Edge, at: Distance) -> Bool {
  profile.line.closest(edge, Stretch.point(at)) is some(approach)
    and profile.shortfall(approach.clearance) is not none
}

// How many survey points have the required clearance, how many don't, and how many lie beyond the
// stations.
pub data Tally { passing: Int, failing: Int, off_line: Int }

type Outcome = passing | failing | off_line

// A ground point is judged where it stands, and a roof by its worst part.
fn outcome(profile: Profile, point: Size) -> Outcome {
  edge = profile.survey.edge(point)
  is_roof = profile.survey.roof(point) is not none
  own = if is_roof { edge.extent } else { Stretch.point(edge.extent.from) }
  approach = profile.line.closest(edge, own) else return :off_line
  if profile.shortfall(approach.clearance) is none { :passing } else { :failing }
}

pub fn tally(profile: Profile) -> Tally {
  claim result.passing + result.failing + result.off_line == profile.survey.size()

  var counts = Tally { passing: 0, failing: 0, off_line: 0 }
  for point in 0..profile.survey.size() {
    match outcome(profile, point) {
      :passing => counts.passing += 1
      :failing => counts.failing += 1
      :off_line => counts.off_line += 1
    }
  }

  counts
}
