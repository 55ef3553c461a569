// Every result for a design: its closest place, its findings and its counts.
import ./counts { Tally }
import ./design { Design }
import ./findings { Finding, Kind, is_complete }
import ./line { Line }
import ./profile { Profile, Reading, is_closest }
import ./spots { SpotsByBatch }

// All that's worked out when a design is loaded, and kept up to date as its pylons change.
pub type Review {
  pub readonly profile: Profile,
  pub readonly closest: Reading?,
  pub readonly findings: List<Finding>,
  pub readonly tally: Tally,
  spots: SpotsByBatch,
}
  claim is_closest(
    @profile.design,
    0,
    @profile.design.survey.size(),
    @profile.design.line.extent(),
    @closest,
  )
  claim is_complete(@findings, @profile.design)
  claim @tally.is_right_for(@profile.design)
  claim @spots.is_right_for(@profile)

pub fn Review.new(take design: Design) -> Review {
  claim result.profile.design == old design

  profile = Profile(design)
  closest = profile.closest(profile.design.line.extent())
  spots = SpotsByBatch(profile)
  Review {
    closest,
    findings: findings.find_all(profile, spots),
    tally: Tally(profile.design),
    spots,
    profile,
  }
}

// Returns the review with a line that has one pylon changed. It's much quicker than a new one.
pub fn Review.with_line(self, take line: Line, pylon: Size) -> Review {
  proved require line.differs_only_at(@profile.design.line, pylon)
  claim result.profile.design.line == old line
    and result.profile.design.differs_only_at(@profile.design, pylon)

  profile = @profile.with_line(line, pylon)
  spots = @spots.updated(@profile, profile, pylon)
  Review {
    closest: profile.closest(profile.design.line.extent()),
    findings: findings.find_all(profile, spots),
    tally: @tally.updated(@profile.design, profile.design, pylon),
    spots,
    profile,
  }
}

pub fn Review.design(self) -> read Design { @profile.design }

pub fn Review.count(self, kind: Kind) -> Int { @findings.count(finding => finding.kind() == kind) }
