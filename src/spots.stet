// Finds the tight spots: the unbroken runs of ground, or of one roof, with too little clearance.
import ./geometry { Curve, Edge, true_clearance }
import ./line { Approach }
import ./profile { Profile, Reading }
import ./survey { Survey }
import ./units { Stretch }

pub data Spot { extent: Stretch, worst: Reading }

// All of the ground is one obstacle, and each roof is another.
spec fn is_same_obstacle(survey: Survey, a: Int, b: Int) -> Bool {
  a == b or (a < survey.ground.size and b < survey.ground.size)
}

// The case that the spot names really has that clearance, which is too little, at that place.
pub spec fn Spot.is_real(self, profile: Profile) -> Bool {
  @worst.point < profile.survey.size()
    and profile.line.gives(profile.survey.edge(@worst.point), @extent, @worst.approach)
    and @worst.approach.clearance < profile.required
}

// The spot takes in this place on this survey point's obstacle, and is at least as bad.
spec fn Spot.stands_for(self, survey: Survey, point: Int, at: Int, clearance: Int) -> Bool {
  is_same_obstacle(survey, @worst.point, point)
    and @extent.from <= at <= @extent.to
    and @worst.approach.clearance <= clearance
}

// Wherever this floor is too close to the survey point's edge, one of the spots stands for that.
spec fn lists_floor(
  spots: [Spot],
  profile: Profile,
  point: Size,
  edge: Edge,
  floor: Curve,
) -> Bool {
  every at in max(edge.extent.from, floor.extent.from)..=min(edge.extent.to, floor.extent.to) {
    clearance = true_clearance(floor, edge, at)
    clearance >= profile.required
      or any spot in spots { spot.stands_for(profile.survey, point, at, clearance) }
  }
}

// The same goes for every case in every span.
pub spec fn lists_point(spots: [Spot], profile: Profile, point: Size) -> Bool {
  point < profile.survey.size() and every span in profile.line.spans, floor in span.floors {
    lists_floor(spots, profile, point, profile.survey.edge(point), floor)
  }
}

// Each of the parts is inside a spot on the same obstacle that's at least as bad.
pub spec fn absorbs(spots: [Spot], parts: [Spot], survey: Survey) -> Bool {
  every part in parts {
    any spot in spots {
      is_same_obstacle(survey, spot.worst.point, part.worst.point)
        and spot.extent.contains(part.extent)
        and spot.worst.approach.clearance <= part.worst.approach.clearance
    }
  }
}

pub proof fn absorbing_loses_nothing(spots: [Spot], parts: [Spot], profile: Profile, point: Size) {
  require absorbs(spots, parts, profile.survey), lists_point(parts, profile, point)
  claim lists_point(spots, profile, point)
}

// Returns the spots on the ground in order along the route, and then those on each roof.
pub fn tight_spots(profile: Profile) -> List<Spot> {
  claim every spot in result { spot.is_real(profile) }
  claim every point in 0..profile.survey.size() { lists_point(result, profile, point) }

  var spots = List<Spot>()
  for point in 0..profile.survey.size() {
    // Joining spots never loses an earlier point's tight places.
    invariant every done in 0..point { lists_point(spots, profile, done) }

    spec before = spots
    pieces = tight_pieces(profile, point)
    for number, piece in pieces {
      invariant absorbs(spots, before, profile.survey)
      invariant absorbs(spots, pieces[..number], profile.survey)

      add(edit spots, piece, profile)
    }

    proof absorbing_loses_nothing(spots, pieces, profile, point)
  }

  spots
}

// Returns where a survey point's edge is tight in each span and case, in order of where they start.
// These can't be taken together, since the edge may be clear between two spans' or two cases'.
fn tight_pieces(profile: Profile, point: Size) -> List<Spot> {
  require point < profile.survey.size()
  claim every piece in result { piece.is_real(profile) }
  claim lists_point(result, profile, point)

  edge = profile.survey.edge(point)
  var pieces = List<Spot>()
  for index, span in profile.line.spans {
    invariant every piece in pieces { piece.is_real(profile) }
    invariant every done in profile.line.spans[..index], floor in done.floors {
      lists_floor(pieces, profile, point, edge, floor)
    }

    under = edge.extent.overlap(span.extent) else continue
    for case, floor in span.floors {
      invariant every piece in pieces { piece.is_real(profile) }
      invariant every done in profile.line.spans[..index], other in done.floors {
        lists_floor(pieces, profile, point, edge, other)
      }

      invariant every done in span.floors[..case] {
        lists_floor(pieces, profile, point, edge, done)
      }

      at = floor.closest_approach(edge, under)
      clearance = floor.clearance(edge, at)
      if profile.shortfall(clearance) is none { continue }
      worst = Reading { approach: Approach { at, clearance, span: index, case }, point }
      pieces.push(Spot { extent: floor.closer_than(profile.required, edge, under, at), worst })
    }
  }

  spec unsorted = pieces
  pieces.sort_by(piece => piece.extent.from)
  proof absorbing_loses_nothing(pieces, unsorted, profile, point)
  pieces
}

// Joins the piece to the last spot if it carries on from there, and otherwise starts a spot.
fn add(edit spots: List<Spot>, piece: Spot, profile: Profile) {
  proved require piece.is_real(profile) and every spot in spots { spot.is_real(profile) }
  claim every spot in spots { spot.is_real(profile) }
  claim absorbs(spots, old spots, profile.survey) and absorbs(spots, [piece], profile.survey)

  if edit spots.last() is some(last) and last.touches(piece, profile.survey) {
    last = Spot { extent: last.extent.joined(piece.extent), worst: worse(last.worst, piece.worst) }
  } else {
    spots.push(piece)
  }
}

fn Spot.touches(self, other: Spot, survey: Survey) -> Bool {
  (mine, theirs) = (@worst.point, other.worst.point)
  (mine == theirs or max(mine, theirs) < survey.ground.size)
    and other.extent.from <= @extent.to + 1
    and @extent.from <= other.extent.to + 1
}

// A tie goes to the first point, span and case, as it does in the readout.
fn worse(a: Reading, b: Reading) -> Reading {
  if rank(b) < rank(a) { b } else { a }
}

fn rank(reading: Reading) -> (Int, Int, Int, Int) {
  (reading.approach.clearance, reading.point, reading.approach.span, reading.approach.case)
}
