// Finds the tight spots: the unbroken runs of ground, or of one roof, with too little clearance.
import ./line { Approach }
import ./profile { Profile, Reading }
import ./survey { Survey }
import ./units { Stretch }

pub data Spot { extent: Stretch, worst: Reading }

// Returns the spots on the ground in order along the route, and then those on each roof.
pub fn tight_spots(profile: Profile) -> List<Spot> {
  var spots = List<Spot>()
  for point in 0..profile.survey.size() {
    for piece in tight_pieces(profile, point) { add(edit spots, piece, profile.survey) }
  }

  spots
}

// Returns where a survey point's edge is tight in each span and case, in order of where they start.
// These can't be taken together, since the edge may be clear between two spans' or two cases'.
fn tight_pieces(profile: Profile, point: Size) -> List<Spot> {
  edge = profile.survey.edge(point)
  var pieces = List<Spot>()
  for index, span in profile.line.spans {
    under = edge.extent.overlap(span.extent) else continue
    for case, floor in span.floors {
      at = floor.closest_approach(edge, under)
      clearance = floor.clearance(edge, at)
      if profile.shortfall(clearance) is none { continue }
      worst = Reading { approach: Approach { at, clearance, span: index, case }, point }
      pieces.push(Spot { extent: floor.closer_than(profile.required, edge, under, at), worst })
    }
  }

  pieces.sort_by(piece => piece.extent.from)
  pieces
}

// Joins the piece to the last spot if it carries on from there, and otherwise starts a spot.
fn add(edit spots: List<Spot>, piece: Spot, survey: Survey) {
  if edit spots.last() is some(last) and last.touches(piece, survey) {
    last = Spot { extent: last.extent.joined(piece.extent), worst: worse(last.worst, piece.worst) }
  } else {
    spots.push(piece)
  }
}

// All of the ground is one obstacle, and each roof is another.
fn Spot.touches(self, other: Spot, survey: Survey) -> Bool {
  (mine, theirs) = (@worst.point, other.worst.point)
  (mine == theirs or max(mine, theirs) < survey.ground.size)
    and other.extent.from <= @extent.to + 1
    and @extent.from <= other.extent.to + 1
}

// A tie goes to the first point, span and case, as it does in the readout.
fn worse(a: Reading, b: Reading) -> Reading {
  if rank(b) < rank(a) { b } else { a }
}

fn rank(reading: Reading) -> (Int, Int, Int, Int) {
  (reading.approach.clearance, reading.point, reading.approach.span, reading.approach.case)
}
