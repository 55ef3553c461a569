// Finds the tight spots: the unbroken runs of ground, or of one roof, with too little clearance.
import ./geometry { Curve, Edge, true_clearance }
import ./line { Approach, change_is_local }
import ./profile { Profile, Reading }
import ./survey { Survey }
import ./units { Stretch }

pub data Spot { extent: Stretch, worst: Reading }

// All of the ground is one obstacle, and each roof is another.
spec fn is_same_obstacle(survey: Survey, a: Int, b: Int) -> Bool {
  a == b or (a < survey.ground.size and b < survey.ground.size)
}

// The case that the spot names really has that clearance, which is too little, at that place.
pub spec fn Spot.is_real(self, profile: Profile) -> Bool {
  @worst.point < profile.survey.size()
    and profile.line.gives(profile.survey.edge(@worst.point), @extent, @worst.approach)
    and @worst.approach.clearance < profile.needs(@worst.point)
}

// The spot takes in this place on this survey point's obstacle, and is at least as bad.
spec fn Spot.stands_for(self, survey: Survey, point: Int, at: Int, clearance: Int) -> Bool {
  is_same_obstacle(survey, @worst.point, point)
    and @extent.from <= at <= @extent.to
    and @worst.approach.clearance <= clearance
}

// Wherever this floor is too close to the survey point's edge, one of the spots stands for that.
spec fn lists_floor(
  spots: [Spot],
  profile: Profile,
  point: Size,
  edge: Edge,
  floor: Curve,
) -> Bool {
  every at in max(edge.extent.from, floor.extent.from)..=min(edge.extent.to, floor.extent.to) {
    clearance = true_clearance(floor, edge, at)
    clearance >= profile.needs(point)
      or any spot in spots { spot.stands_for(profile.survey, point, at, clearance) }
  }
}

// The same goes for every case in every span.
pub spec fn lists_point(spots: [Spot], profile: Profile, point: Size) -> Bool {
  point < profile.survey.size() and every span in profile.line.spans, floor in span.floors {
    lists_floor(spots, profile, point, profile.survey.edge(point), floor)
  }
}

// Each of the parts is inside a spot on the same obstacle that's at least as bad.
pub spec fn absorbs(spots: [Spot], parts: [Spot], survey: Survey) -> Bool {
  every part in parts {
    any spot in spots {
      is_same_obstacle(survey, spot.worst.point, part.worst.point)
        and spot.extent.contains(part.extent)
        and spot.worst.approach.clearance <= part.worst.approach.clearance
    }
  }
}

pub proof fn absorbing_loses_nothing(spots: [Spot], parts: [Spot], profile: Profile, point: Size) {
  require absorbs(spots, parts, profile.survey), lists_point(parts, profile, point)
  claim lists_point(spots, profile, point)
}

// A roof has a spot exactly when some case gives it less than it needs.
pub proof fn spot_means_too_close(spots: [Spot], profile: Profile, point: Size) {
  require point >= profile.survey.ground.size and lists_point(spots, profile, point)
  require every spot in spots { spot.is_real(profile) }

  spec edge = profile.survey.edge(point)
  spec needed = profile.needs(point)
  claim profile.line.stays_above(edge, edge.extent, needed)
    == every spot in spots { spot.worst.point != point }

  if spots.first_where(spot => spot.worst.point == point) is some(spot) {
    // The spot's worst place has too little.
    prove not profile.line.spans[spot.worst.approach.span].stays_above(edge, edge.extent, needed)
  } else {
    // A place with too little would have had a spot.
    prove every span in profile.line.spans, floor in span.floors {
      floor.extent == span.extent and lists_floor(spots, profile, point, edge, floor)
    }

    prove every span in profile.line.spans { span.stays_above(edge, edge.extent, needed) }
  }
}

// The spots are real, and leave out no tight place of the survey points in `first..end`.
pub spec fn lists_points(spots: [Spot], profile: Profile, first: Int, end: Int) -> Bool {
  (every spot in spots { spot.is_real(profile) }) and every point in 0..profile.survey.size() {
    if first <= point < end { lists_point(spots, profile, point) }
  }
}

const batch_size = 32

// The spots of each batch of survey points, before they're joined across batches. A spot may be as
// long as the route, so these are what's kept to look at a part of the route again.
pub type SpotBatches { batches: List<List<Spot>> }

pub spec fn SpotBatches.is_right_for(self, profile: Profile) -> Bool {
  @batches.size == profile.survey.size().ceil_div(batch_size)
    and every index in 0..@batches.size { lists_batch(@batches[index], profile, index) }
}

spec fn lists_batch(spots: [Spot], profile: Profile, index: Int) -> Bool {
  (first, end) = (index * batch_size, (index + 1) * batch_size)
  lists_points(spots, profile, first, end) and are_over(spots, first, end)
}

// Each spot is at its worst over one of the survey points in `first..end`.
spec fn are_over(spots: [Spot], first: Int, end: Int) -> Bool {
  every spot in spots { first <= spot.worst.point < end }
}

pub fn SpotBatches.new(profile: Profile) -> SpotBatches {
  claim result.is_right_for(profile)

  count = profile.survey.size().ceil_div(batch_size)
  SpotBatches { batches: List.filled_by(count, index => spots_in_batch(profile, index)) }
}

// Returns the batches for `after`, given that these are for `before`.
pub fn SpotBatches.updated(self, before: Profile, after: Profile, pylon: Size) -> SpotBatches {
  proved require @is_right_for(before) and after.differs_only_at(before, pylon)
  claim result.is_right_for(after)

  changed = before.line.around(pylon)
  var batches = List<List<Spot>>()
  for index, batch in @batches {
    if batch_reaches(after.survey, index, changed) {
      batches.push(spots_in_batch(after, index))
    } else {
      proof far_batch_is_unaffected(before, after, pylon, index, batch)
      batches.push(batch)
    }
  }

  SpotBatches { batches }
}

proof fn far_batch_is_unaffected(
  before: Profile,
  after: Profile,
  pylon: Size,
  index: Size,
  spots: [Spot],
) {
  require after.differs_only_at(before, pylon),
    batch_avoids(before.survey, index, before.line.around(pylon))
  require lists_batch(spots, before, index)
  claim lists_batch(spots, after, index)

  change_is_local(before.line, after.line, pylon)
}

spec fn batch_avoids(survey: Survey, index: Int, stretch: Stretch) -> Bool {
  every point in 0..survey.size() {
    if index * batch_size <= point < (index + 1) * batch_size {
      survey.edge(point).extent.overlap(stretch) is none
    }
  }
}

fn batch_reaches(survey: Survey, index: Size, stretch: Stretch) -> Bool {
  claim result or batch_avoids(survey, index, stretch)

  first = index * batch_size
  for point in first..min(first + batch_size, survey.size()) {
    if survey.edge(point).extent.overlap(stretch) is not none { return true }
  }

  false
}

// Returns the spots on the ground in order along the route, and then those on each roof.
pub fn SpotBatches.joined(self, profile: Profile) -> List<Spot> {
  proved require @is_right_for(profile)
  claim lists_points(result, profile, 0, profile.survey.size())

  var spots = List<Spot>()
  for index, batch in @batches {
    invariant lists_points(spots, profile, 0, index * batch_size)

    add_all(edit spots, batch, profile)
  }

  spots
}

fn spots_in_batch(profile: Profile, index: Size) -> List<Spot> {
  require index * batch_size < profile.survey.size()
  claim lists_batch(result, profile, index)

  first = index * batch_size
  var spots = List<Spot>()
  for point in first..min(first + batch_size, profile.survey.size()) {
    invariant lists_points(spots, profile, first, point) and are_over(spots, first, point)

    add_all(edit spots, tight_pieces(profile, point), profile)
  }

  spots
}

fn add_all(edit spots: List<Spot>, pieces: [Spot], profile: Profile) {
  proved require every spot in spots { spot.is_real(profile) }
  proved require every piece in pieces { piece.is_real(profile) }
  claim every spot in spots { spot.is_real(profile) }
  claim every first: Int, end: Int {
    if are_over(old spots, first, end) and are_over(pieces, first, end) {
      are_over(spots, first, end)
    }
  }

  // Joining spots never loses a point's tight places.
  claim every point in 0..profile.survey.size() {
    if lists_point(old spots, profile, point) or lists_point(pieces, profile, point) {
      lists_point(spots, profile, point)
    }
  }

  spec before = spots
  for number, piece in pieces {
    invariant absorbs(spots, before, profile.survey)
    invariant absorbs(spots, pieces[..number], profile.survey)

    add(edit spots, piece, profile)
  }
}

// Returns where a survey point's edge is tight in each span and case, in order of where they start.
// These can't be taken together, since the edge may be clear between two spans' or two cases'.
fn tight_pieces(profile: Profile, point: Size) -> List<Spot> {
  require point < profile.survey.size()
  claim every piece in result { piece.is_real(profile) }
  claim lists_point(result, profile, point) and are_over(result, point, point + 1)

  (edge, needed) = (profile.survey.edge(point), profile.needs(point))
  var pieces = List<Spot>()
  for index, span in profile.line.spans {
    invariant every piece in pieces { piece.is_real(profile) }

    // The pieces take in every tight place under the spans so far.
    invariant every done in profile.line.spans[..index], floor in done.floors {
      lists_floor(pieces, profile, point, edge, floor)
    }

    under = edge.extent.overlap(span.extent) else continue
    for case, floor in span.floors {
      invariant every done in profile.line.spans[..index], other in done.floors {
        lists_floor(pieces, profile, point, edge, other)
      }

      invariant every done in span.floors[..case] {
        lists_floor(pieces, profile, point, edge, done)
      }

      at = floor.closest_approach(edge, under)
      clearance = floor.clearance(edge, at)
      if clearance >= needed { continue }
      worst = Reading { approach: Approach { at, clearance, span: index, case }, point }
      pieces.push(Spot { extent: floor.closer_than(needed, edge, under, at), worst })
    }
  }

  spec unsorted = pieces
  pieces.sort_by(piece => piece.extent.from)
  proof absorbing_loses_nothing(pieces, unsorted, profile, point)
  pieces
}

// Joins the piece to the last spot if it carries on from there, and otherwise starts a spot.
fn add(edit spots: List<Spot>, piece: Spot, profile: Profile) {
  proved require piece.is_real(profile) and every spot in spots { spot.is_real(profile) }
  claim every spot in spots { spot.is_real(profile) }
  claim absorbs(spots, old spots, profile.survey) and absorbs(spots, [piece], profile.survey)
  claim every first: Int, end: Int {
    if are_over(old spots, first, end) and first <= piece.worst.point < end {
      are_over(spots, first, end)
    }
  }

  if edit spots.last() is some(last) and last.touches(piece, profile.survey) {
    last = Spot { extent: last.extent.joined(piece.extent), worst: worse(last.worst, piece.worst) }
  } else {
    spots.push(piece)
  }
}

fn Spot.touches(self, other: Spot, survey: Survey) -> Bool {
  (mine, theirs) = (@worst.point, other.worst.point)
  (mine == theirs or max(mine, theirs) < survey.ground.size)
    and other.extent.from <= @extent.to + 1
    and @extent.from <= other.extent.to + 1
}

// A tie goes to the first point, span and case, as it does in the readout.
fn worse(a: Reading, b: Reading) -> Reading {
  if rank(b) < rank(a) { b } else { a }
}

fn rank(reading: Reading) -> (Int, Int, Int, Int) {
  (reading.approach.clearance, reading.point, reading.approach.span, reading.approach.case)
}
