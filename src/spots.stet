// Finds the tight spots: the unbroken runs of ground, or of one roof, with too little clearance.
import ./batches { Batch, end_before }
import ./design { Design }
import ./geometry { Curve, Edge, true_clearance }
import ./line { Approach, change_is_local }
import ./profile { Profile, Reading }
import ./survey { Survey }
import ./units { Stretch }

pub data Spot { extent: Stretch, worst: Reading }

// All of the ground is one obstacle, and each roof is another.
spec fn is_same_obstacle(survey: Survey, a: Int, b: Int) -> Bool {
  a == b or (a < survey.ground.size and b < survey.ground.size)
}

// The case that the spot names really has that clearance, which is too little, at that place.
pub spec fn Spot.is_real(self, design: Design) -> Bool {
  @worst.point < design.survey.size()
    and design.line.gives(design.survey.edge(@worst.point), @extent, @worst.approach)
    and @worst.approach.clearance < design.needs(@worst.point)
}

// The spot takes in this place on this survey point's obstacle, and is at least as bad.
spec fn Spot.stands_for(self, survey: Survey, point: Int, at: Int, clearance: Int) -> Bool {
  is_same_obstacle(survey, @worst.point, point)
    and @extent.from <= at <= @extent.to
    and @worst.approach.clearance <= clearance
}

// Wherever this floor is too close to the survey point's edge, one of the spots stands for that.
spec fn lists_floor(spots: [Spot], design: Design, point: Size, edge: Edge, floor: Curve) -> Bool {
  every at in max(edge.extent.from, floor.extent.from)..=min(edge.extent.to, floor.extent.to) {
    clearance = true_clearance(floor, edge, at)
    clearance >= design.needs(point)
      or any spot in spots { spot.stands_for(design.survey, point, at, clearance) }
  }
}

// The same goes for every case in every span.
pub spec fn lists_point(spots: [Spot], design: Design, point: Size) -> Bool {
  point < design.survey.size() and every span in design.line.spans, floor in span.floors {
    lists_floor(spots, design, point, design.survey.edge(point), floor)
  }
}

// Each of the parts is inside a spot on the same obstacle that's at least as bad.
pub spec fn absorbs(spots: [Spot], parts: [Spot], survey: Survey) -> Bool {
  every part in parts {
    any spot in spots {
      is_same_obstacle(survey, spot.worst.point, part.worst.point)
        and spot.extent.contains(part.extent)
        and spot.worst.approach.clearance <= part.worst.approach.clearance
    }
  }
}

pub proof fn absorbing_loses_nothing(spots: [Spot], parts: [Spot], design: Design, point: Size) {
  require absorbs(spots, parts, design.survey), lists_point(parts, design, point)
  claim lists_point(spots, design, point)
}

// A roof has a spot exactly when some case gives it less than it needs.
pub proof fn spot_means_too_close(spots: [Spot], design: Design, point: Size) {
  require point >= design.survey.ground.size and lists_point(spots, design, point)
  require every spot in spots { spot.is_real(design) }

  spec edge = design.survey.edge(point)
  spec needed = design.needs(point)
  claim design.line.stays_above(edge, edge.extent, needed)
    == every spot in spots { spot.worst.point != point }

  if spots.first_where(spot => spot.worst.point == point) is some(spot) {
    // The spot's worst place has too little.
    prove not design.line.spans[spot.worst.approach.span].stays_above(edge, edge.extent, needed)
  } else {
    // A place with too little would have had a spot.
    prove every span in design.line.spans, floor in span.floors {
      floor.extent == span.extent and lists_floor(spots, design, point, edge, floor)
    }

    prove every span in design.line.spans { span.stays_above(edge, edge.extent, needed) }
  }
}

// The spots are real, and leave out no tight place of the survey points in `first..end`.
pub spec fn lists_points(spots: [Spot], design: Design, first: Int, end: Int) -> Bool {
  (every spot in spots { spot.is_real(design) }) and every point in 0..design.survey.size() {
    if first <= point < end { lists_point(spots, design, point) }
  }
}

// The spots of each of a profile's batches, before they're joined across batches. A spot may be as
// long as the route, so these are what's kept to look at a part of the route again.
pub type SpotsByBatch { lists: List<List<Spot>> }

pub spec fn SpotsByBatch.is_right_for(self, profile: Profile) -> Bool {
  @lists.size == profile.batches.size
    and every index, batch in profile.batches { lists_batch(@lists[index], profile.design, batch) }
}

spec fn lists_batch(spots: [Spot], design: Design, batch: Batch) -> Bool {
  lists_points(spots, design, batch.first, batch.end) and are_over(spots, batch.first, batch.end)
}

// Each spot is at its worst over one of the survey points in `first..end`.
spec fn are_over(spots: [Spot], first: Int, end: Int) -> Bool {
  every spot in spots { first <= spot.worst.point < end }
}

pub fn SpotsByBatch.new(profile: Profile) -> SpotsByBatch {
  claim result.is_right_for(profile)

  SpotsByBatch { lists: profile.batches.map(batch => spots_in_batch(profile.design, batch)) }
}

// Returns the spots for `after`, given that these are for `before`.
pub fn SpotsByBatch.updated(self, before: Profile, after: Profile, pylon: Size) -> SpotsByBatch {
  proved require @is_right_for(before) and after.design.differs_only_at(before.design, pylon)
  proved require after.batches == before.batches
  claim result.is_right_for(after)

  changed = before.design.line.around(pylon)
  var lists = List<List<Spot>>()
  for index, batch in after.batches {
    if batch.may_reach(changed) {
      lists.push(spots_in_batch(after.design, batch))
    } else {
      proof far_spots_are_unaffected(before.design, after.design, pylon, batch, @lists[index])
      lists.push(@lists[index])
    }
  }

  SpotsByBatch { lists }
}

proof fn far_spots_are_unaffected(
  before: Design,
  after: Design,
  pylon: Size,
  batch: Batch,
  spots: [Spot],
) {
  require after.differs_only_at(before, pylon), not batch.may_reach(before.line.around(pylon))
  require batch.is_of(before.survey), lists_batch(spots, before, batch)
  claim lists_batch(spots, after, batch)

  change_is_local(before.line, after.line, pylon)
}

// Returns the spots on the ground in order along the route, and then those on each roof.
pub fn SpotsByBatch.joined(self, profile: Profile) -> List<Spot> {
  proved require @is_right_for(profile)
  claim lists_points(result, profile.design, 0, profile.design.survey.size())

  var spots = List<Spot>()
  for index, list in @lists {
    invariant lists_points(spots, profile.design, 0, end_before(profile.batches, index))

    add_all(edit spots, list, profile.design)
  }

  spots
}

fn spots_in_batch(design: Design, batch: Batch) -> List<Spot> {
  require batch.first < batch.end <= design.survey.size()
  claim lists_batch(result, design, batch)

  var spots = List<Spot>()
  for point in batch.first..batch.end {
    invariant lists_points(spots, design, batch.first, point)
      and are_over(spots, batch.first, point)

    add_all(edit spots, tight_pieces(design, point), design)
  }

  spots
}

fn add_all(edit spots: List<Spot>, pieces: [Spot], design: Design) {
  proved require every spot in spots { spot.is_real(design) }
  proved require every piece in pieces { piece.is_real(design) }
  claim every spot in spots { spot.is_real(design) }
  claim every first: Int, end: Int {
    if are_over(old spots, first, end) and are_over(pieces, first, end) {
      are_over(spots, first, end)
    }
  }

  // Joining spots never loses a point's tight places.
  claim every point in 0..design.survey.size() {
    if lists_point(old spots, design, point) or lists_point(pieces, design, point) {
      lists_point(spots, design, point)
    }
  }

  spec before = spots
  for number, piece in pieces {
    invariant absorbs(spots, before, design.survey)
    invariant absorbs(spots, pieces[..number], design.survey)

    add(edit spots, piece, design)
  }
}

// Returns where a survey point's edge is tight in each span and case, in order of where they start.
// These can't be taken together, since the edge may be clear between two spans' or two cases'.
fn tight_pieces(design: Design, point: Size) -> List<Spot> {
  require point < design.survey.size()
  claim every piece in result { piece.is_real(design) }
  claim lists_point(result, design, point) and are_over(result, point, point + 1)

  (edge, needed) = (design.survey.edge(point), design.needs(point))
  var pieces = List<Spot>()
  for index, span in design.line.spans {
    // The pieces take in every tight place under the spans so far.
    invariant every done in design.line.spans[..index], floor in done.floors {
      lists_floor(pieces, design, point, edge, floor)
    }

    under = edge.extent.overlap(span.extent) else continue
    for case, floor in span.floors {
      invariant every done in design.line.spans[..index], other in done.floors {
        lists_floor(pieces, design, point, edge, other)
      }

      invariant every done in span.floors[..case] { lists_floor(pieces, design, point, edge, done) }

      at = floor.closest_approach(edge, under)
      clearance = floor.clearance(edge, at)
      if clearance >= needed { continue }
      worst = Reading { approach: Approach { at, clearance, span: index, case }, point }
      pieces.push(Spot { extent: floor.closer_than(needed, edge, under, at), worst })
    }
  }

  spec unsorted = pieces
  pieces.sort_by(piece => piece.extent.from)
  proof absorbing_loses_nothing(pieces, unsorted, design, point)
  pieces
}

// Joins the piece to the last spot if it carries on from there, and otherwise starts a spot.
fn add(edit spots: List<Spot>, piece: Spot, design: Design) {
  proved require piece.is_real(design) and every spot in spots { spot.is_real(design) }
  claim every spot in spots { spot.is_real(design) }
  claim absorbs(spots, old spots, design.survey) and absorbs(spots, [piece], design.survey)
  claim every first: Int, end: Int {
    if are_over(old spots, first, end) and first <= piece.worst.point < end {
      are_over(spots, first, end)
    }
  }

  if edit spots.last() is some(last) and last.touches(piece, design.survey) {
    last = Spot { extent: last.extent.joined(piece.extent), worst: worse(last.worst, piece.worst) }
  } else {
    spots.push(piece)
  }
}

fn Spot.touches(self, other: Spot, survey: Survey) -> Bool {
  (mine, theirs) = (@worst.point, other.worst.point)
  (mine == theirs or max(mine, theirs) < survey.ground.size)
    and other.extent.from <= @extent.to + 1
    and @extent.from <= other.extent.to + 1
}

// A tie goes to the first point, span and case, as it does in the readout.
fn worse(a: Reading, b: Reading) -> Reading {
  if rank(b) < rank(a) { b } else { a }
}

fn rank(reading: Reading) -> (Int, Int, Int, Int) {
  (reading.approach.clearance, reading.point, reading.approach.span, reading.approach.case)
}
