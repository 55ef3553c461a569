// Cuts the survey into batches of points. Results are kept for each batch, so that a changed pylon
// only has those that reach under its spans worked out again.
import ./survey { Survey }
import ./units { Stretch }

pub const batch_size = 32

// The survey points in `first..end`, and a stretch that takes in all of their edges.
pub data Batch { first: Size, end: Size, extent: Stretch }

// If it's false, none of the batch's edges reaches into the stretch.
pub fn Batch.may_reach(self, stretch: Stretch) -> Bool { @extent.overlap(stretch) is not none }

pub spec fn Batch.is_of(self, survey: Survey) -> Bool {
  @first < @end <= survey.size() and every point in 0..survey.size() {
    if @first <= point < @end { @extent.contains(survey.edge(point).extent) }
  }
}

// Where the batch before this one ends.
pub spec fn end_before(batches: [Batch], index: Int) -> Int {
  if 0 < index <= batches.size { batches[index - 1].end } else { 0 }
}

// The batches follow one another from the survey's first point to its last.
pub spec fn make_up(batches: [Batch], survey: Survey) -> Bool {
  end_before(batches, batches.size) == survey.size() and every index, batch in batches {
    batch.is_of(survey) and batch.first == end_before(batches, index)
  }
}

pub fn batches_of(survey: Survey) -> List<Batch> {
  claim make_up(result, survey)

  List.filled_by(survey.size().ceil_div(batch_size), index => {
    first = index * batch_size
    batch_of(survey, first, min(first + batch_size, survey.size()))
  })
}

fn batch_of(survey: Survey, first: Size, end: Size) -> Batch {
  require first < end <= survey.size()
  claim result.first == first and result.end == end and result.is_of(survey)

  var extent = survey.edge(first).extent
  for point in first..end { extent = extent.joined(survey.edge(point).extent) }
  Batch { first, end, extent }
}
