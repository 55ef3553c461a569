// Finds the least clearance in a stretch, and judges it. It takes the whole stretch, and never
// samples it. Every clearance on the screen comes from here, except a tight spot's, which comes
// from `tight_pieces` in spots.stet.
import ./batches { Batch, batches_of, end_before, make_up }
import ./design { Design }
import ./line { Approach, Line, change_is_local }
import ./survey { steps_make_up_a_stretch }
import ./units { Stretch }

// A clearance, and the number of the survey point whose edge it's measured from.
pub data Reading { approach: Approach, point: Size }

// The least clearance over some survey points, and the least over those of them that have less than
// they need. Since roofs may need different figures, the closest may pass while another fails.
pub data Readings { closest: Reading? = none, too_close: Reading? = none }

// `summaries` has each batch's readings, so that a column that takes in the whole batch doesn't
// have to work them out again. Every column looks through all of the batches, which is quicker with
// the readings kept apart from them.
pub type Profile {
  pub readonly design: Design,
  pub readonly batches: List<Batch>,
  summaries: List<Readings>,
}
  claim make_up(@batches, @design.survey) and @summaries.size == @batches.size
  claim every index, batch in @batches { @summaries[index].sum_up(@design, batch) }

// The reading is a real one in `within`, and none of the survey points in `first..end` has less
// clearance anywhere in there, in any case. It's none only if the line passes over none of them.
pub spec fn is_closest(
  design: Design,
  first: Int,
  end: Int,
  within: Stretch,
  reading: Reading?,
) -> Bool {
  is_real = if reading is some(found) {
    found.point < design.survey.size()
      and design.line.gives(design.survey.edge(found.point), within, found.approach)
  } else {
    true
  }

  is_real and every point in 0..design.survey.size() {
    if first <= point < end {
      design.line.stays_above(design.survey.edge(point), within, reading?.approach.clearance)
    }
  }
}

// The reading is a real one in `within`, and is less than its survey point needs. Wherever one of
// the points in `first..end` has less than it needs in there, it has no less than the reading. So
// it's none only if they all have enough.
pub spec fn is_worst_shortfall(
  design: Design,
  first: Int,
  end: Int,
  within: Stretch,
  reading: Reading?,
) -> Bool {
  is_real = if reading is some(found) {
    found.point < design.survey.size()
      and design.line.gives(design.survey.edge(found.point), within, found.approach)
      and found.approach.clearance < design.needs(found.point)
  } else {
    true
  }

  is_real and every point in 0..design.survey.size() {
    if first <= point < end {
      needed = design.needs(point)
      design.line.stays_above(
        design.survey.edge(point),
        within,
        min(reading?.approach.clearance else needed, needed),
      )
    }
  }
}

spec fn Readings.are_right(self, design: Design, first: Int, end: Int, within: Stretch) -> Bool {
  is_closest(design, first, end, within, @closest)
    and is_worst_shortfall(design, first, end, within, @too_close)
}

spec fn Readings.sum_up(self, design: Design, batch: Batch) -> Bool {
  @are_right(design, batch.first, batch.end, batch.extent)
}

pub fn Profile.new(take design: Design) -> Profile {
  claim result.design == old design

  batches = batches_of(design.survey)
  summaries = batches.map(batch => read_batch(design, batch, batch.extent))
  Profile { design, batches, summaries }
}

// Returns the profile under a line that has one pylon changed. Only the batches that reach under
// that pylon's spans are read again.
pub fn Profile.with_line(self, take line: Line, pylon: Size) -> Profile {
  proved require line.differs_only_at(@design.line, pylon)
  claim result.design.line == old line and result.design.differs_only_at(@design, pylon)
  claim result.batches == @batches

  changed = @design.line.around(pylon)
  design = Design(line, copy @design.survey, @design.usual_clearance)
  var summaries = List<Readings>()
  for index, batch in @batches {
    if batch.may_reach(changed) {
      summaries.push(read_batch(design, batch, batch.extent))
    } else {
      proof far_summary_is_unaffected(@design, design, pylon, batch, @summaries[index])
      summaries.push(@summaries[index])
    }
  }

  Profile { design, batches: copy @batches, summaries }
}

proof fn far_summary_is_unaffected(
  before: Design,
  after: Design,
  pylon: Size,
  batch: Batch,
  summary: Readings,
) {
  require after.differs_only_at(before, pylon), not batch.may_reach(before.line.around(pylon))
  require summary.sum_up(before, batch)
  claim summary.sum_up(after, batch)

  change_is_local(before.line, after.line, pylon)
}

fn read_batch(design: Design, batch: Batch, within: Stretch) -> Readings {
  require batch.first < batch.end <= design.survey.size()
  claim result.are_right(design, batch.first, batch.end, within)

  var found = Readings {}
  for point in batch.first..batch.end {
    invariant found.are_right(design, batch.first, point, within)

    approach = design.line.closest(design.survey.edge(point), within) else continue
    reading = Reading { approach, point }
    found.closest = closer(found.closest, reading)
    if approach.clearance < design.needs(point) {
      found.too_close = closer(found.too_close, reading)
    }
  }

  found
}

// A tie goes to the first.
fn closer(first: Reading?, second: Reading?) -> Reading? {
  a = first else return second
  b = second else return first
  if b.approach.clearance < a.approach.clearance { second } else { first }
}

// Returns the readings in the stretch, over all of the ground and every roof, in any case.
pub fn Profile.readings(self, within: Stretch) -> Readings {
  claim result.are_right(@design, 0, @design.survey.size(), within)

  var found = Readings {}
  for index, batch in @batches {
    invariant found.are_right(@design, 0, end_before(@batches, index), within)

    prove batch.first == end_before(@batches, index) and batch.is_of(@design.survey)
    if not batch.may_reach(within) { continue }
    next = if within.contains(batch.extent) {
      @summaries[index]
    } else {
      read_batch(@design, batch, within)
    }

    prove next.are_right(@design, batch.first, batch.end, within)
    found.closest = closer(found.closest, next.closest)
    found.too_close = closer(found.too_close, next.too_close)
  }

  found
}

// Returns the least clearance in the stretch, whether or not it's enough.
pub fn Profile.closest(self, within: Stretch) -> Reading? {
  claim is_closest(@design, 0, @design.survey.size(), within, result)

  @readings(within).closest
}

pub type Verdict = clear | unsurveyed | tight | strikes

// A stretch can be tight and partly unsurveyed. Then its verdict is `tight`.
pub data Assessment { verdict: Verdict, readings: Readings, is_surveyed: Bool }

// The readings are those of the stretch, and the verdict follows from them.
spec fn Assessment.is_right_for(self, design: Design, within: Stretch) -> Bool {
  @readings.are_right(design, 0, design.survey.size(), within)
    and @verdict == match @readings.closest?.approach.clearance {
      some(least) if least < 0 => Verdict.strikes
      some(_) if @readings.too_close is not none => Verdict.tight
      else => if @is_surveyed { Verdict.clear } else { Verdict.unsurveyed }
    }
}

// If no roof has its own figure, the least clearance alone decides the verdict.
pub proof fn one_figure_serves_all(found: Assessment, design: Design, within: Stretch) {
  require found.is_right_for(design, within)
  require every roof in design.survey.roofs { roof.own_clearance is none }
  claim found.verdict == match found.readings.closest?.approach.clearance {
    some(least) if least < 0 => Verdict.strikes
    some(least) if least < design.usual_clearance => Verdict.tight
    else => if found.is_surveyed { Verdict.clear } else { Verdict.unsurveyed }
  }
}

// Returns the ground that a stretch stands for. Each position stands for the millimetre after it,
// and the far station for the one before.
fn Profile.ground_under(self, within: Stretch) -> Stretch {
  end = @design.line.extent().to
  Stretch { from: min(within.from, end - 1), to: min(within.to + 1, end) }
}

pub fn Profile.assess(self, within: Stretch) -> Assessment {
  require @design.line.extent().contains(within)
  claim result.is_surveyed == @design.survey.covers(@ground_under(within))
  claim result.is_right_for(@design, within)

  // The harm: nothing is called clear where the ground is unknown, or a cabin comes too close.
  claim if result.verdict is :clear {
    @design.survey.covers(within) and every point in 0..@design.survey.size() {
      @design.line.stays_above(@design.survey.edge(point), within, @design.needs(point))
    }
  }

  // Nor can a listed gap hide between two stretches that lie side by side, or at the far station.
  claim if result.is_surveyed {
    every at in within.from..=within.to {
      @design.survey.knows_step(min(at, @design.line.extent().to - 1))
    }
  }

  proof steps_make_up_a_stretch(@design.survey, @ground_under(within))
  judge(@readings(within), @design.survey.is_surveyed(@ground_under(within)))
}

// Judges a pylon's two spans. Unlike a column's, their ground stops where they do.
pub fn Profile.assess_spans(self, pylon: Size) -> Assessment {
  require @design.line.can_change(pylon)
  claim result.is_surveyed == @design.survey.covers(@design.line.around(pylon))
  claim result.is_right_for(@design, @design.line.around(pylon))

  spans = @design.line.around(pylon)
  judge(@readings(spans), @design.survey.is_surveyed(spans))
}

fn judge(readings: Readings, is_surveyed: Bool) -> Assessment {
  verdict: Verdict = match readings.too_close {
    some(worst) => if worst.approach.clearance < 0 { :strikes } else { :tight }
    none => if is_surveyed { :clear } else { :unsurveyed }
  }

  Assessment { verdict, readings, is_surveyed }
}
