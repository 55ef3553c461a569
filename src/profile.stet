// The line over the survey. Every clearance on the screen comes from `Profile.assess` or
// `Profile.closest`, which take a whole stretch and never sample it.
import ./line { Approach, Line, change_is_local }
import ./survey { Survey, steps_make_up_a_stretch }
import ./units { Length, Stretch }

// A clearance, and the number of the survey point whose edge it's measured from.
pub data Reading { approach: Approach, point: Size }

// Each run of this many survey points keeps its least clearance, so that a screen cell that takes
// in the whole run doesn't have to work it out again.
const group_size = 32

data Group { extent: Stretch, closest: Reading? }

// `required` is the least clearance that counts as clear, except over a roof with its own figure.
pub type Profile {
  pub readonly line: Line,
  pub readonly survey: Survey,
  pub readonly required: Length,
  groups: List<Group>,
}
  claim @groups.size == @survey.size().ceil_div(group_size)
  claim every index in 0..@groups.size { summarizes(@line, @survey, index, @groups[index]) }

// The reading is a real one in `within`, and none of the survey points in `first..end` has less
// clearance anywhere in there, in any case. It's none only if the line passes over none of them.
pub spec fn is_closest(
  line: Line,
  survey: Survey,
  first: Int,
  end: Int,
  within: Stretch,
  reading: Reading?,
) -> Bool {
  is_real = if reading is some(found) {
    found.point < survey.size() and line.gives(survey.edge(found.point), within, found.approach)
  } else {
    true
  }

  is_real and every point in 0..survey.size() {
    if first <= point < end {
      line.stays_above(survey.edge(point), within, reading?.approach.clearance)
    }
  }
}

spec fn summarizes(line: Line, survey: Survey, index: Int, group: Group) -> Bool {
  (first, end) = (index * group_size, (index + 1) * group_size)
  is_closest(line, survey, first, end, group.extent, group.closest)
    and every point in 0..survey.size() {
      if first <= point < end { group.extent.contains(survey.edge(point).extent) }
    }
}

pub fn Profile.new(take line: Line, take survey: Survey, required: Length) -> Profile {
  claim result.line == old line and result.survey == old survey and result.required == required

  var groups = List<Group>()
  for index in 0..survey.size().ceil_div(group_size) { groups.push(summarize(line, survey, index)) }

  Profile { line, survey, required, groups }
}

pub fn Profile.needs(self, point: Size) -> Length { @survey.needs(point, @required) }

// Returns the profile under a line that has one pylon changed. Only the groups that reach under
// that pylon's spans are worked out again.
pub fn Profile.with_line(self, take line: Line, pylon: Size) -> Profile {
  proved require line.differs_only_at(@line, pylon)
  claim result.line == old line and result.survey == @survey and result.required == @required

  changed = @line.around(pylon)
  var groups = List<Group>()
  for index, group in @groups {
    if group.extent.overlap(changed) is none {
      proof far_group_is_unaffected(@line, line, pylon, @survey, index, group)
      groups.push(group)
    } else {
      groups.push(summarize(line, @survey, index))
    }
  }

  Profile { line, survey: copy @survey, required: @required, groups }
}

proof fn far_group_is_unaffected(
  before: Line,
  after: Line,
  pylon: Size,
  survey: Survey,
  index: Size,
  group: Group,
) {
  require after.differs_only_at(before, pylon), group.extent.overlap(before.around(pylon)) is none
  require summarizes(before, survey, index, group)
  claim summarizes(after, survey, index, group)

  change_is_local(before, after, pylon)
}

pub spec fn Profile.differs_only_at(self, other: Profile, pylon: Int) -> Bool {
  @line.differs_only_at(other.line, pylon)
    and @survey == other.survey
    and @required == other.required
}

fn summarize(line: Line, survey: Survey, index: Size) -> Group {
  require index * group_size < survey.size()
  claim summarizes(line, survey, index, result)

  first = index * group_size
  var extent = survey.edge(first).extent
  for point in first..min(first + group_size, survey.size()) {
    extent = extent.joined(survey.edge(point).extent)
  }

  Group { extent, closest: closest_in_group(line, survey, index, extent) }
}

fn closest_in_group(line: Line, survey: Survey, index: Size, within: Stretch) -> Reading? {
  require index * group_size < survey.size()
  claim is_closest(line, survey, index * group_size, (index + 1) * group_size, within, result)

  first = index * group_size
  var closest: Reading? = none
  for point in first..min(first + group_size, survey.size()) {
    invariant is_closest(line, survey, first, point, within, closest)

    approach = line.closest(survey.edge(point), within) else continue
    closest = closer(closest, Reading { approach, point })
  }

  closest
}

// A tie goes to the first.
fn closer(first: Reading?, second: Reading?) -> Reading? {
  a = first else return second
  b = second else return first
  if b.approach.clearance < a.approach.clearance { second } else { first }
}

// Returns the least clearance in the stretch, over all of the ground and every roof, in any case.
pub fn Profile.closest(self, within: Stretch) -> Reading? {
  claim is_closest(@line, @survey, 0, @survey.size(), within, result)

  var closest: Reading? = none
  for index, group in @groups {
    invariant is_closest(@line, @survey, 0, index * group_size, within, closest)

    if group.extent.overlap(within) is none { continue }
    if within.contains(group.extent) {
      closest = closer(closest, group.closest)
    } else {
      closest = closer(closest, closest_in_group(@line, @survey, index, within))
    }
  }

  closest
}

pub type Verdict = clear | unsurveyed | tight | strikes

// A stretch can be tight and partly unsurveyed. Then its verdict is `tight`.
pub data Assessment { verdict: Verdict, closest: Reading?, is_surveyed: Bool }

spec fn Assessment.has_right_verdict(self, required: Int) -> Bool {
  @verdict == match @closest?.approach.clearance {
    some(least) if least < 0 => Verdict.strikes
    some(least) if least < required => Verdict.tight
    else => if @is_surveyed { Verdict.clear } else { Verdict.unsurveyed }
  }
}

// Returns what's wrong with a clearance, or none if it's enough.
pub fn Profile.shortfall(self, clearance: Int) -> Verdict? {
  if clearance < 0 { :strikes } else if clearance < @required { :tight } else { none }
}

// Returns the ground that a stretch stands for. Each position stands for the millimetre after it,
// and the far station for the one before.
fn Profile.ground_under(self, within: Stretch) -> Stretch {
  end = @line.extent().to
  Stretch { from: min(within.from, end - 1), to: min(within.to + 1, end) }
}

pub fn Profile.assess(self, within: Stretch) -> Assessment {
  require @line.extent().contains(within)
  claim is_closest(@line, @survey, 0, @survey.size(), within, result.closest)
  claim result.is_surveyed == @survey.covers(@ground_under(within))
  claim result.has_right_verdict(@required)

  // The harm: nothing is called clear where the ground is unknown, or a cabin comes too close.
  claim if result.verdict is :clear {
    @survey.covers(within) and every point in 0..@survey.size() {
      @line.stays_above(@survey.edge(point), within, @required)
    }
  }

  // Nor can a listed gap hide between two stretches that lie side by side, or at the far station.
  claim if result.is_surveyed {
    every at in within.from..=within.to { @survey.knows_step(min(at, @line.extent().to - 1)) }
  }

  proof steps_make_up_a_stretch(@survey, @ground_under(within))
  @judge(@closest(within), @survey.is_surveyed(@ground_under(within)))
}

// Judges a pylon's two spans. Unlike a column's, their ground stops where they do.
pub fn Profile.assess_spans(self, pylon: Size) -> Assessment {
  require @line.can_change(pylon)
  claim is_closest(@line, @survey, 0, @survey.size(), @line.around(pylon), result.closest)
  claim result.is_surveyed == @survey.covers(@line.around(pylon))
  claim result.has_right_verdict(@required)

  spans = @line.around(pylon)
  @judge(@closest(spans), @survey.is_surveyed(spans))
}

fn Profile.judge(self, closest: Reading?, is_surveyed: Bool) -> Assessment {
  shortfall = if closest is some(found) { @shortfall(found.approach.clearance) } else { none }
  verdict = shortfall else if is_surveyed { Verdict.clear } else { Verdict.unsurveyed }
  Assessment { verdict, closest, is_surveyed }
}
