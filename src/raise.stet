// Finds the least raise that cures a pylon.
import ./design { Design }
import ./line { Line }
import ./profile { Profile }

// A raise is counted in tenths of a metre, up to 50 m.
pub const tenth = 100
const max_tenths = 500

pub type Tenths = Int where 0 <= it <= max_tenths

// How many raises there are to try: 0 m, 0.1 m and so on up to 50 m. The claims have this apart
// from `max_tenths`, so that a slip in the code's limit can't change them too.
pub spec fn raise_count() -> Int { 501 }

// On this line, no case pulls the pylon upward or comes too close to anything under its spans.
pub spec fn is_cured(line: Line, number: Size, design: Design) -> Bool {
  line.can_change(number)
    and not line.is_pulled_up(number)
    and every point in 0..design.survey.size() {
      line.stays_above(design.survey.edge(point), line.around(number), design.needs(point))
    }
}

pub spec fn is_raised(raised: Line, line: Line, number: Size, tenths: Int) -> Bool {
  number < line.pylons.size
    and raised.is_change_of(
      line,
      number,
      line.pylons[number].at,
      line.pylons[number].rope + 100 * tenths,
    )
}

// This raise leaves a tight spot or uplift, or gives no line that could be opened.
pub spec fn falls_short(design: Design, number: Size, tenths: Int) -> Bool {
  every raised: Line {
    if is_raised(raised, design.line, number, tenths) { not is_cured(raised, number, design) }
  }
}

pub proof fn one_line_decides(line: Line, design: Design, number: Size, tenths: Int) {
  require is_raised(line, design.line, number, tenths)
  claim falls_short(design, number, tenths) == not is_cured(line, number, design)

  // There's only one way to hang the same pylons in the same cases.
  prove every raised: Line {
    if is_raised(raised, design.line, number, tenths) { raised == line }
  }
}

// It's 0 if no raise is needed, and none if none will do. Each raise is tried in turn, since a
// higher pylon makes its spans longer and slacker, and so can be worse than a lower one.
pub fn least_raise(profile: Profile, number: Size) -> Tenths? {
  require profile.design.line.can_change(number)
  claim if result is some(least) { not falls_short(profile.design, number, least) }
  claim every tenths in 0..(result else raise_count()) {
    falls_short(profile.design, number, tenths)
  }

  design = profile.design
  pylon = design.line.pylons[number]
  spans = design.line.around(number)

  // The survey point that was worst at the last full check. It rules out most raises by itself.
  var blocker: Size? = none
  for tenths in 0..max_tenths + 1 {
    invariant every smaller in 0..tenths { falls_short(design, number, smaller) }

    line = design.line.with_pylon(number, pylon.at, pylon.rope + tenths * tenth) catch _ {
      continue
    }

    proof one_line_decides(line, design, number, tenths)
    if line.is_lifted(number) { continue }
    if blocker is some(point)
        and line.closest(design.survey.edge(point), spans) is some(approach)
        and approach.clearance < design.needs(point) {
      continue
    }

    worst = profile.with_line(line, number).readings(spans).too_close else return tenths
    blocker = worst.point
  }

  none
}
