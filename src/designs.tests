// Makes a whole design from a seed: a sloping line with uneven spans, over rough ground with walls
// and gaps, and roofs of every width, some with their own figures. Lengths here are in millimetres.
import random { Rng }
import ./design { Design }
import ./line { Line }
import ./rope { LoadCase, Pylon }
import ./survey { GroundPoint, Roof, Survey }
import ./units { Stretch }

// Some pylons are close enough to share a column.
fn any_pylons(edit rng: Rng) -> List<Pylon> {
  var pylons = List<Pylon>()
  var at = rng.between(-300_000, 300_000), rope = [20_000, 3_650_000][rng.below(2)]
  for number in 0..rng.between(2, 7) {
    pylons.push(Pylon { name: "P{number}" + " long".repeat(rng.below(4)), at, rope })
    span = rng.between(1, [8_000, 100_000, 300_000][rng.below(3)]) + 500
    at += span
    rope += rng.between(-span / 4, span / 2)
  }

  pylons
}

// The drops differ, so the worst case changes along a span.
fn any_cases(edit rng: Rng) -> List<LoadCase> {
  List.filled_by(rng.between(1, 3), number => LoadCase {
    name: "Case {number}",
    tension_newtons: rng.between(100_000, 600_000),
    rope_grams_per_metre: rng.between(5_000, 15_000),
    cabin_grams: if rng.chance(0.1) { 0 } else { rng.between(50_000, 2_000_000) },
    spacing: rng.between(40_000, 120_000),
    drop: rng.between(0, 8_000),
  })
}

// Returns the elevation of the straight line between the pylons, or of the station beyond them.
fn chord_level(line: Line, at: Int) -> Int {
  inside = at.clamp(line.extent().from, line.extent().to)
  span = line.spans.first_where(span => span.extent.has(inside)) else panic("a span is over it")
  floor = span.floors[0]
  floor.start + (floor.end - floor.start) * (inside - span.extent.from) / span.extent.length()
}

fn any_ground(edit rng: Rng, line: Line, longest_step: Int) -> List<GroundPoint> {
  var points = List<GroundPoint>()
  var at = line.extent().from + rng.between(-20_000, 10_000)
  end = line.extent().to + rng.between(-10_000, 20_000)
  while at <= end {
    level = chord_level(line, at) - rng.between(8_000, 50_000)
    points.push(GroundPoint { at, level, follows_break: rng.below(15) == 0 })
    at += if rng.below(8) == 0 { rng.below(3) } else { rng.below(longest_step) }
  }

  points
}

fn any_roofs(edit rng: Rng, line: Line) -> List<Roof> {
  List.filled_by(rng.below(12), number => {
    from = rng.between(line.extent().from - 10_000, line.extent().to + 10_000)
    extent = Stretch { from, to: from + rng.below([1, 1_000, 10_000, 60_000][rng.below(4)]) }
    top = chord_level(line, from) - rng.between(-3_000, 35_000)
    figure = rng.below([1, 5_000, 30_000][rng.below(3)])
    Roof {
      name: "Roof {number}",
      extent,
      top,
      own_clearance: if rng.chance(0.5) { figure } else { none },
    }
  })
}

// Ground points are less than `longest_step` apart.
pub fn any_design(edit rng: Rng, longest_step: Int = 27_000) -> Design {
  line = Line(any_pylons(edit rng), any_cases(edit rng))
  survey = Survey(any_ground(edit rng, line, longest_step), any_roofs(edit rng, line), 25_000)
  Design(line, survey, rng.between(0, 8_000))
}

// The spaces of Unicode's category Zs, and then those that have no width.
const spaces = (
  " \u{a0}\u{1680}\u{2000}\u{2001}\u{2002}\u{2003}\u{2004}\u{2005}\u{2006}\u{2007}\u{2008}"
    + "\u{2009}\u{200a}\u{202f}\u{205f}\u{3000}\u{180e}\u{200b}\u{200c}\u{200d}\u{2060}\u{feff}"
).char_list()

fn any_spaces(edit rng: Rng) -> Text {
  List.filled_by(rng.below(3), _ => "{spaces[rng.below(spaces.size)]}").join("")
}

// Returns a file's text with spaces of any kind around the names in its header.
pub fn with_spaced_header(edit rng: Rng, text: Str, separator: Ascii) -> Text {
  (header, some(rows)) = text.cut('\n') else panic("it has a header")
  names =
    header.split(separator).list().map(name => any_spaces(edit rng) + name + any_spaces(edit rng))
  "{names.join("{Char(separator)}")}\n{rows}"
}
