// The columns of a design's four files, and the rules that their rows have to meet. Any row that
// makes no sense is a failure, since a skipped one could be the obstacle that matters.
import csv
import ./design { Design }
import ./line { Line, TooSlack }
import ./rope { LoadCase, Pylon }
import ./sheet { BadRow, BadSheet, each_row, thousandths }
import ./survey { GroundPoint, Roof, Survey }
import ./units { Distance, Length, Level, Stretch, max_distance, max_level, metres }

const min_cabin_kg = 50
const max_cliff_m = 500

pub data Files {
  ground: Text,
  roofs: Text,
  pylons: Text,
  cases: Text,
  pylons_name: Text = "pylons.csv",
}

pub data Criteria { usual_clearance: Length, max_gap: Length }

pub data BadFile { file: Text, problem: Text }

// Puts the file's name on any problem that comes of reading it.
pub fn in_file<T>(file: Str, read_it: fn() -> T fails BadSheet) -> T {
  read_it() catch e { fail BadFile { file, problem: e.problem } }
}

data GroundRow is csv.Csv { distance_m: F64, elevation_m: F64? }
data PylonRow is csv.Csv { name: Text, distance_m: F64, rope_elevation_m: F64 }

data RoofRow is csv.Csv {
  name: Text,
  from_m: F64,
  to_m: F64,
  elevation_m: F64,
  min_clearance_m: F64?,
}

data CaseRow is csv.Csv {
  name: Text,
  tension_kn: F64,
  rope_kg_per_m: F64,
  cabin_kg: F64,
  spacing_m: F64,
  drop_m: F64,
}

// Each case has a bare rope, or cabins of 50 kg or more.
spec fn has_believable_cabins(cases: [LoadCase]) -> Bool {
  every case in cases { case.cabin_grams == 0 or case.cabin_grams >= 50_000 }
}

// No point is further above or below the one before it than 500 m plus the distance between them.
spec fn is_believable_ground(points: [GroundPoint]) -> Bool {
  every i in 1..points.size {
    (before, after) = (points[i - 1], points[i])
    (after.level - before.level).abs() <= 500_000 + (after.at - before.at)
  }
}

pub fn read_design(files: Files, criteria: Criteria) -> Design {
  claim if succeeds { has_believable_cabins(result.line.cases) }
  claim if succeeds { is_believable_ground(result.survey.ground) }

  ground = Survey(in_file("ground.csv", () => read_ground(files.ground)), [], criteria.max_gap)
  roofs = in_file("roofs.csv", () => read_roofs(files.roofs, ground))
  pylons = in_file(files.pylons_name, () => read_pylons(files.pylons))
  cases = in_file("cases.csv", () => read_cases(files.cases))
  line = Line(pylons, cases) catch TooSlack(slack) {
    problem = "in the case {slack.case}, the span after {slack.pylon} sags by more than 100 km"
    fail BadFile { file: "cases.csv", problem }
  }

  Design(line, Survey(ground.ground, roofs, criteria.max_gap), criteria.usual_clearance)
}

fn read_ground(text: Str) -> List<GroundPoint> {
  claim if succeeds {
    is_believable_ground(result) and result.sorted((a, b) => a.at < b.at)
  }

  var points = List<GroundPoint>(), previous = -max_distance, follows_break = false
  each_row<GroundRow>(text, row => {
    invariant is_believable_ground(points) and points.sorted((a, b) => a.at < b.at)
    invariant every point in points { point.at <= previous }

    at = distance("distance_m", row.distance_m)
    if at < previous {
      fail BadRow { problem: "distance_m is less than in the row before" }
    }

    previous = at
    if row.elevation_m is some(elevation) {
      point = GroundPoint { at, level: level("elevation_m", elevation), follows_break }
      if points.last() is some(before) { refuse_leap(before, point) }
      points.push(point)
    }

    follows_break = row.elevation_m is none
  })

  points
}

// A 0 for "no data", or a row that's cut short, would put the ground far below the cabins.
fn refuse_leap(before: GroundPoint, after: GroundPoint) {
  if (after.level - before.level).abs() <= max_cliff_m * 1000 + (after.at - before.at) { return }
  problem = "elevation_m goes from {F64(before.level) / 1000.0} to {F64(after.level) / 1000.0}, "
    + "which is more than {max_cliff_m} m plus the distance between the two points. "
    + "An empty cell marks missing data"
  fail BadRow { problem }
}

fn read_roofs(text: Str, ground: Survey) -> List<Roof> {
  var roofs = List<Roof>()
  each_row<RoofRow>(text, may_lack: ["min_clearance_m"], row => {
    (from, to) = (distance("from_m", row.from_m), distance("to_m", row.to_m))
    if to < from { fail BadRow { problem: "to_m is less than from_m" } }
    (extent, top) = (Stretch { from, to }, level("elevation_m", row.elevation_m))

    // A height above the street, given by mistake, would bury the roof and make it look harmless.
    if ground.ground_levels(extent) is some(below) and top < below.low {
      problem = "the roof is below the ground, which is at {metres(below.low)}"
      fail BadRow { problem }
    }

    name: Text = if row.name.is_empty() { "a roof" } else { row.name }
    own_clearance = row.min_clearance_m.map(figure => length("min_clearance_m", figure))
    roofs.push(Roof { name, extent, top, own_clearance })
  })

  roofs
}

pub fn read_pylons(text: Str) -> List<Pylon> {
  var pylons = List<Pylon>()
  each_row<PylonRow>(text, row => {
    if row.name.is_empty() { fail BadRow { problem: "the pylon has no name" } }
    at = distance("distance_m", row.distance_m)
    if pylons.last() is some(previous) and at <= previous.at {
      fail BadRow { problem: "distance_m has to be more than in the row before" }
    }

    pylons.push(Pylon { name: row.name, at, rope: level("rope_elevation_m", row.rope_elevation_m) })
  })

  if pylons.size < 2 { fail BadSheet { problem: "a line needs two stations" } }

  pylons
}

fn read_cases(text: Str) -> List<LoadCase> {
  claim if succeeds { has_believable_cabins(result) }

  var cases = List<LoadCase>()
  each_row<CaseRow>(text, row => {
    if row.name.is_empty() { fail BadRow { problem: "the case has no name" } }
    if cases.any(case => case.name == row.name) {
      fail BadRow { problem: "an earlier case has the same name" }
    }

    cases.push(LoadCase {
      name: row.name,
      tension_newtons: thousandths("tension_kn", row.tension_kn, 1, Int.max_value()),
      rope_grams_per_metre: thousandths("rope_kg_per_m", row.rope_kg_per_m, 0, Int.max_value()),
      cabin_grams: cabin_grams(row.cabin_kg),
      spacing: thousandths("spacing_m", row.spacing_m, 1, max_distance),
      drop: thousandths("drop_m", row.drop_m, 0, max_distance),
    })
  })

  if cases.is_empty() { fail BadSheet { problem: "there are no cases" } }

  cases
}

// A weight in tonnes, or with a thousands point, would hardly sag the rope.
fn cabin_grams(kilograms: F64) -> Int {
  grams = thousandths("cabin_kg", kilograms, 0, Int.max_value())
  if 0 < grams < min_cabin_kg * 1000 {
    problem =
      "cabin_kg is in kilograms, and has to be at least {min_cabin_kg}, or 0 for a bare rope"
    fail BadRow { problem }
  }

  grams
}

fn distance(column: Str, value: F64) -> Distance {
  thousandths(column, value, -max_distance, max_distance)
}

fn length(column: Str, value: F64) -> Length { thousandths(column, value, 0, max_distance) }

fn level(column: Str, value: F64) -> Level { thousandths(column, value, -max_level, max_level) }
