// Reads a design from the text of its four CSV files. Any row that makes no sense is a failure,
// since a skipped one could be the obstacle that matters.
import csv
import unicode
import ./line { Line, TooSlack }
import ./profile { Profile }
import ./rope { LoadCase, Pylon }
import ./survey { GroundPoint, Roof, Survey }
import ./units { Distance, Length, Level, Stretch, max_distance, max_level, metres }

const min_cabin_kg = 50
const max_cliff_m = 500

pub data Files {
  ground: Text,
  roofs: Text,
  pylons: Text,
  cases: Text,
  pylons_name: Text = "pylons.csv",
}

pub data Criteria { min_clearance: Length, max_gap: Length }

pub data BadFile { file: Text, problem: Text }

type BadRow { problem: Text }

data GroundRow is csv.Csv { distance_m: F64, elevation_m: F64? }
data PylonRow is csv.Csv { name: Text, distance_m: F64, rope_elevation_m: F64 }

data RoofRow is csv.Csv {
  name: Text,
  from_m: F64,
  to_m: F64,
  elevation_m: F64,
  min_clearance_m: F64?,
}

data CaseRow is csv.Csv {
  name: Text,
  tension_kn: F64,
  rope_kg_per_m: F64,
  cabin_kg: F64,
  spacing_m: F64,
  drop_m: F64,
}

pub fn text_of(file: Str, bytes: [u8]) -> Text {
  bytes.utf8() else {
    line =
      bytes.split('\n').list().find_where(row => row.utf8() is none) else panic("one of them isn't")
    fail BadFile { file, problem: "line {line + 1}: it isn't UTF-8 text" }
  }
}

// Each case has a bare rope, or cabins of 50 kg or more.
spec fn has_believable_cabins(cases: [LoadCase]) -> Bool {
  every case in cases { case.cabin_grams == 0 or case.cabin_grams >= 50_000 }
}

// No point is further above or below the one before it than 500 m plus the distance between them.
spec fn is_believable_ground(points: [GroundPoint]) -> Bool {
  every i in 1..points.size {
    (before, after) = (points[i - 1], points[i])
    (after.level - before.level).abs() <= 500_000 + (after.at - before.at)
  }
}

pub fn read_design(files: Files, criteria: Criteria) -> Profile {
  claim if succeeds { has_believable_cabins(result.line.cases) }
  claim if succeeds { is_believable_ground(result.survey.ground) }

  ground = Survey(read_ground(files.ground), [], criteria.max_gap)
  roofs = read_roofs(files.roofs, ground)
  pylons = read_pylons(files.pylons_name, files.pylons)
  line = Line(pylons, read_cases(files.cases)) catch TooSlack(slack) {
    problem = "in the case {slack.case}, the span after {slack.pylon} sags by more than 100 km"
    fail BadFile { file: "cases.csv", problem }
  }

  Profile(line, Survey(ground.ground, roofs, criteria.max_gap), criteria.min_clearance)
}

fn read_ground(text: Str) -> List<GroundPoint> {
  claim if succeeds {
    is_believable_ground(result) and result.sorted((a, b) => a.at < b.at)
  }

  var points = List<GroundPoint>(), previous = -max_distance, follows_break = false
  each_row<GroundRow>("ground.csv", text, row => {
    invariant is_believable_ground(points) and points.sorted((a, b) => a.at < b.at)
    invariant every point in points { point.at <= previous }

    at = distance("distance_m", row.distance_m)
    if at < previous {
      fail BadRow { problem: "distance_m is less than in the row before" }
    }

    previous = at
    if row.elevation_m is some(elevation) {
      point = GroundPoint { at, level: level("elevation_m", elevation), follows_break }
      if points.last() is some(before) { refuse_leap(before, point) }
      points.push(point)
    }

    follows_break = row.elevation_m is none
  })

  points
}

// A 0 for "no data", or a row that's cut short, would put the ground far below the cabins.
fn refuse_leap(before: GroundPoint, after: GroundPoint) {
  if (after.level - before.level).abs() <= max_cliff_m * 1000 + (after.at - before.at) { return }
  problem = "elevation_m goes from {F64(before.level) / 1000.0} to {F64(after.level) / 1000.0}, "
    + "which is more than {max_cliff_m} m plus the distance between the two points. "
    + "An empty cell marks missing data"
  fail BadRow { problem }
}

fn read_roofs(text: Str, ground: Survey) -> List<Roof> {
  var roofs = List<Roof>()
  each_row<RoofRow>("roofs.csv", text, may_lack: ["min_clearance_m"], row => {
    (from, to) = (distance("from_m", row.from_m), distance("to_m", row.to_m))
    if to < from { fail BadRow { problem: "to_m is less than from_m" } }
    (extent, top) = (Stretch { from, to }, level("elevation_m", row.elevation_m))

    // A height above the street, given by mistake, would bury the roof and make it look harmless.
    if ground.ground_levels(extent) is some(below) and top < below.low {
      problem = "the roof is below the ground, which is at {metres(below.low)}"
      fail BadRow { problem }
    }

    name: Text = if row.name.is_empty() { "a roof" } else { row.name }
    min_clearance = row.min_clearance_m.map(figure => length("min_clearance_m", figure))
    roofs.push(Roof { name, extent, top, min_clearance })
  })

  roofs
}

pub fn read_pylons(file: Str, text: Str) -> List<Pylon> {
  var pylons = List<Pylon>()
  each_row<PylonRow>(file, text, row => {
    if row.name.is_empty() { fail BadRow { problem: "the pylon has no name" } }
    at = distance("distance_m", row.distance_m)
    if pylons.last() is some(previous) and at <= previous.at {
      fail BadRow { problem: "distance_m has to be more than in the row before" }
    }

    pylons.push(Pylon { name: row.name, at, rope: level("rope_elevation_m", row.rope_elevation_m) })
  })

  if pylons.size < 2 { fail BadFile { file, problem: "a line needs two stations" } }

  pylons
}

fn read_cases(text: Str) -> List<LoadCase> {
  claim if succeeds { has_believable_cabins(result) }

  var cases = List<LoadCase>()
  each_row<CaseRow>("cases.csv", text, row => {
    if row.name.is_empty() { fail BadRow { problem: "the case has no name" } }
    if cases.any(case => case.name == row.name) {
      fail BadRow { problem: "an earlier case has the same name" }
    }

    cases.push(LoadCase {
      name: row.name,
      tension_newtons: number("tension_kn", row.tension_kn, 1, Int.max_value()),
      rope_grams_per_metre: number("rope_kg_per_m", row.rope_kg_per_m, 0, Int.max_value()),
      cabin_grams: cabin_grams(row.cabin_kg),
      spacing: number("spacing_m", row.spacing_m, 1, max_distance),
      drop: number("drop_m", row.drop_m, 0, max_distance),
    })
  })

  if cases.is_empty() {
    fail BadFile { file: "cases.csv", problem: "there are no cases" }
  }

  cases
}

// A weight in tonnes, or with a thousands point, would hardly sag the rope.
fn cabin_grams(kilograms: F64) -> Int {
  grams = number("cabin_kg", kilograms, 0, Int.max_value())
  if 0 < grams < min_cabin_kg * 1000 {
    problem =
      "cabin_kg is in kilograms, and has to be at least {min_cabin_kg}, or 0 for a bare rope"
    fail BadRow { problem }
  }

  grams
}

// Spreadsheets that separate cells by semicolons write a decimal comma, as they do in Bolivia.
pub fn decimal_mark(separator: csv.Separator) -> csv.DecimalMark {
  if separator == ';' { :comma } else { :point }
}

// No-break and zero-width spaces count too, since a spreadsheet doesn't show them.
fn is_blank(symbol: Char) -> Bool { symbol.is_space() or unicode.is_default_ignorable(symbol) }

// Returns the name that a cell of the header gives its column.
pub fn column_name(cell: Str) -> Str { unicode.trim_where(cell, symbol => is_blank(symbol)) }

fn with_ordinary_spaces(cell: Str) -> Text {
  var text = ""
  for symbol in cell.chars {
    text.push_char(if is_blank(symbol) { ' ' } else { symbol })
  }

  text
}

// The file has to have all of the row's columns, except those in `may_lack`.
fn each_row<Row: csv.Csv + Owned>(
  file: Str,
  text: Str,
  may_lack: [Str] = [],
  handle: fn(Row) fails BadRow,
) {
  separator = csv.guess_separator(text)
  options = csv.RecordOptions {
    allow_missing: may_lack,
    trim_cells: true,
    decimal_mark: decimal_mark(separator),
  }

  var reader = csv.named_reader(text, separator) catch e { fail BadFile { file, problem: "{e}" } }

  // Without this, a file that has lost its header could pass for one with no rows.
  columns = csv.column_names<Row>()
  for column in columns {
    if not may_lack.has(column) and not reader.names.any(cell => column_name(cell) == column) {
      fail BadFile { file, problem: "the first row has to name the column {column}" }
    }
  }

  {
    refuse_hidden_row(reader.names, separator, is_header: true)

    // `decode` only looks past spaces and tabs. Other columns are left alone, so that none clash.
    reader.rename_columns(cell => {
      if columns.has(column_name(cell)) { with_ordinary_spaces(cell) } else { cell }
    })

    while reader.next() {
      refuse_hidden_row(reader.row, separator)
      handle(reader.decode<Row>(options))
    }
  } catch e {
    problem = match e {
      BadRow(row) => "line {reader.line}: {row.problem}"
      csv.ParseError(syntax) => "line {syntax.line}: {syntax.kind.message()}"
      csv.RecordError(cell) => "line {cell.line}: {cell.column} {cell.message}"
    }

    fail BadFile { file, problem }
  }
}

// Stray quotes on two lines, such as ditto marks, would make one cell of all that's between them.
// That shows as a cell with a whole row's separators, or as numbers on one line too many.
fn refuse_hidden_row(cells: [Text], separator: csv.Separator, is_header: Bool = false) {
  if not cells.any(cell => cell.has('\n')) { return }
  has_whole_row = cells.any(cell => cell.has('\n') and cell.split(separator).count() >= cells.size)
  text = cells.join("{Char(separator)}")
  lines_with_numbers = text.lines().count(line => line.split(separator).any(is_number))
  if has_whole_row or lines_with_numbers > (if is_header { 0 } else { 1 }) {
    fail BadRow { problem: "a quoted cell has another row inside it" }
  }
}

fn is_number(cell: Str) -> Bool { cell.trim().replace(",", ".").to_float() is not none }

fn distance(column: Str, value: F64) -> Distance {
  number(column, value, -max_distance, max_distance)
}

fn length(column: Str, value: F64) -> Length { number(column, value, 0, max_distance) }

fn level(column: Str, value: F64) -> Level { number(column, value, -max_level, max_level) }

// Returns the value in thousandths of the column's unit, which have to be in `low..=high`.
fn number(column: Str, value: F64, low: Int, high: Int) -> Int {
  require low <= high

  if value.is_nan() { fail BadRow { problem: "{column} must be a number" } }
  thousandths = (value * 1000.0).round()
  thousandths.to_int(low, high) else {
    bound = if thousandths > 0.0 {
      "at most {F64(high) / 1000.0}"
    } else {
      "at least {F64(low) / 1000.0}"
    }

    fail BadRow { problem: "{column} has to be {bound}" }
  }
}
