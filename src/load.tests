import random
import ./designs { any_design, with_spaced_header }
import ./samples { sample_files }
import ./viewer { words_after }

const ground_header = "distance_m,elevation_m\n"
const roofs_header = "name,from_m,to_m,elevation_m\n"
const figures_header = "name,from_m,to_m,elevation_m,min_clearance_m\n"
const pylons_header = "name,distance_m,rope_elevation_m\n"
const cases_header = "name,tension_kn,rope_kg_per_m,cabin_kg,spacing_m,drop_m\n"

const good = Files {
  ground: "{ground_header}0,3600\n20,3601.5\n25,\n30,3602.12345\n40,3603\n",
  roofs: "{roofs_header}School,12,18,3610\n,3,3,3607\n",
  pylons: "{pylons_header}Bottom,0,3620\nTop,40,3630\n",
  cases: "{cases_header}Full,450.5,10.2,1650,60,4.3\n",
}

const criteria = Criteria { usual_clearance: 5_000, max_gap: 25_000 }

fn refusal(files: Files, options: Criteria = criteria) -> Text {
  _ = read_design(files, options) catch e { return "{e.file}: {e.problem}" }
  "accepted"
}

test "each column is read in its own unit" {
  design = read_design(good, criteria)
  expect design.survey.ground.map(point => (point.at, point.level))
    == [(0, 3_600_000), (20_000, 3_601_500), (30_000, 3_602_123), (40_000, 3_603_000)]
  expect design.survey.gaps(design.line.extent()) == [Stretch { from: 20_000, to: 30_000 }]
  expect design.survey.roofs == [
    Roof { name: "a roof", extent: Stretch.point(3_000), top: 3_607_000 },
    Roof { name: "School", extent: Stretch { from: 12_000, to: 18_000 }, top: 3_610_000 },
  ]
  expect design.line.pylons[1] == Pylon { name: "Top", at: 40_000, rope: 3_630_000 }
  expect design.line.cases[0] == LoadCase {
    name: "Full",
    tension_newtons: 450_500,
    rope_grams_per_metre: 10_200,
    cabin_grams: 1_650_000,
    spacing: 60_000,
    drop: 4_300,
  }
}

test "a spreadsheet's semicolons, decimal commas and extra columns are read" {
  ground = "\u{feff}note;elevation_m;distance_m\r\nkerb; 3600,25 ;0\r\n;3601;10,5\r\n"
  expect read_design(Files { ..good, ground }, criteria).survey.ground
    == [GroundPoint { at: 0, level: 3_600_250 }, GroundPoint { at: 10_500, level: 3_601_000 }]
}

test "a bad ground row is refused by its line" {
  wrong_count = csv.ErrorKind.wrong_cell_count.message()
  (row, problem) = each(
    ("-1,3600", "line 3: distance_m is less than in the row before"),
    ("100001,3600", "line 3: distance_m has to be at most 100000"),
    ("5,-9999", "line 3: elevation_m has to be at least -9000"),
    ("5,tall", "line 3: elevation_m must be a number"),
    ("5,NaN", "line 3: elevation_m must be a number"),
    ("5,3600,5", "line 3: {wrong_count}"),
    ("5", "line 3: {wrong_count}"),
  )
  expect refusal(Files { ..good, ground: "{ground_header}0,3600\n{row}\n" })
    == "ground.csv: {problem}"
}

// Returns a level span of 60 m, whose ground is at 3,600 m up to 40 m and goes on with these rows.
fn with_last_ground(rows: Str) -> Files {
  Files {
    ground: "{ground_header}0,3600\n20,3600\n40,3600\n{rows}\n",
    roofs: roofs_header,
    pylons: "{pylons_header}A,0,3620\nB,60,3620\n",
    cases: "{cases_header}Full,400,11,1600,60,4\n",
  }
}

fn leap_refusal(line: Int, before: Str, after: Str) -> Text {
  "ground.csv: line {line}: elevation_m goes from {before} to {after}, which is more than 500 m "
    + "plus the distance between the two points. An empty cell marks missing data"
}

test "ground that leaps from the point before it is refused" {
  elevation = each("0", "36", "3079.999", "4120.001")
  expect refusal(with_last_ground("60,{elevation}")) == leap_refusal(5, "3600", elevation)
}

test "a leap is refused across a gap, whatever --max-gap is" {
  files = with_last_ground("50,\n60,0")
  expect refusal(files, Criteria { ..criteria, max_gap: each(25_000, 5_000) })
    == leap_refusal(6, "3600", "0")
}

test "a leap is refused beyond the stations" {
  expect refusal(with_last_ground("60,3600\n70,0")) == leap_refusal(6, "3600", "0")
  expect refusal(Files { ..good, ground: "{ground_header}-20,0\n-10,3600\n" })
    == leap_refusal(3, "0", "3600")
}

test "a cliff of 500 m plus the distance is kept" {
  (rows, closest) =
    each(("60,3614.5", "1.50 m"), ("60,3080", "15.29 m"), ("50,\n60,3080", "15.29 m"))
  design = read_design(with_last_ground(rows), criteria)
  expect words_after(design, "").starts_with("Closest surveyed: {closest}")
}

test "a bad roof is refused" {
  (roofs, problem) = each(
    ("{roofs_header}Shop,9,8,3610", "line 2: to_m is less than from_m"),
    ("{roofs_header}Shop,0,8,", "line 2: elevation_m is empty, but must be a number"),
    ("{roofs_header}Shop,0,8,12", "line 2: the roof is below the ground, which is at 3,600.00 m"),
    ("Shop,0,8,3610", "the first row has to name the column name"),
    ("", "the first row has to name the column name"),
  )
  expect refusal(Files { ..good, roofs }) == "roofs.csv: {problem}"
}

test "a roof's own figure is read like the other numbers" {
  (cell, figure) = each(
    ("", none),
    ("  ", none),
    ("0", Length.of(0)),
    (" 7 ", Length.of(7_000)),
    ("2.5986", Length.of(2_599)),
    ("100000", Length.of(100_000_000)),
  )
  roofs = each(
    "{figures_header}Shop,0,8,3610,{cell}\n",
    "name, min_clearance_m ,from_m,to_m,elevation_m\nShop,{cell},0,8,3610\n",
    "name,\"min_clearance_m\n\",from_m,to_m,elevation_m\nShop,{cell},0,8,3610\n",
  )
  expect read_design(Files { ..good, roofs }, criteria).survey.roofs[0].own_clearance == figure
}

test "a bad figure is refused" {
  (cell, problem) = each(
    ("-0.001", "has to be at least 0"),
    ("100000.001", "has to be at most 100000"),
    ("8 m", "must be a number"),
    ("NaN", "must be a number"),
  )
  expect refusal(Files { ..good, roofs: "{figures_header}Shop,0,8,3610,{cell}" })
    == "roofs.csv: line 2: min_clearance_m {problem}"
}

test "a misspelt header for the figures is ignored like any other column" {
  name = each("min_clearance", "Min_clearance_m", "min_\u{200b}clearance_m")
  roofs = "{roofs_header.trim()},{name}\nShop,0,8,3610,7\n"
  expect read_design(Files { ..good, roofs }, criteria).survey.roofs[0].own_clearance is none
}

test "a column that's there twice is refused, whatever space one of them has" {
  space = each(" ", "\u{a0}", "\u{202f}", "\u{200b}")
  roofs = "{figures_header.trim()},min_clearance_m{space}\nShop,0,8,3610,,7\n"
  expect refusal(Files { ..good, roofs }) == "roofs.csv: line 2: min_clearance_m  appears twice"
}

test "a column that's there twice is refused if both have a space" {
  roofs = "{figures_header.trim()} ,min_clearance_m\u{a0}\nShop,0,8,3610,,7\n"
  expect refusal(Files { ..good, roofs }) == "roofs.csv: line 1: two columns have the same name"
}

test "columns that aren't used may differ only in their spaces" {
  names = each("note,note ", "note,note\u{a0}", "note ,note\u{a0}", ",\u{200b}")
  roofs = "{roofs_header.trim()},{names}\nShop,0,8,3610,new,tall\n"
  expect refusal(Files { ..good, roofs }) == "accepted"
}

test "a buried roof is refused even if part of it is over unsurveyed ground" {
  // The survey runs from 0 m to 40 m, with a gap from 20 m to 30 m.
  (extent, lowest) =
    each(("30,41", "3,602.12"), ("-1,10", "3,600.00"), ("20,25", "3,601.50"), ("0,40", "3,600.00"))
  expect refusal(Files { ..good, roofs: "{roofs_header}Tower,{extent},28" })
    == "roofs.csv: line 2: the roof is below the ground, which is at {lowest} m"
}

test "a roof is kept if it's level with some ground, or has none under it" {
  row = each("30,41,3602.123", "21,29,28", "41,50,28")
  expect refusal(Files { ..good, roofs: "{roofs_header}Tower,{row}" }) == "accepted"
}

test "there may be no roofs, and one may be cut into the hillside" {
  expect refusal(Files { ..good, roofs: roofs_header }) == "accepted"
  expect refusal(Files { ..good, roofs: "{roofs_header}Shop,0,20,3601" }) == "accepted"
}

test "two ditto marks don't quote a row away" {
  problem = "line 3: a quoted cell has another row inside it"
  roofs = "{roofs_header}Shop,0,2,3610\n\",3,4,3690\n\",5,6,3610\n"
  expect refusal(Files { ..good, roofs }) == "roofs.csv: {problem}"
  ground = "distance_m;elevation_m;note\n0;3600;kerb\n10;3600;\"\n20;3690;\"\n"
  expect refusal(Files { ..good, ground }) == "ground.csv: {problem}"
}

test "stray quotes don't hide a row in the header, or a row that's a cell short" {
  (rest, line) = each(
    (",\"note\nMast,3,3,3690,pipe 2\"\nShop,0,2,3610,\n", 1),
    (",note,by\nShop,0,2,3610,new,\"\nMast,3,3,3690,\"\n", 2),
  )
  expect refusal(Files { ..good, roofs: "{roofs_header.trim()}{rest}" })
    == "roofs.csv: line {line}: a quoted cell has another row inside it"
}

test "a quoted cell may have separators, or a second line" {
  name = each("Shop, bar, inn, and flat", "Shop,\nwith a flat")
  roofs = "{roofs_header}\"{name}\",0,2,3610\n"
  expect read_design(Files { ..good, roofs }, criteria).survey.roofs[0].name == name
}

test "a note and its heading may each have a second line" {
  header = "name,\"site\nnote\",from_m,to_m,elevation_m,by\n"
  roofs = "{header}Shop,\"seen on\n3 May\",0,2,3610,\"Ana,\nand crew 2\"\n"
  expect read_design(Files { ..good, roofs }, criteria).survey.roofs.size == 1
}

test "bad pylons are refused" {
  (rows, problem) = each(
    ("A,0,3620", "a line needs two stations"),
    ("A,0,3620\nB,0,3630", "line 3: distance_m has to be more than in the row before"),
    ("A,0,3620\n,9,3630", "line 3: the pylon has no name"),
  )
  expect refusal(Files { ..good, pylons: "{pylons_header}{rows}" }) == "pylons.csv: {problem}"
}

test "bad cases are refused" {
  (rows, problem) = each(
    ("", "there are no cases"),
    (",450,10,1650,60,4", "line 2: the case has no name"),
    ("A,450,10,1650,60,4\nA,400,10,1650,60,4", "line 3: an earlier case has the same name"),
    ("A,0,10,1650,60,4", "line 2: tension_kn has to be at least 0.001"),
    ("A,450,10,-1,60,4", "line 2: cabin_kg has to be at least 0"),
    ("A,450,10,1650,0,4", "line 2: spacing_m has to be at least 0.001"),
    ("A,0.001,10,1650,60,4", "in the case A, the span after Bottom sags by more than 100 km"),
  )
  expect refusal(Files { ..good, cases: "{cases_header}{rows}" }) == "cases.csv: {problem}"
}

// Returns the sample, with this cell for the weight of its full cabins, which is on line 3.
fn sample_with_cabin(cell: Str, uses_semicolons: Bool = false) -> Files {
  text = sample_files().cases.replace("Full cabins,400,11,1600,", "Full cabins,400,11,CELL,")
  cases = if uses_semicolons { text.replace(",", ";").replace(".", ",") } else { text }
  Files { ..sample_files(), cases: cases.replace("CELL", cell) }
}

test "a cabin that's too light to be in kilograms is refused" {
  (cell, uses_semicolons) =
    each(("1.600", false), ("49.999", false), ("0.001", false), ("1,600", true))
  expect refusal(sample_with_cabin(cell, uses_semicolons))
    == "cases.csv: line 3: cabin_kg is in kilograms, and has to be at least 50, or 0 for a bare rope"
}

test "a cabin of 50 kg and a bare rope are kept" {
  design = read_design(sample_with_cabin(each("50", "0")), criteria)
  expect words_after(design, "").contains("6 tight spots")
}

test "a cabin's weight is rounded to a gram before its limit is applied" {
  design = read_design(sample_with_cabin(each("49.9996", "0.0004")), criteria)
  expect words_after(design, "").contains("6 tight spots")
  expect refusal(sample_with_cabin(each("49.9994", "0.0006"))).starts_with("cases.csv: line 3: ")
}

test "no text makes it panic" (rows: Text) {
  _ = refusal(Files { ..good, ground: "{ground_header}{rows}" })
  _ = refusal(Files { ..good, roofs: rows })
}

// Returns a row of numbers that are given in thousandths.
fn cells(numbers: [Int]) -> List<Text> { numbers.map(number => (F64(number) / 1000.0).to_fixed(3)) }

// Returns the rows of ground.csv, roofs.csv, pylons.csv and cases.csv, without their headers.
fn tables_of(line: Line, survey: Survey) -> List<List<List<Text>>> {
  var ground = List<List<Text>>()
  for point in survey.ground {
    if point.follows_break { ground.push(cells([point.at]) + [""]) }
    ground.push(cells([point.at, point.level]))
  }

  [
    ground,
    survey.roofs.map(roof => {
      figure: List<Text> = if roof.own_clearance is some(own) { cells([own]) } else { [""] }
      [roof.name] + cells([roof.extent.from, roof.extent.to, roof.top]) + figure
    }),
    line.pylons.map(pylon => [pylon.name] + cells([pylon.at, pylon.rope])),
    line.cases.map(case => {
      weights = [case.rope_grams_per_metre, case.cabin_grams]
      [case.name] + cells([case.tension_newtons] + weights + [case.spacing, case.drop])
    }),
  ]
}

fn files_of(tables: [List<List<Text>>], uses_semicolons: Bool) -> Files {
  headers = [ground_header, figures_header, pylons_header, cases_header]
  texts = List.filled_by(4, file => {
    text = headers[file] + tables[file].map(row => row.join(",") + "\n").join("")
    if uses_semicolons { text.replace(",", ";").replace(".", ",") } else { text }
  })

  Files { ground: texts[0], roofs: texts[1], pylons: texts[2], cases: texts[3] }
}

// A buried roof would be refused.
fn without_buried_roofs(survey: Survey) -> Survey {
  roofs =
    survey.roofs.filter(roof => roof.top >= (survey.ground_levels(roof.extent)?.low else roof.top))
  Survey(survey.ground, roofs, survey.max_gap)
}

test "a design that's written out is read back with every row" (seed: u64, uses_semicolons: Bool) {
  var rng = random.new(seed)
  design = any_design(edit rng)
  survey = without_buried_roofs(design.survey)
  loaded = read_design(files_of(tables_of(design.line, survey), uses_semicolons), criteria)
  expect loaded.line == design.line and loaded.survey == survey
}

test "no kind of space around a column's name changes a design" (seed: u64, uses_semicolons: Bool) {
  var rng = random.new(seed)
  design = any_design(edit rng)
  survey = without_buried_roofs(design.survey)
  unspaced = files_of(tables_of(design.line, survey), uses_semicolons)
  separator: Ascii = if uses_semicolons { ';' } else { ',' }
  files = Files {
    ground: with_spaced_header(edit rng, unspaced.ground, separator),
    roofs: with_spaced_header(edit rng, unspaced.roofs, separator),
    pylons: with_spaced_header(edit rng, unspaced.pylons, separator),
    cases: with_spaced_header(edit rng, unspaced.cases, separator),
  }

  loaded = read_design(files, criteria)
  expect loaded.line == design.line and loaded.survey == survey
}

test "a bad number anywhere is refused by its file and line" (seed: u64, uses_semicolons: Bool) {
  var rng = random.new(seed)
  design = any_design(edit rng)
  var tables = tables_of(design.line, without_buried_roofs(design.survey))
  file = rng.below(4)
  if tables[file].is_empty() { return }
  row = rng.below(tables[file].size)
  column = rng.between(if file == 0 { 0 } else { 1 }, tables[file][row].size - 1)
  tables[file][row][column] = ["12 m", "?", "-", "NaN", "inf", "-1e30", "1,2,3"][rng.below(7)]
  name = ["ground", "roofs", "pylons", "cases"][file]
  expect refusal(files_of(tables, uses_semicolons)).starts_with("{name}.csv: line {row + 2}: ")
}

test "ground opens unless it leaps, and then the first leap is named" (
  seed: u64,
  uses_semicolons: Bool,
) {
  var rng = random.new(seed)
  var rows = List<List<Text>>(), first_leap: Int? = none
  var at = rng.between(-90_000, 90_000), level = rng.between(-4_000_000, 4_000_000)
  rows.push(cells([at, level]))
  for _ in 0..rng.between(1, 6) {
    // A step of 0 is a wall.
    step = rng.below([1, 25_000, 200_000][rng.below(3)])
    if rng.chance(0.3) { rows.push(cells([at + rng.between(0, step)]) + [""]) }
    excess = [0, 0, -1, -rng.below(500_000), 1, rng.below(100_000) + 1][rng.below(6)]
    at += step
    level += [1, -1][rng.below(2)] * (500_000 + step + excess)
    rows.push(cells([at, level]))
    if excess > 0 and first_leap is none { first_leap = rows.size + 1 }
  }

  ground = files_of([rows, [], [], []], uses_semicolons).ground
  answer = refusal(
    Files { ..with_last_ground(""), ground },
    Criteria { ..criteria, max_gap: rng.below(99_000) },
  )
  match first_leap {
    some(line) => expect answer.starts_with("ground.csv: line {line}: elevation_m goes from ")
    none => expect answer == "accepted"
  }
}

test "wherever stray quotes fall, a file is refused or has a roof for every line" (seed: u64) {
  var rng = random.new(seed)
  for _ in 0..50 {
    count = rng.between(1, 3)
    var rows: List<List<Text>> = [["name", "from_m", "to_m", "elevation_m", "note", "by"]]
    for _ in 0..count {
      rows.push(["Mast"] + cells([3_000, 3_000, 3_690_000]) + List.filled(rng.below(3), "new"))
    }

    for _ in 0..2 {
      edit row = rows[rng.below(rows.size)]
      edit cell = row[rng.below(row.size)]
      cell = ["\"", "\"{cell}", "{cell}\""][rng.below(3)]
    }

    text = rows.map(row => row.join(",") + "\n").join("")
    roofs = if rng.chance(0.5) { text.replace(",", ";").replace(".", ",") } else { text }
    loaded = read_design(Files { ..good, roofs }, criteria) catch _ { continue }
    expect loaded.survey.roofs.size == count
  }
}
