// The proofs stop before anything is drawn. These tests read the finished screen as a designer
// would, for any design, window and zoom, and compare it with what the proved functions say.
import random
import extra/tui { Color, Run }
import ./chart { gutter }
import ./counts { points_in_stretch }
import ./design { Design }
import ./designs { any_design }
import ./geometry { Edge }
import ./line { Line }
import ./profile { Assessment, Profile, Reading, Verdict }
import ./rope { LoadCase }
import ./survey { Roof, Survey }
import ./units { Stretch, exact_metres, metres }
import ./viewer { Viewer, any_trial_keys, end, home, strip, strip_row, unwrapped }
import ./viewport { Viewport }

data Screen {
  design: Design,
  profile: Profile,
  view: Viewport,
  selection: Stretch,
  text: Text,
  lines: List<Text>,
  runs: List<List<Run>>,
}

fn any_screen(seed: u64) -> Screen {
  var rng = random.new(seed)
  design = any_design(edit rng)
  any_screen_of(design, edit rng)
}

fn any_size(edit rng: random.Rng) -> (Int, Int) { (rng.between(40, 160), rng.between(18, 50)) }

fn any_screen_of(design: Design, edit rng: random.Rng) -> Screen {
  size = any_size(edit rng)
  var viewer = Viewer(design, size)
  route = design.line.extent()
  viewer.editor.app.go_to(rng.between(route.from, route.to))
  zoom = "0" + "+".repeat(rng.below([3, 12][rng.below(2)]))
  moves = ["", "n", "u", "g", "p", "mL", "mn-"][rng.below(7)]
  Screen.after(edit viewer, zoom + moves)
}

fn Screen.after(edit viewer: Viewer, keys: Str) -> Screen {
  frame = viewer.frame_after(keys)
  lines = frame.text().lines().map(line => line.pad_end(frame.columns))
  width = frame.columns - gutter
  Screen {
    design: viewer.editor.trial.design(),
    profile: viewer.editor.trial.review.profile,
    view: viewer.editor.app.viewport(width),
    selection: viewer.editor.app.selection(width),
    text: lines.join("\n"),
    lines,
    runs: frame.runs(),
  }
}

// The picture's rows from the bottom up, without their labels. The lowest starts at `bottom`, and
// each is `step` tall.
data Picture { rows: List<List<Char>>, bottom: Int, step: Int }

// The scale is read from the labels, which are at the middles of their rows.
fn Screen.picture(self) -> Picture {
  lines = @lines.filter(line => line.char_list()[gutter - 1] is '│' | '┤').reversed()
  var labels = List<(Int, Int)>()
  for row, line in lines {
    (label, some(_)) = line.cut_text("m┤") else continue
    labels.push((row, (label.trim().to_int() else panic("it's a number")) * 1000))
  }

  step = (labels[1].1 - labels[0].1) / (labels[1].0 - labels[0].0)
  bottom = labels[0].1 - labels[0].0 * step - step / 2
  for (row, level) in labels { expect level == bottom + row * step + step / 2 }
  Picture { rows: lines.map(line => copy line.char_list()[gutter..]), bottom, step }
}

// Returns the row of braille dots that has this elevation. There are four in a row of the picture.
fn Picture.dot_at(self, level: Int) -> Int { ((level - @bottom) * 4).floor_div(@step) }

fn Picture.row_at(self, level: Int) -> Int { @dot_at(level).floor_div(4) }

// Braille numbers its dots 1, 2, 3, 7 down the left side and 4, 5, 6, 8 down the right.
fn Picture.is_lit(self, column: Int, side: Int, dot: Int) -> Bool {
  pattern = Int(@rows[dot / 4][column]) - 0x2800
  number = [[7, 3, 2, 1], [8, 6, 5, 4]][side][dot % 4]
  0 <= pattern < 256 and pattern / Int(2).pow(number - 1) % 2 == 1
}

// Returns the elevation of each case's floor at the ends of the stretch, and at places in between.
fn floors_in(design: Design, within: Stretch) -> List<Int> {
  var levels = List<Int>()
  for span in design.line.spans {
    part = span.extent.overlap(within) else continue
    for floor in span.floors {
      for fifth in 0..=5 {
        levels.push(floor.level(part.from + part.length() * fifth / 5))
      }
    }
  }

  levels
}

test "the drawn band takes in every case's floor, and goes no lower" (seed: u64) {
  screen = any_screen(seed)
  (design, picture) = (screen.design, screen.picture())
  for column in 0..screen.view.columns {
    cell = screen.view.cell(column)
    middle = cell.from + cell.length() / 2

    // Only the top of a roof may be drawn over the band.
    roof_rows = design.survey.roofs
      .filter(roof => roof.extent.overlap(cell) is not none)
      .map(roof => picture.row_at(roof.top))
    for side, half in [Stretch { ..cell, to: middle }, Stretch { ..cell, from: middle }] {
      lowest = design.line.closest(Edge.flat(half, 0), half) else panic("it's under the line")
      for level in floors_in(design, half) + [lowest.clearance] {
        expect picture.is_lit(column, side, picture.dot_at(level))
          or (roof_rows.has(picture.row_at(level))
            and "╻┃▁▂▃▄▅▆▇█".char_list().has(picture.rows[picture.row_at(level)][column]))
      }

      for dot in 0..picture.dot_at(lowest.clearance) {
        expect not picture.is_lit(column, side, dot)
      }
    }
  }
}

test "each roof is marked in all of its columns, and no other column is" (seed: u64) {
  screen = any_screen(seed)
  (picture, marks) = (screen.picture(), strip(screen.text, "roofs").char_list())
  for column in 0..screen.view.columns {
    cell = screen.view.cell(column)
    roofs = screen.design.survey.roofs.filter(roof => roof.extent.overlap(cell) is not none)
    has_narrow = roofs.any(roof => roof.extent.length() < screen.view.scale)
    expect marks[column] == if has_narrow { '▲' } else if roofs.is_empty() { ' ' } else { '▬' }

    // No sky shows through a roof or the ground.
    tops = roofs.map(roof => roof.top)
      + [screen.design.survey.ground_levels(cell)?.high else picture.bottom]
    for top in tops {
      for row in 0..picture.row_at(top) {
        expect picture.rows[row][column] is not ' ' | '┊' | '\u{2571}'
      }
    }
  }
}

// These are written out as README.md gives them, and not taken from the program.
table legend(verdict: Verdict) -> (Char, Str) {
  :clear      => ('─', "CLEAR")
  :unsurveyed => ('?', "UNSURVEYED")
  :tight      => ('!', "TIGHT")
  :strikes    => ('X', "STRIKES")
}

test "the strips have each column's verdict, and none over a gap is clear" (seed: u64) {
  screen = any_screen(seed)
  (design, profile, route) = (screen.design, screen.profile, screen.view.route)
  (checks, overview) =
    (strip(screen.text, "check").char_list(), strip(screen.text, "route").char_list())
  gaps = design.survey.gaps(route)
  for column in 0..screen.view.columns {
    cell = screen.view.cell(column)
    expect checks[column] == legend(profile.assess(cell).verdict).0
    if gaps.any(gap => gap.from <= cell.to and cell.from < gap.to) { expect checks[column] != '─' }
  }

  whole = Viewport.whole(route, overview.size)
  for column in 0..whole.columns {
    cell = whole.cell(column)
    verdict = profile.assess(cell).verdict
    has_uplift = design.line.lifted_pylons().any(number => cell.has(design.line.pylons[number].at))
    expect overview[column]
      == if has_uplift and verdict is :clear { '↑' } else { legend(verdict).0 }
  }
}

table band_colour(verdict: Verdict) -> Color {
  :clear      => :cyan
  :unsurveyed => :magenta
  :tight      => :yellow
  :strikes    => :red
}

test "the band has the colour of each column's verdict" (seed: u64) {
  screen = any_screen(seed)
  for row in screen.runs {
    var column = -gutter
    for run in row {
      for symbol in run.text.chars {
        // Dots that are dim are the rope's.
        if symbol is '⠁'..='⣿' and not run.style.dim {
          verdict = screen.profile.assess(screen.view.cell(column)).verdict
          expect run.style.color == band_colour(verdict)
        }

        column += 1
      }
    }
  }
}

test "a column has an arrow exactly when it has a pylon with uplift" (seed: u64) {
  screen = any_screen(seed)
  (line, picture) = (screen.design.line, screen.picture())
  for column in 0..screen.view.columns {
    cell = screen.view.cell(column)
    expect picture.rows.any(row => row[column] == '↑')
      == line.lifted_pylons().any(number => cell.has(line.pylons[number].at))
  }
}

fn clearance_text(design: Design, reading: Reading) -> Text {
  centimetres = (F64(reading.approach.clearance) / 10.0).floor()
  "{(centimetres / 100.0).to_fixed(2)} m, worst case Case {reading.approach.case}"
}

fn own_figure(design: Design, reading: Reading) -> Int? {
  design.survey.roof(reading.point)?.own_clearance
}

// This ends in a space, so that it can't match a text that goes on to give a figure.
fn clearance_and_figure(design: Design, reading: Reading) -> Text {
  needs = own_figure(design, reading).map(own => ", needs {exact_metres(own)}") else ""
  "{clearance_text(design, reading)}{needs} "
}

test "the heading and the readout give the least clearance, rounded down, with case and figure" (
  seed: u64,
) {
  screen = any_screen(seed)
  (design, profile, words) = (screen.design, screen.profile, unwrapped(screen.text))
  if profile.closest(screen.view.route) is some(reading) {
    figure = exact_metres(own_figure(design, reading) else design.usual_clearance)
    expect words.starts_with("Closest surveyed: {clearance_text(design, reading)} · needs {figure}")
  }

  found = profile.assess(screen.selection)
  expected = match found.readings.closest {
    some(reading) if found.is_surveyed => clearance_and_figure(design, reading)
    some(reading) => "at most {clearance_and_figure(design, reading)}"
    none => "The clearance here isn't"
  }

  expect words.contains(" {legend(found.verdict).1} {expected}")
}

// Returns the columns that are in reverse video in the `check` strip.
fn Screen.highlighted(self) -> List<Int> {
  row = strip_row(@text, "check")
  is_reversed = @runs[row].flat_map(run => List.filled(run.text.char_count(), run.style.reverse))
  List.filled_by(@view.columns, column => column).filter(column => is_reversed[gutter + column])
}

test "after any zoom or resize, a measurement is that of the highlighted columns" (seed: u64) {
  var rng = random.new(seed)
  design = any_design(edit rng)
  route = design.line.extent()
  var viewer = Viewer(design, any_size(edit rng))
  viewer.editor.app.go_to(rng.between(route.from, route.to))
  moves = ["h", "l"][rng.below(2)].repeat(rng.below(9))
  _ = viewer.press("0{"+".repeat(rng.below(4))}m{moves}")
  if rng.chance(0.5) { viewer.session.resize((rng.between(90, 160), 24)) }
  screen = Screen.after(edit viewer, ["", "0", "-", "--", "+"][rng.below(5)])
  (words, columns) = (unwrapped(screen.text), screen.highlighted())
  cells = columns.map(column => screen.view.cell(column))

  // The columns that are out of view can't be read.
  if not screen.view.extent().contains(screen.selection) { return }
  (from, to) = (cells[0].from, cells[cells.size - 1].to)
  points = cells.sum(cell => points_in_stretch(design.survey, cell, route))
  extent =
    "Measuring {metres(to + 1 - from)}: {metres(from)} to {metres(to)} · {points} survey point"
  shown = screen.lines.first_where(line => line.starts_with("Measuring")) else panic("it's on")
  expect extent.starts_with(shown.trim_end().trim_suffix("…").trim_suffix("s"))

  symbols = columns.map(column => strip(screen.text, "check").char_list()[column])
  worst = Verdict.all.last_where(verdict => symbols.has(legend(verdict).0)) else panic("it has one")
  least = cells.filter_map(cell => screen.profile.closest(cell)?.approach.clearance).min() else {
    expect words.contains(" UNSURVEYED The clearance here isn't")
    return
  }

  limit = if cells.all(cell => screen.profile.assess(cell).is_surveyed) { "" } else { "at most " }
  expect words.contains(" {legend(worst).1} {limit}{metres(least)}, worst case")
}

test "measuring from station to station counts what the heading has under the line" (seed: u64) {
  var rng = random.new(seed)
  design = any_design(edit rng)
  route = design.line.extent()

  // These start or end at a station, a millimetre from one, or further off.
  canopies = List.filled_by(6, number => {
    station = [route.from, route.to][number % 2]
    (a, b) = ([-6_000, -1, 0, 1][rng.below(4)], [-1, 0, 1, 8_000][rng.below(4)])
    Roof {
      name: "Canopy",
      extent: Stretch { from: station + min(a, b), to: station + max(a, b) },
      top: 0,
    }
  })

  survey = Survey(design.survey.ground, design.survey.roofs + canopies, design.survey.max_gap)
  var viewer =
    Viewer(Design(design.line, survey, design.usual_clearance), (rng.between(90, 160), 24))
  keys = ["{home}m{end}", "{end}m{home}"][rng.below(2)]
  words = viewer.press("0{"+".repeat(rng.below(8))}{keys}{["", "-", "0", "+"][rng.below(4)]}")
  tally = viewer.editor.trial.review.tally
  expect words.contains(": {tally.passing} pass, {tally.failing} too close")
  expect words.contains(" m · {tally.passing + tally.failing} survey point")
}

// Returns what has to follow "Too close: ", or none if there should be no such line.
fn too_close_text(design: Design, found: Assessment) -> Text? {
  closest = try found.readings.closest
  if closest.approach.clearance < (own_figure(design, closest) else design.usual_clearance) {
    return none
  }

  worst = try found.readings.too_close
  obstacle = design.survey.roof(worst.point)?.name else "the ground"
  "{clearance_and_figure(design, worst).trim()}, over {obstacle} "
}

test "what's too close is named exactly when the closest thing has enough" (seed: u64) {
  var rng = random.new(seed)
  design = any_design(edit rng)
  columns = rng.between(40, 100)
  var viewer = Viewer(design, (columns, 36))
  keys = ["{home}m{end}", "0n", "mn", "e"][rng.below(4)]
  words = viewer.press(keys)
  profile = Profile(design)
  found = match viewer.editor.held {
    some(number) => profile.assess_spans(number)
    none => profile.assess(viewer.editor.app.selection(columns - gutter))
  }

  match too_close_text(design, found) {
    some(text) => expect words.contains("Too close: {text}")
    none => expect not words.contains("Too close")
  }
}

test "every clearance and load comes with the whole of its case's name" (seed: u64) {
  var rng = random.new(seed)
  design = any_design(edit rng)
  prefix = "long ".repeat(rng.below(13))
  cases = design.line.cases.map(case => LoadCase { ..case, name: prefix + case.name })
  renamed = Design { ..design, line: Line(design.line.pylons, cases) }
  screen = any_screen_of(renamed, edit rng)
  words = unwrapped(screen.text)
  expect screen.lines.size < 24 or not words.starts_with("The window")

  // The forces count too, since a cut could take all of the words that name their case.
  named = cases.sum(case => words.count(", worst case {case.name}"))
  expect named == words.count(" m, w") + words.count(" is pulled ") + words.count(" is pressed ")
}

test "the readout's place and elevations are those of its clearance" (seed: u64) {
  screen = any_screen(seed)
  (line, survey) = (screen.design.line, screen.design.survey)
  reading = screen.profile.closest(screen.selection) else return
  (at, span) = (reading.approach.at, reading.approach.span)
  obstacle = survey.roof(reading.point)?.name else "the ground"
  ends = "{line.pylons[span].name}–{line.pylons[span + 1].name}"
  here = Stretch.point(at)
  floor = line.closest(Edge.flat(here, 0), here)?.clearance else panic("it's under the line")
  top = survey.edge(reading.point).level(at)

  // A narrow window may cut these short.
  for (start, rest) in [
    ("over {obstacle} at ", "{metres(at)}, span {ends}"),
    ("Elevation of the cabin floor ", "{metres(floor)}, of what's below it {metres(top)}"),
  ] {
    for row in screen.lines {
      shown = row.trim_end().cut_text(start).1 else continue
      expect shown == rest or (shown.strip_suffix("…") is some(part) and rest.starts_with(part))
    }
  }
}

test "a pylon's load comes with the case that presses on it least" (seed: u64) {
  screen = any_screen(seed)
  (line, words) = (screen.design.line, unwrapped(screen.text))
  for number, pylon in line.pylons {
    load = line.least_load(number) else continue
    remark = words.cut_text("{pylon.name} is ").1 else continue
    expect remark.starts_with("pulled UP") == line.is_lifted(number)
    expect remark.contains("kN, worst case Case {load.case}")
  }
}

test "a held pylon's spans and loads are the trial's, each with its case" (seed: u64) {
  var rng = random.new(seed)
  design = any_design(edit rng)
  var viewer = Viewer(design, (rng.between(40, 100), 36))
  words = viewer.press(any_trial_keys(edit rng))
  number = viewer.editor.held else return
  line = Line(viewer.editor.trial.line().pylons, design.line.cases)
  profile = Profile(Design { ..design, line })
  expect viewer.editor.app.cursor == line.pylons[number].at

  found = profile.assess_spans(number)
  limit = if found.is_surveyed { "" } else { "at most " }
  expected = found.readings.closest.map(reading => limit + clearance_and_figure(design, reading))
    else "The clearance here isn't"
  expect words.contains("Its spans: {legend(found.verdict).1} {expected}")

  for near in number - 1..=number + 1 {
    load = line.least_load(near) else continue
    force = ((load.newtons / 100.0).floor() / 10.0).abs().to_fixed(1)
    way = if line.is_lifted(near) { "pulled UP by" } else { "pressed down by at least" }
    expect words.contains(
      "{line.pylons[near].name} is {way} {force} kN, worst case Case {load.case}"
    )
  }
}
