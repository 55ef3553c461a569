// A Session runs the view with no terminal.
import random
import ./design { Design }
import ./designs { any_design }
import ./findings { Kind }
import ./fixtures { plain, pylons, roof, sagging, two_spans }
import ./line { Line }
import ./load
import ./review { Review }
import ./rope { LoadCase, Pylon }
import ./samples { open, sample, sample_files }
import ./survey { GroundPoint, Roof, Survey }
import ./units { Length, Stretch }
import ./viewer {
  Viewer, any_trial_keys, down, end, enter, escape, home, page_down, page_up, strip, text_after,
}

// A mast that's too tall, a low house, and no survey from 250 m to 330 m.
fn town() -> Design {
  two_spans(plain(0, 250) + plain(330, 400), [roof("Mast", 100, 100, 33), roof("House", 20, 40, 6)])
}

test "it opens at the closest place, and names the worst case" {
  screen = text_after(town(), "")
  expect screen.contains("Closest surveyed: 3.00 m, worst case Full · needs 5.00 m")
  expect screen.contains("36 survey points: 35 pass, 1 too close, 0 beyond the stations")
  expect screen.contains(" TIGHT  3.00 m, worst case Full")
  expect screen.contains("over Mast at 100.00 m, span P1–P2")
}

test "the cursor pans a column at a time, and stops at the stations" {
  expect text_after(town(), "l").contains("Cursor: 105.00 m to 109.99 m · 0 survey points")
  expect text_after(town(), "l").contains(" CLEAR  36.02 m, worst case Full")
  expect text_after(town(), "HHh").contains("Cursor: 0.00 m to 4.99 m · 1 survey point")
  expect text_after(town(), "{end}l").contains("Cursor: 400.00 m to 400.00 m")
}

test "PgUp and PgDn move half a screen" {
  var viewer = Viewer(sample())
  expect viewer.press(home + page_down).contains("Cursor: 180.00 m to 184.99 m")
  expect viewer.press(page_down).contains("Cursor: 360.00 m to 364.99 m")
  expect viewer.press(page_up).contains("Cursor: 180.00 m to 184.99 m")
  expect viewer.press(end + page_up).contains("Cursor: 1,720.00 m to 1,724.99 m")
}

test "zooming keeps the cursor's place" {
  expect text_after(town(), "++").contains("Cursor: 100.00 m to 100.99 m · 2 survey points")
  expect text_after(town(), each("0", "-----", "+++++++++++++", "0+")).contains("over Mast")
}

test "unsurveyed ground has no clearance" {
  screen = text_after(town(), "L")
  expect screen.contains(" UNSURVEYED  The clearance here isn't known.")
  expect screen.contains("its points are over 25.00 m apart")
  expect not screen.contains("CLEAR")
}

test "with no survey at all, the whole route is one gap" {
  files = load.Files {
    ..sample_files(),
    ground: "distance_m,elevation_m\n",
    roofs: "name,from_m,to_m,elevation_m\n",
  }

  var viewer = Viewer(open(files, usual_clearance: 3_000))
  opening = viewer.press("")
  expect opening.contains("Nothing under the line was surveyed · needs 3.00 m")
  expect opening.contains("0 tight spots · 3 pylons with uplift · 1 survey gap")
  expect opening.contains("Cursor: 0.00 m") and viewer.press("c") == opening
  expect viewer.press("g").contains("1 of 1: 1,900.00 m unsurveyed, from 0.00 m to 1,900.00 m")
}

test "a window that's too small says so" {
  expect text_after(town(), "l", (39, 24)).contains("The window has to be")
}

test "the strips mark roofs, tight spots and gaps" {
  screen = text_after(town(), "0", (47, 24))
  expect screen.contains("roofs   ▬▬▬     ▲")
  expect strip(screen, "check") == "─────────!──────────────?????????───────"
  expect strip(screen, "route") == strip(screen, "check")
  expect screen.contains("metres ╵0                 ╵200")
}

type Position = Int where 0 <= it <= 400_000
type ScreenWidth = Int where 40 <= it <= 200
type Zooms = Int where 0 <= it <= 10

test "a wire with no width is marked at any zoom" (at: Position, width: ScreenWidth, zooms: Zooms) {
  wire = Roof { name: "Wire", extent: Stretch.point(at), top: 47_000 }
  screen = text_after(two_spans(plain(0, 400), [wire]), "0" + "+".repeat(zooms), (width, 20))
  expect strip(screen, "roofs").trim() == "▲"
  expect strip(screen, "check").count("X") == 1 and strip(screen, "route").count("X") == 1
}

test "a gap of 2 mm is never drawn as clear" (at: Position, width: ScreenWidth) {
  from = min(at, 399_998)
  var points = plain(0, 400).filter(point => point.at < from or point.at > from + 2)
  points.push(GroundPoint { at: from, level: 0 })
  points.push(GroundPoint { at: from + 2, level: 0, follows_break: true })
  screen = text_after(two_spans(points, []), "0", (width, 20))
  expect strip(screen, "check").contains("?") and strip(screen, "route").contains("?")
}

test "a lone ground point at the far station doesn't make its column clear" {
  screen = text_after(two_spans(plain(0, 200) + plain(400, 400), []), end)
  expect strip(screen, "check").ends_with("???")
  expect screen.contains(" UNSURVEYED  at most 46.00 m")
}

test "a gap of 1 mm on the edge between two columns isn't clear" {
  var points = plain(0, 400)
  points[10].follows_break = true
  points.push(GroundPoint { at: 99_999, level: 0 })
  screen = text_after(two_spans(points, []), "g")
  expect strip(screen, "check").count("?") == 1 and screen.contains(" UNSURVEYED ")
}

test "n and N visit every tight spot and go round, even where two share a position" {
  roofs: List<Roof> = [roof("A", 100, 100, 34), roof("B", 100, 100, 33), roof("C", 300, 300, 32)]
  (keys, expected) = each(
    ("{home}n", "1 of 3: 2.00 m, worst case Full, over A"),
    ("{home}nn", "2 of 3: 3.00 m, worst case Full, over B"),
    ("{home}nnn", "3 of 3: 4.00 m, worst case Full, over C"),
    ("{home}nnnn", "1 of 3"),
    ("N", "3 of 3"),
    ("NN", "2 of 3"),
    ("NNN", "1 of 3"),
    ("nc", "over A at 100.00 m"),
  )
  expect text_after(two_spans(plain(0, 400), roofs), keys).contains(expected)
}

test "a jump from the closest place passes over the tight spot that's there" {
  var viewer = Viewer(sample())
  expect viewer.press("").contains("over Radio mast")
  expect viewer.press("n")
    .contains("1 of 6: 2.59 m, worst case Full and slack, over Colegio Ayacucho")
  previous = viewer.press("cN")
  expect previous.contains("5 of 6: ") and previous.contains("slack, over Los Andes 254")
}

test "a jump that finds nothing doesn't make the next one skip a tight spot" {
  roofs: List<Roof> = [roof("A", 90, 110, 34), roof("B", 95, 105, 33), roof("C", 300, 300, 32)]
  expect text_after(two_spans(plain(0, 400), roofs), "{home}nun").contains("2 of 3")
}

fn valley() -> Design {
  line = Line(pylons([(0, 80), (200, 50), (400, 80)]), [sagging("Slack", 10), sagging("Taut", 1)])
  Design(line, Survey(plain(0, 400), [], 25_000), 5_000)
}

test "u goes to a pylon that's pulled upward, and names the case" {
  screen = text_after(valley(), "u")
  expect screen.contains("0 tight spots · 1 pylon with uplift · 0 survey gaps")
  expect screen.contains("1 of 1: P2 is pulled UP by 125.7 kN, worst case Taut")
  expect screen.contains("Cursor: 200.00 m") and screen.contains("↑P2")
  expect strip(screen, "route").count("↑") == 1
}

// Returns the columns of the picture that have an arrow.
fn arrows_in_picture(screen: Str) -> List<Int> {
  var arrows = List<Int>()
  for line in screen.lines().filter(line => line.contains("│") or line.contains("┤")) {
    for index, symbol in line.char_list() {
      if symbol == '↑' { arrows.push_unique(index - chart.gutter) }
    }
  }

  arrows.sorted()
}

test "a pylon with uplift has its arrow when its name is crowded out, over unsurveyed ground" {
  var towers = pylons([(0, 3700), (195, 3650), (200, 3640), (400, 3700)])
  towers[1].name = "Tower four"
  case = LoadCase {
    name: "Full",
    tension_newtons: 400_000,
    rope_grams_per_metre: 11_000,
    cabin_grams: 1_600_000,
    spacing: 60_000,
    drop: 4_000,
  }

  screen = text_after(Design(Line(towers, [case]), Survey([], [], 25_000), 5_000), "0", (100, 24))
  expect screen.contains("1 pylon with uplift")
  expect arrows_in_picture(screen) == [46]
}

test "a name with no room to the right of its arrow goes to the left" {
  var towers = pylons([(0, 80), (390, 50), (400, 80)])
  towers[1].name = "Last tower"
  line = Line(towers, [sagging("Taut", 1)])
  screen = text_after(Design(line, Survey([], [], 25_000), 5_000), "0", (47, 24))
  expect screen.contains("Last tower↑") and arrows_in_picture(screen) == [38]
}

test "n, u and g each visit all of their findings in turn, and the capitals go back" (seed: u64) {
  var rng = random.new(seed)
  review = Review(any_design(edit rng))
  (key, kind) = [("n", Kind.tight), ("u", Kind.uplift), ("g", Kind.gap)][rng.below(3)]
  expected = review.findings.filter(finding => finding.kind() == kind)
  is_backward = rng.chance(0.5)
  var viewer = Viewer(review.design(), (120, 18)), numbers = List<Int>()
  for _ in expected {
    frame = viewer.frame_after(if is_backward { key.upper_ascii() } else { key })
    remark = frame.text().lines()[16]
    number = remark.cut_text(" of {expected.size}: ").0.to_int() else panic("it shows {remark}")
    expect viewer.editor.app.cursor == expected[number - 1].at
    if numbers.last() is some(previous) {
      expect (number - previous - if is_backward { -1 } else { 1 }) % expected.size == 0
    }

    numbers.push(number)
  }

  expect Set.of(numbers).size == expected.size
}

test "g goes to a gap" {
  expect text_after(town(), "g").contains("1 of 1: 80.00 m unsurveyed, from 250.00 m to 330.00 m")
}

test "p and P go from pylon to pylon" {
  expect text_after(town(), "p").contains("P2 is pressed down by at least 19.6 kN")
  expect text_after(town(), "ppp").contains("P3 is a station")
  expect text_after(town(), "P").contains("P1 is a station")
}

test "a jump with nowhere to go says so, and stays put" {
  screen = text_after(town(), "u")
  expect screen.contains("There are no pylons with uplift.") and screen.contains("Cursor: 100.00 m")
}

test "the readout has the two elevations" {
  expect text_after(town(), "").contains("cabin floor 36.00 m, of what's below it 33.00 m")
}

test "the elevations and a pylon's load are the worst case's, wherever it is in the file" {
  var cases: List<LoadCase> = [sagging("Slack", 10), sagging("Taut", 1)]
  if each(false, true) { cases.reverse() }
  line = Line(pylons([(0, 50), (200, 50), (400, 80)]), cases)
  design = Design(line, Survey(plain(0, 400), [], 25_000), 5_000)
  expect text_after(design, "").contains("cabin floor 36.00 m")
  expect text_after(design, "u").contains("kN, worst case Taut")
}

test "m measures the least clearance from the mark to the cursor" {
  screen = text_after(town(), each("hhmllll", "llmhhhh"))
  expect screen.contains("Measuring 25.00 m: 90.00 m to 114.99 m · 4 survey points")
  expect screen.contains(" TIGHT  3.00 m, worst case Full") and screen.contains("over Mast")
  expect text_after(town(), "ml" + each("m", escape)).contains("Cursor: 105.00 m")
}

test "a measurement takes in whole columns after a zoom, and zooming back restores it" {
  var viewer = Viewer(sample())
  before = viewer.press("hmhhhhhhhh")
  expect before.contains("CLEAR 12.60 m")
  expect before.contains("1,050.00 m to 1,094.99 m · 6 survey points")

  whole = viewer.press("0")
  expect whole.contains("STRIKES -5.49 m, worst case Full and slack over Radio mast")
  expect whole.contains("1,041.12 m to 1,119.20 m · 10 survey points")

  closer = viewer.press("+")
  expect closer.contains("STRIKES")
    and closer.contains("1,040.00 m to 1,099.99 m · 9 survey points")
  expect viewer.press("++") == before
}

test "after a zoom in, a measurement keeps the marked stretch on both sides of the cursor" {
  var viewer = Viewer(sample())
  expect viewer.press("0m").contains("1,093.17 m to 1,119.20 m · 3 survey points")
  expect viewer.press("+++").contains("1,090.00 m to 1,119.99 m · 4 survey points")
  expect viewer.press("l").contains("1,090.00 m to 1,119.99 m · 4 survey points")
}

test "a measurement takes in whole columns after a resize" {
  var viewer = Viewer(sample())
  before = viewer.press("0mh")
  expect before.contains("1,067.14 m to 1,119.20 m")
  viewer.session.resize((57, 24))
  expect viewer.press("").contains("1,064.02 m to 1,140.02 m")
  viewer.session.resize((80, 24))
  expect viewer.press("") == before
}

test "a measurement across a gap isn't clear" {
  screen = text_after(town(), "pm{end}")
  expect screen.contains(" UNSURVEYED  at most 36.90 m, worst case Full")
  expect screen.contains("Some ground is unsurveyed")
}

test "measuring the whole route counts each point once, at any zoom" (zooms: Zooms) {
  screen = text_after(town(), "0" + "+".repeat(zooms) + "{home}m{end}")
  expect screen.contains("Measuring 400.00 m: 0.00 m to 400.00 m · 36 survey points")
}

test "a roof that starts before the first station is counted there, if it reaches it" {
  (to, heading, column, measured) = each(
    ("8", "238 pass, 7 too close, 4 beyond", "2 survey points", "245 survey points"),
    ("0", "238 pass, 7 too close, 4 beyond", "2 survey points", "245 survey points"),
    ("-0.001", "238 pass, 6 too close, 5 beyond", "1 survey point ", "244 survey points"),
  )
  files = load.Files { ..sample_files(), roofs: "{sample_files().roofs}Canopy,-6,{to},3622\n" }
  var viewer = Viewer(open(files))
  expect viewer.press("").contains(heading)
  expect viewer.press(home).contains("Cursor: 0.00 m to 4.99 m · {column}")
  expect viewer.press("l").contains("Cursor: 5.00 m to 9.99 m · 0 survey points")
  expect viewer.press("{home}m{end}").contains("0.00 m to 1,900.00 m · {measured}")
}

test "f lists the findings, and Enter goes to one" {
  screen = text_after(town(), "f")
  expect screen.contains("100.00 m  3.00 m, worst case Full, over Mast")
  expect screen.contains("290.00 m  80.00 m unsurveyed")
  expect text_after(town(), "f{down}{enter}").contains("Cursor: 290.00 m")
  expect text_after(town(), "{end}f{enter}").contains("Cursor: 290.00 m")
  expect text_after(two_spans(plain(0, 400), []), "f{enter}").contains("No tight spots")
}

test "? shows the help, and it closes again" {
  expect text_after(town(), "?").contains("Keys and symbols")
  expect not text_after(town(), each("??", "?{escape}")).contains("Keys and symbols")
}

test "all of the help fits 80 by 24" {
  expect text_after(town(), "?")
    .contains(each("move the cursor", "save the trial", "on this pylon"))
}

type Side = Int where 1 <= it <= 130

test "no design, keys or window size makes it panic" (
  first: Pylon,
  second: Pylon,
  case: LoadCase,
  points: List<GroundPoint>,
  roofs: List<Roof>,
  size: (Side, Side),
  choices: List<u8>,
) {
  if first.at == second.at { return }
  line = Line([first, second].sorted_by(pylon => pylon.at), [case]) catch _ { return }
  review = Review(Design(line, Survey(points, roofs, 25_000), 5_000))
  var viewer = Viewer(review.design(), size)
  for choice in [0] + choices.first_items(15) {
    _ = viewer.frame_after("")
    events = viewer.session.active_events()
    viewer.session.send_event(events[choice % events.size])
    expect review.design().line
      .extent()
      .contains(viewer.editor.app.selection(max(size.0 - chart.gutter, 1)))
  }
}

test "no trial of any design makes it panic" (
  towers: [Pylon; 3],
  case: LoadCase,
  points: List<GroundPoint>,
  roofs: List<Roof>,
  seed: u64,
) {
  in_order = towers.sorted_by(pylon => pylon.at)
  if not in_order[0].at < in_order[1].at < in_order[2].at { return }
  line = Line(in_order, [case]) catch _ { return }
  design = Design(line, Survey(points, roofs, 25_000), 5_000)
  var rng = random.new(seed), viewer = Viewer(design, (rng.between(40, 100), rng.between(18, 30)))
  _ = viewer.press(any_trial_keys(edit rng))
  trial = viewer.editor.trial
  expect trial.review.value == Review(Design(trial.line(), design.survey, 5_000))
}

test "the smallest window still names the case" {
  line = Line(pylons([(0, 50), (200, 50)]), [sagging("Full cabins on a hot afternoon", 10)])
  screen = text_after(Design(line, Survey(plain(0, 200), [], 25_000), 5_000), "", (40, 18))
  expect screen.count("afternoon") == 2 and screen.contains("? help")
}

fn valley_with_case(name: Str) -> Design {
  line = Line(pylons([(0, 80), (200, 50), (400, 80)]), [sagging(name, 1)])
  Design(line, Survey(plain(0, 400), [], 25_000), 5_000)
}

const long_name = "Full cabins uphill and empty downhill at the least tension in summer"

test "a case's name isn't cut off in the heading, the verdict or a finding" {
  (name, size) = each((long_name, (80, 24)), (long_name, (40, 24)), ("Full\nin\nsummer", (80, 24)))
  expect text_after(valley_with_case(name), "u", size).count("summer") == 3
}

test "a long name takes the room of the tally, and then of the picture" {
  short = text_after(valley_with_case("Full and slack"), "u", (40, 18))
  expect short.count("slack") == 3 and short.contains("↑P2") and not short.contains("41 pass")

  longer = text_after(valley_with_case("Full cabins on a hot afternoon"), "u", (40, 18))
  expect longer.count("afternoon") == 3 and longer.contains("Enlarge the window")
  expect strip(longer, "route").contains("↑")

  expect text_after(valley_with_case(long_name), "u", (40, 18)).contains("is too small")
}

fn town_needing(usual_clearance: Int) -> Design {
  Design(town().line, town().survey, usual_clearance)
}

test "the usual clearance isn't rounded down" {
  expect text_after(town_needing(3_009), "").contains("3.00 m, worst case Full · needs 3.009 m")
}

test "the heading gives the usual clearance exactly" (usual_clearance: Length) {
  shown = text_after(town_needing(usual_clearance), "").cut_text("needs ").1
    else panic("it's in the heading")
  expect shown.cut(' ').0.replace(",", "").to_float() == F64(usual_clearance) / 1000.0
}
