import random
import ./designs { any_design }
import ./fixtures { needing, plain, pylons, roof, sagging, two_spans }
import ./review { Review }
import ./samples { sample }
import ./survey { Roof, Survey }
import ./units { Stretch }
import ./viewer { Viewer, down, hold, sample_after, words_after }

// Opens the design afresh with the pylon raised, and looks through its findings.
fn works(design: Design, number: Size, tenths: Int) -> Bool {
  var raised = copy design.line.pylons
  raised[number].rope += tenths * 100
  (from, to) = (raised[number - 1].at, raised[number + 1].at)
  review = Review(Design(Line(raised, design.line.cases), design.survey, design.usual_clearance))
  review.findings.all(finding => match finding.problem {
    :tight(spot) => spot.extent.to < from or to < spot.extent.from
    :uplift(pylon) => pylon != number
    :gap(_) => true
  })
}

test "the raise is the first that leaves no finding" (seed: u64) {
  var rng = random.new(seed)
  design = any_design(edit rng)
  if design.line.pylons.size == 2 { return }
  number = rng.between(1, design.line.pylons.size - 2)
  least = least_raise(Profile(design), number)
  if least is some(tenths) { expect works(design, number, tenths) }
  limit = least else 501  // If none will do, that goes for 0 to 500 tenths.
  if limit == 0 { return }
  for smaller in [0, rng.below(limit), rng.below(limit), limit - 1] {
    expect not works(design, number, smaller)
  }
}

test "a raise is found even if higher ones don't work" {
  line = Line(pylons([(0, 2_000), (100, 2_000), (200, 2_000)]), [sagging("Limp", 1_000)])
  roofs: List<Roof> = [roof("Under the sag", 50, 50, 1_740), roof("At the pylon", 100, 100, 1_993)]
  design = Design(line, Survey([], roofs, 25_000), 5_000)
  expect least_raise(Profile(design), 1) is some(tenths) and works(design, 1, tenths)
  expect not works(design, 1, 250) and not works(design, 1, 500)
}

test "a raise may be 50 m, and no more" {
  (top, least) = each((91_000, Tenths.of(500)), (91_001, none))
  mast = Roof { name: "Mast", extent: Stretch.point(200_000), top }
  expect least_raise(Profile(two_spans(plain(0, 400), [mast])), 1) == least
}

test "a raise gives each roof what it needs, whichever is closest" {
  // At the pylon, the cabin floors are at 46 m.
  (figure, least) = each((8, 0), (9, 10), (12, 40))
  roofs: List<Roof> = [
    needing(1, roof("Canopy", 200, 200, 45)),
    needing(figure, roof("Wire", 200, 200, 38)),
  ]
  expect least_raise(Profile(two_spans(plain(0, 400), roofs)), 1) == least
}

test "no raise takes the rope out of range" {
  line = Line(pylons([(0, 8_990), (200, 8_990), (400, 8_990)]), [sagging("Full", 10)])
  (top, least) = each((8_991, Tenths.of(100)), (8_992, none))
  expect least_raise(
    Profile(Design(line, Survey([], [roof("Mast", 200, 200, top)], 25_000), 5_000)),
    1,
  ) == least
}

test "a clears the spans, names the neighbour that it lifts, and is undone by one z" {
  var viewer = Viewer(sample())
  screen = viewer.press(hold(2) + "a")
  expect screen.contains("rope 3,697.00 m (+4.80 m)")
  expect screen.contains("Its spans: CLEAR 5.04 m, worst case Full and slack")
  expect screen.contains(
    "Raised P2 by 4.8 m. Now P1 is pulled UP by 4.8 kN, worst case Bare and taut. ? help"
  )
  expect screen.contains("5 tight spots (6 at opening) · 4 pylons with uplift (3)")
  expect screen.contains("239 pass, 5 too close, 4 beyond the stations")
  expect viewer.press("a").contains("No raise is needed")
  expect not viewer.press("z").contains("TRIAL")
  expect viewer.press("ass{down}").contains("Its spans: TIGHT 4.99 m")
}

test "uplift can decide the raise" {
  screen = sample_after(hold(4) + "a")
  expect screen.contains(
    "Raised P4 by 30.9 m. Now P5 is pulled UP by 76.2 kN, worst case Bare and taut."
  )
  expect screen.contains("Part of its spans is unsurveyed.")
  expect screen.contains("P4 is pressed down by at least 0.1 kN, worst case Bare and taut")
  expect screen.contains("Its spans: UNSURVEYED at most 5.30 m, worst case Full and slack")
  expect screen.contains("TRIAL 2 tight spots")
}

test "a neighbour that was already pulled upward isn't named as new" {
  screen = sample_after(hold(6) + "a")
  expect screen.contains("Raised P6")
    and screen.contains("P7 is pulled UP")
    and not screen.contains("Now P7")
}

test "if no raise will do, nothing changes" {
  screen = words_after(sample(usual_clearance: 30_000), hold(2) + "a")
  expect screen.contains("No raise up to 50 m will do") and not screen.contains("TRIAL")
}

test "a says that ground is unsurveyed even if it changes nothing" {
  (top, outcome) = each((1, "No raise is needed"), (99, "No raise up to 50 m will do"))
  screen = words_after(two_spans(plain(0, 390), [roof("Mast", 200, 200, top)]), "ea")
  expect screen.contains("{outcome} for P2. Part of its spans is unsurveyed.")
}

test "on the sample, all that's said fits 80 by 24 with a picture" {
  var viewer = Viewer(sample())
  screen = viewer.press(hold(each(1..=9)) + each("", "a", "shhha", "slllssa"))
  expect screen.contains("m┤")
    and screen.contains("beyond the stations")
    and not screen.contains("…")
}
