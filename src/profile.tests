import random
import ./designs { any_design }
import ./fixtures { ground, needing, plain, pylons, roof, sagging, stretch, two_spans }
import ./survey { GroundPoint, Roof }

test "a mast with no width is found from any stretch that has it" {
  profile = Profile(two_spans(plain(0, 400), [roof("mast", 100, 100, 33)]))
  found =
    profile.assess(each(stretch(0, 400), stretch(100, 100), stretch(99, 100), stretch(100, 101)))
  expect found.verdict is :tight
  expect found.readings.closest?.approach
    == Approach { at: 100_000, clearance: 3_000, span: 0, case: 1 }
  expect profile.assess(Stretch { from: 100_001, to: 400_000 }).verdict is :clear
}

test "exactly the usual clearance is clear, and touching is only tight" {
  (top, verdict) = each(
    (31_000, Verdict.clear),
    (31_001, Verdict.tight),
    (36_000, Verdict.tight),
    (36_001, Verdict.strikes),
  )
  profile =
    Profile(two_spans(plain(0, 400), [Roof { name: "hall", extent: stretch(90, 110), top }]))
  expect profile.assess(stretch(0, 400)).verdict == verdict
}

test "the ground is checked between its points" {
  profile = Profile(two_spans(ground([(90, 31), (110, 31)]), []))
  expect profile.closest(stretch(0, 400))?.approach.at == 100_000
}

test "a gap is never clear, even over a low roof, and doesn't hide a high one" {
  roofs: List<Roof> = [roof("low", 90, 110, 3), roof("high", 120, 125, 35)]
  profile = Profile(two_spans(plain(0, 50) + plain(150, 400), roofs))
  expect profile.assess(stretch(60, 70)) == Assessment {
    verdict: :unsurveyed,
    readings: Readings { closest: none, too_close: none },
    is_surveyed: false,
  }

  expect profile.assess(stretch(95, 105)).verdict is :unsurveyed
  expect profile.assess(stretch(0, 51)).verdict is :unsurveyed
  expect profile.assess(stretch(120, 125)) is Assessment { verdict: :tight, is_surveyed: false, .. }
}

test "an empty survey is all unsurveyed" {
  expect Profile(two_spans([], [])).assess(stretch(0, 400)).verdict is :unsurveyed
}

test "a stretch is tight if a roof has less than it needs, though a closer one has enough" {
  roofs: List<Roof> = [
    needing(2, roof("canopy", 100, 100, 33)),
    needing(8, roof("wire", 300, 300, 29)),
  ]
  profile = Profile(two_spans(plain(0, 400), roofs))
  found = profile.assess(stretch(0, 400))
  expect found.verdict is :tight
  expect found.readings.closest?.approach.clearance == 3_000
    and found.readings.too_close?.approach.clearance == 7_000
  expect profile.assess_spans(1) == found
  expect profile.assess(stretch(0, 299))
    is Assessment { verdict: :clear, readings: Readings { too_close: none, .. }, .. }
}

test "a roof that needs nothing may be touched, but not struck" {
  (top, verdict) = each((36, Verdict.clear), (37, Verdict.strikes))
  profile = Profile(two_spans(plain(0, 400), [needing(0, roof("hall", 90, 110, top))]))
  expect profile.assess(stretch(0, 400)).verdict == verdict
}

test "what's too close is the first of the closest that have less than they need" (seed: u64) {
  var rng = random.new(seed)
  design = any_design(edit rng, longest_step: each(2_000, 27_000))
  (survey, route) = (design.survey, design.line.extent())
  from = rng.between(route.from, route.to)
  within = Stretch { from, to: rng.between(from, route.to) }
  figures = survey.ground.map(_ => design.usual_clearance)
    + survey.roofs.map(roof => roof.own_clearance else design.usual_clearance)
  var failing = List<Reading>()
  for point, figure in figures {
    approach = design.line.closest(survey.edge(point), within) else continue
    if approach.clearance < figure { failing.push(Reading { approach, point }) }
  }

  expect Profile(design).assess(within).readings.too_close
    == failing.min_by(reading => reading.approach.clearance)
}
