import ./fixtures { ground, plain, pylons, roof, sagging, stretch, two_spans }
import ./survey { GroundPoint, Roof }

test "a mast with no width is found from any stretch that has it" {
  profile = two_spans(plain(0, 400), [roof("mast", 100, 100, 33)])
  found =
    profile.assess(each(stretch(0, 400), stretch(100, 100), stretch(99, 100), stretch(100, 101)))
  expect found.verdict is :tight
  expect found.closest?.approach == Approach { at: 100_000, clearance: 3_000, span: 0, case: 1 }
  expect profile.assess(Stretch { from: 100_001, to: 400_000 }).verdict is :clear
}

test "exactly the required clearance is clear, and touching is only tight" {
  (top, verdict) = each(
    (31_000, Verdict.clear),
    (31_001, Verdict.tight),
    (36_000, Verdict.tight),
    (36_001, Verdict.strikes),
  )
  profile = two_spans(plain(0, 400), [Roof { name: "hall", extent: stretch(90, 110), top }])
  expect profile.assess(stretch(0, 400)).verdict == verdict
}

test "the ground is checked between its points" {
  profile = two_spans(ground([(90, 31), (110, 31)]), [])
  expect profile.closest(stretch(0, 400))?.approach.at == 100_000
}

test "a gap is never clear, even over a low roof, and doesn't hide a high one" {
  roofs: List<Roof> = [roof("low", 90, 110, 3), roof("high", 120, 125, 35)]
  profile = two_spans(plain(0, 50) + plain(150, 400), roofs)
  expect profile.assess(stretch(60, 70))
    == Assessment { verdict: :unsurveyed, closest: none, is_surveyed: false }
  expect profile.assess(stretch(95, 105)).verdict is :unsurveyed
  expect profile.assess(stretch(0, 51)).verdict is :unsurveyed
  expect profile.assess(stretch(120, 125)) is Assessment { verdict: :tight, is_surveyed: false, .. }
}

test "an empty survey is all unsurveyed" {
  expect two_spans([], []).assess(stretch(0, 400)).verdict is :unsurveyed
}
