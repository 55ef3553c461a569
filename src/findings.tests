import ./counts { Tally }
import ./fixtures { ground, needing, plain, pylons, roof, sagging, stretch, two_spans }
import ./line { Line }
import ./survey { Roof, Survey }

// Returns each finding's kind and its distance in metres.
fn outline(design: Design) -> List<Text> {
  profile = Profile(design)
  find_all(profile, SpotsByBatch(profile)).map(finding => match finding.problem {
    :tight(_) => "tight {finding.at / 1000}"
    :uplift(_) => "uplift {finding.at / 1000}"
    :gap(_) => "gap {finding.at / 1000}"
  })
}

test "a sound design has no findings" { expect outline(two_spans(plain(0, 400), [])).is_empty() }

test "findings of each kind come in order along the route" {
  line = Line(pylons([(0, 80), (200, 50), (400, 80)]), [sagging("taut", 1)])
  roofs: List<Roof> = [roof("b", 300, 300, 59), roof("a", 10, 10, 90)]
  survey = Survey(plain(0, 100) + plain(140, 380), roofs, 25_000)
  expect outline(Design(line, survey, 5_000))
    == ["tight 10", "gap 120", "uplift 200", "tight 300", "gap 390"]
}

test "a run of tight ground is one spot, at its worst place" {
  hill = ground([(80, 32), (90, 33), (100, 32), (110, 34), (120, 32)])
  expect outline(two_spans(plain(0, 70) + hill + plain(130, 400), [])) == ["tight 110"]
}

test "two humps with clear ground between them are two spots" {
  humps = ground([(90, 33), (100, 20), (110, 33)])
  expect outline(two_spans(plain(0, 80) + humps + plain(120, 400), [])) == ["tight 90", "tight 110"]
}

test "each roof is its own spot, even where they touch or overlap" {
  roofs: List<Roof> = [roof("a", 90, 100, 33), roof("b", 100, 110, 33), roof("c", 95, 105, 32)]
  expect outline(two_spans(plain(0, 400), roofs)) == ["tight 100", "tight 100", "tight 100"]
}

test "a long roof is two spots if it's clear at the pylon, and one if it isn't" {
  expect outline(two_spans(plain(0, 400), [roof("a", 0, 400, 33)])) == ["tight 100", "tight 300"]
  expect outline(two_spans(plain(0, 400), [roof("a", 0, 400, 45)])) == ["tight 100"]
}

test "one slope is two spots if different cases are too close to its two ends" {
  line =
    Line(pylons([(0, 50), (200, 50)]), [sagging("long hanger", 2, drop: 6), sagging("slack", 10)])
  survey = Survey(ground([(0, 40), (25, 37), (25, 0)]) + plain(30, 200), [], 25_000)
  design = Design(line, survey, 5_000)
  expect Profile(design).assess(stretch(13, 14)).verdict is :clear
  expect outline(design) == ["tight 0", "tight 25"]
}

test "a roof with its own figure passes or fails by that alone" (usual_clearance: Length) {
  // The cabin floors dip to 36 m over it.
  (top, figure, failing) =
    each((33, 3, 0), (33, 4, 1), (28, 8, 0), (28, 9, 1), (36, 0, 0), (37, 0, 1))
  design = Design { ..two_spans([], [needing(figure, roof("a", 90, 110, top))]), usual_clearance }
  expect Tally(design) == Tally { passing: 1 - failing, failing, off_line: 0 }
  expect outline(design).count(finding => finding == "tight 100") == failing
}

test "a roof's figure isn't that of the ground under it, or of another roof" {
  roofs: List<Roof> = [needing(1, roof("canopy", 90, 110, 34)), roof("kiosk", 95, 105, 33)]
  design = two_spans(ground([(90, 32), (110, 32)]), roofs)
  expect Tally(design) == Tally { passing: 1, failing: 3, off_line: 0 }
  profile = Profile(design)
  expect SpotsByBatch(profile).joined(profile).map(spot => spot.worst.approach.clearance)
    == [4_000, 3_000]
}

type Height = Int where 0 <= it <= 50

test "every tight place is joined to a spot that's at least as bad" (heights: [Height; 21]) {
  profile = Profile(two_spans(ground(List.filled_by(21, i => (i * 20, heights[i]))), []))
  spots = SpotsByBatch(profile).joined(profile).map(spot => spot.worst)
  for spot in spots { expect spot.approach.clearance < 5_000 }

  // Between two clear points of the survey, anything tight needs a spot of its own.
  var from = 0
  for to in 20..=400 by 20 {
    if to < 400 and profile.assess(stretch(to, to)).verdict is not :clear { continue }
    worst = profile.closest(stretch(from, to)) else panic("the ground is all surveyed")
    if worst.approach.clearance < 5_000 {
      expect spots.any(spot => {
        stretch(from, to).has(spot.approach.at)
          and spot.approach.clearance == worst.approach.clearance
      })
    }

    from = to
  }
}
