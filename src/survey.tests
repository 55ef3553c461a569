import ./fixtures { ground, roof, stretch }

test "a long step, a break and the two ends are unsurveyed" {
  var points = ground([(10, 0), (35, 0), (61, 0), (70, 0), (80, 0), (90, 0)])
  points[4].follows_break = true
  survey = Survey(points, [], 25_000)
  expect survey.gaps(stretch(0, 100))
    == [stretch(0, 10), stretch(35, 61), stretch(70, 80), stretch(90, 100)]
  expect survey.is_surveyed(stretch(10, 35)) and survey.is_surveyed(stretch(61, 70))
  expect not survey.is_surveyed(Stretch { from: 10_000, to: 35_001 })
  expect not survey.is_surveyed(stretch(75, 75))
  expect survey.ground_levels(stretch(40, 60)) is none
}

test "a roof doesn't make the ground below it surveyed" {
  survey = Survey([], [roof("shed", 0, 100, 5)], 25_000)
  expect survey.gaps(stretch(0, 100)) == [stretch(0, 100)]
  expect not survey.is_surveyed(stretch(50, 50))
}

test "a lone point in a gap is still an obstacle" {
  survey = Survey(ground([(0, 0), (50, 9), (100, 0)]), [], 25_000)
  expect survey.gaps(stretch(0, 100)) == [stretch(0, 100)]
  expect survey.edge(1) == Edge.flat(stretch(50, 50), 9_000)
}

test "a wall keeps its top and its foot" {
  survey = Survey(ground([(0, 0), (10, 2), (10, 8), (20, 4)]), [], 25_000)
  expect survey.is_surveyed(stretch(0, 20))
  expect survey.ground_levels(stretch(10, 10)) == Levels { low: 2_000, high: 8_000 }
  expect survey.ground_levels(stretch(5, 9)) == Levels { low: 1_000, high: 1_800 }
  expect survey.ground_levels(stretch(15, 30)) == Levels { low: 4_000, high: 6_000 }
}

type Near = Int where 0 <= it <= 40

test "the listed gaps are just what isn't surveyed" (places: List<(Near, Bool)>, metre: Near) {
  points =
    places.map(((at, follows_break)) => GroundPoint { at: at * 1000, level: 0, follows_break })
  survey = Survey(points, [], 6_000)
  probe = metre * 1000 + 500
  is_listed = survey.gaps(stretch(0, 41)).any(gap => gap.has(probe))
  expect is_listed == not survey.is_surveyed(Stretch.point(probe))
  expect is_listed == (survey.ground_levels(Stretch.point(probe)) is none)
}

test "the ground's levels in a stretch are the least and most at each millimetre of it" (
  places: List<(Near, Near, Bool)>,
  ends: (Near, Near),
) {
  points = places
    .map(((at, level, follows_break)) => GroundPoint { at, level, follows_break })
    .sorted_by(point => point.at)
  within = Stretch { from: min(ends.0, ends.1), to: max(ends.0, ends.1) }
  var levels = points.filter(point => within.has(point.at)).map(point => Int(point.level))
  for i in 1..points.size {
    (left, right) = (points[i - 1], points[i])
    if right.follows_break or right.at - left.at > 15 { continue }
    for at in max(left.at + 1, within.from)..min(right.at, within.to + 1) {
      weighted = left.level * (right.at - at) + right.level * (at - left.at)
      levels.push(weighted.ceil_div(right.at - left.at))
    }
  }

  found = Survey(points, [], 15).ground_levels(within)
  expect found?.low == levels.min() and found?.high == levels.max()
}
