import ./units { max_distance, max_level }

// A 200 m span that climbs 40 m and sags 10 m, with the floor 4 m below the rope.
const span = Stretch { from: 0, to: 200_000 }
const climb = Curve { extent: span, start: 100_000, end: 140_000, sag: 10_000, drop: 4_000 }

test "the curve hangs below its chord" {
  expect climb.level(0) == 96_000 and climb.level(200_000) == 136_000
  expect climb.level(100_000) == 106_000
  expect climb.level(50_000) == 98_500
}

test "the closest approach is where the slopes are equal" {
  parallel = Edge { extent: span, start: 80_000, end: 120_000 }
  expect climb.closest_approach(parallel, span) == 100_000
  expect climb.clearance(parallel, 100_000) == 6_000

  steeper = Edge { extent: span, start: 70_000, end: 130_000 }
  expect climb.closest_approach(steeper, span) == 150_000
  expect climb.closest_approach(steeper, Stretch { from: 0, to: 20_000 }) == 20_000
}

test "a clearance is rounded down, on both sides of zero" {
  // The floor is at 96,000.001 here.
  expect climb.clearance(Edge.flat(span, 96_000), 32) == 0
  expect climb.clearance(Edge.flat(span, 96_001), 32) == -1
}

test "the largest numbers don't overflow" {
  all = Stretch { from: -max_distance, to: max_distance }
  (start, end) = each((-max_level, max_level), (max_level, -max_level))
  curve = Curve { extent: all, start, end, sag: max_distance, drop: max_distance }
  edge = Edge { extent: all, start: end, end: start }
  expect curve.clearance(edge, curve.closest_approach(edge, all)) == -200_810_000
}

test "the clearance agrees with floating point" (curve: Curve, edge: Edge) {
  both = curve.extent.overlap(edge.extent) else return
  at = curve.closest_approach(edge, both)
  t = F64(at - curve.extent.from) / F64(curve.extent.length())
  u = F64(at - edge.extent.from) / F64(max(edge.extent.length(), 1))
  rope = F64(curve.start) * (1.0 - t) + F64(curve.end) * t - 4.0 * F64(curve.sag) * t * (1.0 - t)
  below = F64(edge.start) * (1.0 - u) + F64(edge.end) * u
  expect -0.001 < rope - F64(curve.drop) - below - F64(curve.clearance(edge, at)) < 1.001
}
