// The gap between a parabola and a straight edge below it, in exact arithmetic.
import ./units { Distance, Length, Level, Levels, Stretch }

// A parabola that hangs `drop` below the chord from `start` to `end` at both ends of its extent,
// and `sag` further in the middle.
pub data Curve { extent: Stretch, start: Level, end: Level, sag: Length, drop: Length }
  where extent.from < extent.to

// A straight piece of ground or roof. If it has no width, its level is `start`.
pub data Edge { extent: Stretch, start: Level, end: Level }

pub fn Edge.flat(extent: Stretch, level: Level) -> Edge {
  Edge { extent, start: level, end: level }
}

// Returns the edge's elevation, rounded up.
pub fn Edge.level(self, at: Distance) -> Int {
  require @extent.has(at)

  @start + ((@end - @start) * (at - @extent.from)).ceil_div(max(@extent.length(), 1))
}

// The height of the curve above the edge at a position that both cover, rounded down. The two
// levels are fractions, so they're subtracted over a common denominator.
pub spec fn true_clearance(curve: Curve, edge: Edge, at: Int) -> Int {
  span = curve.extent.to - curve.extent.from
  width = max(edge.extent.to - edge.extent.from, 1)
  scaled_clearance(curve, edge, at).floor_div(span * span * width)
}

spec fn scaled_clearance(curve: Curve, edge: Edge, at: Int) -> Int {
  span = curve.extent.to - curve.extent.from
  behind = at - curve.extent.from
  chord = (curve.start - curve.drop) * span + (curve.end - curve.start) * behind
  curve_level = chord * span - 4 * curve.sag * behind * (span - behind)

  width = max(edge.extent.to - edge.extent.from, 1)
  edge_level = edge.start * width + (edge.end - edge.start) * (at - edge.extent.from)
  curve_level * width - edge_level * span * span
}

// Returns the height of the curve above the edge, rounded down. It's negative if they've crossed.
pub fn Curve.clearance(self, edge: Edge, at: Distance) -> Int {
  require @extent.has(at), edge.extent.has(at)
  claim result == true_clearance(self, edge, at)

  span = i128(@extent.length())
  behind = i128(at - @extent.from)
  chord = (@start - @drop) * span + (@end - @start) * behind
  curve_level = chord * span - 4 * @sag * behind * (span - behind)

  width = i128(max(edge.extent.length(), 1))
  edge_level = edge.start * width + (edge.end - edge.start) * i128(at - edge.extent.from)
  Int((curve_level * width - edge_level * span * span).floor_div(span * span * width))
}

// The curve's elevation is its height above the datum.
pub spec fn true_level(curve: Curve, at: Int) -> Int {
  true_clearance(curve, Edge { extent: curve.extent, start: 0, end: 0 }, at)
}

// Returns the curve's elevation, rounded down.
pub fn Curve.level(self, at: Distance) -> Int {
  claim result == true_level(self, at)

  @clearance(Edge.flat(@extent, 0), at)
}

// Returns the lowest and the highest that the curve gets in `within`.
pub fn Curve.levels(self, within: Stretch) -> Levels {
  claim every at in within.from..=within.to { result.low <= true_level(self, at) <= result.high }

  datum = Edge.flat(@extent, 0)
  prove every at in within.from..=within.to {
    true_level(self, at) <= max(true_level(self, within.from), true_level(self, within.to))
  } by {
    has_no_hump(self, datum, within.from, at, within.to)
  }

  low = @level(@closest_approach(datum, within))
  Levels { low, high: max(@level(within.from), @level(within.to)) }
}

// Returns the position in `within` where the curve comes closest to the edge. That's where their
// slopes are equal, which may be far from any surveyed point.
pub fn Curve.closest_approach(self, edge: Edge, within: Stretch) -> Distance {
  claim within.has(result)
  claim every at in within.from..=within.to {
    true_clearance(self, edge, result) <= true_clearance(self, edge, at)
  }

  // At `x` past the curve's start, the scaled clearance is `square * x² + linear * x` and a
  // constant.
  span = i128(@extent.length())
  width = i128(max(edge.extent.length(), 1))
  square = 4 * @sag * width
  linear = ((@end - @start - 4 * @sag) * width - (edge.end - edge.start) * span) * span
  low = within.from - @extent.from
  high = within.to - @extent.from
  best = quadratic_minimum(square, linear, low, high)

  prove every at in within.from..=within.to {
    true_clearance(self, edge, @extent.from + best) <= true_clearance(self, edge, at)
  } by {
    follows_quadratic(self, edge, square, linear, best, at - @extent.from)
  }

  @extent.from + best
}

// Returns all of `within` where the clearance is less than `limit`, given one such position. The
// curve has no hump, so that's a single stretch.
pub fn Curve.closer_than(
  self,
  limit: Int,
  edge: Edge,
  within: Stretch,
  inside: Distance,
) -> Stretch {
  require within.has(inside)
  proved require true_clearance(self, edge, inside) < limit
  claim within.contains(result) and result.has(inside)
  claim every at in within.from..=within.to {
    result.has(at) == (true_clearance(self, edge, at) < limit)
  }

  from = @last_closer_than(limit, edge, inside, within.from)
  to = @last_closer_than(limit, edge, inside, within.to)
  prove every at in within.from..=within.to {
    (from <= at <= to) == (true_clearance(self, edge, at) < limit)
  } by {
    if at < from {
      has_no_hump(self, edge, at, from - 1, inside)
    } else if at > to {
      has_no_hump(self, edge, inside, to + 1, at)
    } else {
      has_no_hump(self, edge, from, at, to)
    }
  }

  Stretch { from, to }
}

// Returns how far the clearance stays less than `limit`, going from `start` toward `end`.
fn Curve.last_closer_than(
  self,
  limit: Int,
  edge: Edge,
  start: Distance,
  end: Distance,
) -> Distance {
  proved require true_clearance(self, edge, start) < limit
  claim min(start, end) <= result <= max(start, end) and true_clearance(self, edge, result) < limit
  claim if result < end { true_clearance(self, edge, result + 1) >= limit }
  claim if result > end { true_clearance(self, edge, result - 1) >= limit }

  if @clearance(edge, end) < limit { return end }
  var close = start, clear = end
  while (clear - close).abs() > 1 {
    invariant start <= close < clear <= end or end <= clear < close <= start
    invariant true_clearance(self, edge, close) < limit <= true_clearance(self, edge, clear)

    middle = (close + clear) / 2
    if @clearance(edge, middle) < limit { close = middle } else { clear = middle }
  }

  close
}

spec fn quadratic(square: Int, linear: Int, x: Int) -> Int { square * x * x + linear * x }

// Returns the whole number in `low..=high` at which `square * x² + linear * x` is least.
fn quadratic_minimum(square: i128, linear: i128, low: Int, high: Int) -> Int {
  require square >= 0, low <= high
  claim low <= result <= high
  claim every x in low..=high {
    quadratic(square, linear, result) <= quadratic(square, linear, x)
  }

  if square == 0 {
    return if linear >= 0 { low } else { high }
  }

  nearest_to_vertex = (square - linear).floor_div(2 * square)
  best = Int(nearest_to_vertex.clamp(low, high))
  prove every x in low..=high {
    quadratic(square, linear, best) <= quadratic(square, linear, x)
  } by {
    rises_away(square, linear, best, x)
  }

  best
}

// If the first step from `best` toward `x` doesn't go down, then no later step does.
proof fn rises_away(square: Int, linear: Int, best: Int, x: Int) {
  require square >= 0
  require if x > best { square * (2 * best + 1) + linear >= 0 }
  require if x < best { square * (2 * best - 1) + linear <= 0 }
  claim quadratic(square, linear, best) <= quadratic(square, linear, x)

  // The difference factors, and the two factors have the same sign.
  prove quadratic(square, linear, x) - quadratic(square, linear, best)
    == (x - best) * (square * (x + best) + linear)
}

// The clearance between two positions is never more than at both of them.
proof fn has_no_hump(curve: Curve, edge: Edge, left: Int, at: Int, right: Int) {
  require left <= at <= right
  claim true_clearance(curve, edge, at)
    <= max(true_clearance(curve, edge, left), true_clearance(curve, edge, right))

  spec span = curve.extent.to - curve.extent.from
  spec width = max(edge.extent.to - edge.extent.from, 1)
  spec square = 4 * curve.sag * width
  spec linear =
    ((curve.end - curve.start - 4 * curve.sag) * width - (edge.end - edge.start) * span) * span
  spec x = at - curve.extent.from

  // The side on which the quadratic rises from `x` has an end that's at least as high.
  spec end = (if square * 2 * x + linear >= 0 { right } else { left }) - curve.extent.from
  rises_away(square, linear, x, end)
  follows_quadratic(curve, edge, square, linear, x, end)
}

proof fn follows_quadratic(curve: Curve, edge: Edge, square: Int, linear: Int, a: Int, b: Int) {
  spec span = curve.extent.to - curve.extent.from
  spec width = max(edge.extent.to - edge.extent.from, 1)

  require square == 4 * curve.sag * width
  require linear
    == ((curve.end - curve.start - 4 * curve.sag) * width - (edge.end - edge.start) * span) * span
  require quadratic(square, linear, a) <= quadratic(square, linear, b)

  claim true_clearance(curve, edge, curve.extent.from + a)
    <= true_clearance(curve, edge, curve.extent.from + b)

  prove scaled_clearance(curve, edge, curve.extent.from + b)
      - scaled_clearance(curve, edge, curve.extent.from + a)
    == quadratic(square, linear, b) - quadratic(square, linear, a)
  rounding_keeps_order(
    scaled_clearance(curve, edge, curve.extent.from + a),
    scaled_clearance(curve, edge, curve.extent.from + b),
    span * span * width,
  )
}

proof fn rounding_keeps_order(a: Int, b: Int, divisor: Int) {
  require a <= b, divisor > 0
  claim a.floor_div(divisor) <= b.floor_div(divisor)
}
