// Every position and height is a whole number of millimetres, so that clearances are exact.

// The ranges are far beyond any cable car, and keep the geometry's products inside an i128.
pub const max_distance = 100_000_000

// This is above any mountain, and keeps out the -9999 that survey software writes for "no data".
pub const max_level = 9_000_000

// A horizontal position along the route.
pub type Distance = Int where -max_distance <= it <= max_distance

// An elevation above the survey's datum.
pub type Level = Int where -max_level <= it <= max_level

pub type Length = Int where 0 <= it <= max_distance

// The positions from `from` to `to`, with both ends.
pub data Stretch { from: Distance, to: Distance } where from <= to

pub fn Stretch.point(at: Distance) -> Stretch { Stretch { from: at, to: at } }

pub fn Stretch.length(self) -> Int { @to - @from }

pub fn Stretch.has(self, at: Int) -> Bool { @from <= at <= @to }

pub fn Stretch.contains(self, other: Stretch) -> Bool { @from <= other.from and other.to <= @to }

// Returns the least stretch that has both.
pub fn Stretch.joined(self, other: Stretch) -> Stretch {
  Stretch { from: min(@from, other.from), to: max(@to, other.to) }
}

// Returns the positions that are in both stretches, or none if there aren't any.
pub fn Stretch.overlap(self, other: Stretch) -> Stretch? {
  from = max(@from, other.from)
  to = min(@to, other.to)
  if from <= to { Stretch { from, to } } else { none }
}

// The elevations from `low` to `high`.
pub data Levels { low: Int, high: Int } where low <= high

pub fn Levels.between(a: Int, b: Int) -> Levels { Levels { low: min(a, b), high: max(a, b) } }

// Returns the least range that has both.
pub fn Levels.joined(self, other: Levels?) -> Levels {
  both = other else return self
  Levels { low: min(@low, both.low), high: max(@high, both.high) }
}

// Writes millimetres as metres with two decimals. It rounds down, so that it never overstates a
// clearance.
pub fn metres(millimetres: Int) -> Text {
  centimetres = millimetres.floor_div(10)
  sign = if centimetres < 0 { "-" } else { "" }
  "{sign}{(centimetres.abs() / 100).with_commas()}.{(centimetres.abs() % 100).zero_pad(2)} m"
}

expect metres(1_234_560) == "1,234.56 m"
expect metres(4_999) == "4.99 m"
expect metres(0) == "0.00 m"
expect metres(-1) == "-0.01 m"

// Writes a length that the user set. It has a third decimal if it needs one.
pub fn exact_metres(millimetres: Length) -> Text {
  last_digit = if millimetres % 10 == 0 { "" } else { "{millimetres % 10}" }
  metres(millimetres).replace(" m", "{last_digit} m")
}

expect exact_metres(5_000) == "5.00 m"
expect exact_metres(4_572) == "4.572 m"
