fn pylon(at_metres: Int, rope_metres: Int) -> Pylon {
  Pylon { name: "P", at: at_metres * 1000, rope: rope_metres * 1000 }
}

const bare = LoadCase {
  name: "bare",
  tension_newtons: 100_000,
  rope_grams_per_metre: 10_000,
  cabin_grams: 0,
  spacing: 1_000_000,
  drop: 0,
}

test "a bare rope sags by wL²/8T" { expect bare.sag(pylon(0, 0), pylon(200, 0)) == 4_904 }

test "a steep span sags by the length of its chord" {
  expect bare.sag(pylon(0, 0), pylon(160, 120)) == 4_904
}

test "a lone cabin adds PL/4T" {
  loaded = LoadCase { ..bare, cabin_grams: 1_000_000 }
  expect loaded.sag(pylon(0, 0), pylon(200, 0)) == 9_807
}

test "a rope with almost no tension has no sag to report" {
  expect LoadCase { ..bare, tension_newtons: 1 }.sag(pylon(0, 0), pylon(200, 0)) is none
}

test "the rope presses on a level pylon, and pulls up on one in a dip" {
  expect bare.least_load(pylon(0, 0), pylon(200, 0), pylon(400, 0)).round() == 19_613.0
  expect bare.least_load(pylon(0, 120), pylon(160, 0), pylon(320, 120)).round() == -100_387.0
}

type SpanMetres = Int where 10 <= it <= 600
type RiseMetres = Int where -300 <= it <= 300
type SpacingMetres = Int where 5 <= it <= 700
type Percent = Int where 0 <= it <= 100

fn with_cabins(spacing: SpacingMetres) -> LoadCase {
  LoadCase { ..bare, cabin_grams: 1_500_000, spacing: spacing * 1000 }
}

// The plain model places each cabin. These are their positions along a chord, given one of them.
fn cabin_positions(one: F64, spacing: Int, chord: F64) -> List<F64> {
  var positions = List<F64>()
  for step in -150..=150 {
    position = one + F64(step * spacing)
    if 0.0 <= position <= chord { positions.push(position) }
  }

  positions
}

test "no cabin hangs below the parabola" (
  span: SpanMetres,
  rise: RiseMetres,
  spacing: SpacingMetres,
  percent: Percent,
) {
  chord = F64(span * span + rise * rise).sqrt()
  at = chord * F64(percent) / 100.0

  // A rope's deflection is the bending moment of a beam with the same loads, over the tension.
  var moment = 10.0 * gravity * at * (chord - at) / 2.0
  for cabin in cabin_positions(at, spacing, chord) {
    moment += 1500.0 * gravity * min(cabin, at) * (chord - max(cabin, at)) / chord
  }

  real = moment / 100_000.0
  sag = with_cabins(spacing).sag(pylon(0, 0), pylon(span, rise)) else panic("it's in range")
  shape = 4.0 * (at / chord) * (1.0 - at / chord)
  excess = F64(sag) / 1000.0 * shape - real
  half_a_cabin = 750.0 * gravity * chord / 4.0 / 100_000.0
  expect -1e-9 <= excess <= half_a_cabin + 0.001
}

test "the least load is the least that moving cabins give" (
  behind: SpanMetres,
  ahead: SpanMetres,
  spacing: SpacingMetres,
) {
  // On a level line of whole metres, the least comes when the cabins are at whole metres.
  var least = F64.infinity()
  for shift in 0..spacing {
    var load = 10.0 * gravity * F64(behind + ahead) / 2.0
    for cabin in cabin_positions(F64(behind + shift), spacing, F64(behind + ahead)) {
      past = cabin - F64(behind)
      load += 1500.0 * gravity * (1.0 - past.abs() / F64(if past < 0.0 { behind } else { ahead }))
    }

    least = min(least, load)
  }

  found = with_cabins(spacing).least_load(pylon(-behind, 0), pylon(0, 0), pylon(ahead, 0))
  expect (found - least).abs() < 0.001
}

test "a pylon between a short, steep span and a long, gentle one is pressed down" {
  // The rope arrives at a slope of 3 in 5 and leaves at 5 in 13, and 100 m + 260 m of it is
  // carried.
  load = bare.least_load(pylon(0, 0), pylon(80, 60), pylon(320, 160))
  expect load.round() == 21_538.0 + 17_652.0
}

// The sides of a right triangle, so that a span's chord is a whole number of metres.
table Slope  | run: Int | rise: Int | chord: Int {
  level      | 20       | 0         | 20
  gentle_up  | 24       | 7         | 25
  up         | 12       | 5         | 13
  steep_up   | 3        | 4         | 5
  down       | 15       | -8        | 17
  steep_down | 4        | -3        | 5
}

type Times = Int where 1 <= it <= 24
type Kilonewtons = Int where 20 <= it <= 2_000
type Kilograms = Int where 0 <= it <= 5_000

test "on any slopes, the least load is the least that moving cabins give" (
  slopes: (Slope, Slope),
  times: (Times, Times),
  spacing: SpacingMetres,
  tension: Kilonewtons,
  rope_kg: Percent,
  cabin_kg: Kilograms,
) {
  before = pylon(-slopes.0.run * times.0, -slopes.0.rise * times.0)
  after = pylon(slopes.1.run * times.1, slopes.1.rise * times.1)
  (behind, ahead) = (slopes.0.chord * times.0, slopes.1.chord * times.1)

  // Each span pulls the pylon toward its far end, and hangs half of its own weight on it.
  var unloaded = F64(rope_kg * (behind + ahead)) * gravity / 2.0
  for far in [before, after] {
    unloaded -= F64(tension) * 1000.0 * F64(far.rope).atan2(F64(far.at.abs())).sin()
  }

  var least = F64.infinity()
  for shift in 0..spacing {
    var load = unloaded
    for cabin in cabin_positions(F64(behind + shift), spacing, F64(behind + ahead)) {
      share = min(cabin / F64(behind), (F64(behind + ahead) - cabin) / F64(ahead))
      load += F64(cabin_kg) * gravity * share
    }

    least = min(least, load)
  }

  case = LoadCase {
    ..with_cabins(spacing),
    tension_newtons: tension * 1000,
    rope_grams_per_metre: rope_kg * 1000,
    cabin_grams: cabin_kg * 1000,
  }

  expect (case.least_load(before, pylon(0, 0), after) - least).abs() < 0.001
}
