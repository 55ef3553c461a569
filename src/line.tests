import ./fixtures { pylons, sagging, stretch }

test "the worst case is named, and it can change along a span" {
  cases: List<LoadCase> = [sagging("long hanger", 2, drop: 6), sagging("slack", 10)]
  line = Line(pylons([(0, 50), (200, 50)]), cases)
  ground = Edge.flat(stretch(0, 200), 0)
  expect line.closest(ground, stretch(0, 200))
    == Approach { at: 100_000, clearance: 36_000, span: 0, case: 1 }
  expect line.closest(ground, stretch(0, 0))
    == Approach { at: 0, clearance: 44_000, span: 0, case: 0 }
}

test "an edge under a pylon is checked against both spans" {
  line = Line(pylons([(0, 50), (200, 50), (400, 50)]), [sagging("only", 10)])
  expect line.closest(Edge.flat(stretch(190, 230), 0), line.extent())?.span == 1
  expect line.closest(Edge.flat(stretch(170, 210), 0), line.extent())?.span == 0
}

test "nothing is measured beyond the stations" {
  line = Line(pylons([(0, 50), (200, 50)]), [sagging("only", 10)])
  expect line.closest(Edge.flat(stretch(201, 210), 0), stretch(-500, 500)) is none
  expect line.closest(Edge.flat(stretch(200, 210), 0), stretch(-500, 500))?.at == 200_000
}

test "uplift is found in the one case that has it" {
  cases: List<LoadCase> = [sagging("slack", 10), sagging("taut", 1), sagging("usual", 8)]
  line = Line(pylons([(0, 50), (200, 40), (400, 50), (600, 20)]), cases)
  expect line.least_load(1) is some(load) and load.is_uplift() and load.case == 1
  expect line.least_load(2)?.is_uplift() == false
  expect line.least_load(0) is none and line.least_load(3) is none
}

test "the slightest pull is uplift, and no load at all isn't" {
  weightless = LoadCase { ..sagging("weightless", 10), rope_grams_per_metre: 0 }
  var towers = pylons([(0, 50), (200, 50), (400, 50)])
  expect Line(towers, [weightless]).lifted_pylons().is_empty()
  towers[1].rope -= 1
  expect Line(towers, [weightless]).lifted_pylons() == [1]
}

test "of cases that tie, the first is named" {
  cases: List<LoadCase> = [sagging("usual", 5), sagging("slack", 10), sagging("slack again", 10)]
  line = Line(pylons([(0, 50), (200, 50), (400, 50)]), cases)
  expect line.closest(Edge.flat(stretch(0, 400), 0), line.extent())?.case == 1
  expect line.least_load(1)?.case == 0
}

test "a case with no tension to speak of is refused" {
  limp = LoadCase { ..sagging("limp", 1), tension_newtons: 1 }
  expect Line(pylons([(0, 50), (200, 50)]), [limp]) fails TooSlack { case: "limp", pylon: "P1" }
}

fn three_pylons() -> Line {
  Line(pylons([(0, 50), (200, 50), (400, 50)]), [sagging("Full", 10)])
}

test "a changed pylon's spans are hung again" {
  expect three_pylons().with_pylon(1, 150_000, 60_000)
    == Line(pylons([(0, 50), (150, 60), (400, 50)]), [sagging("Full", 10)])
}

test "a pylon can go right up to what would be refused on opening" {
  (at, level) = (each(1, 399_999), each(-9_000_000, 9_000_000))
  expect three_pylons().with_pylon(1, at, level).pylons[1] == Pylon { name: "P2", at, rope: level }
}

test "a pylon can't go onto or past a neighbour, or out of range" {
  (at, level, refusal) = each(
    (-1, 0, Refusal.past("P1")),
    (0, 0, Refusal.onto("P1")),
    (400_000, 0, Refusal.onto("P3")),
    (400_001, 0, Refusal.past("P3")),
    (200_000, 9_000_001, Refusal.rope_out_of_range),
    (200_000, -9_000_001, Refusal.rope_out_of_range),
  )
  _ = three_pylons().with_pylon(1, at, level) catch Refusal(e) {
    expect e == refusal
    return
  }

  panic("it was accepted")
}

test "a pylon can't go where a span would sag out of range" {
  line = Line(three_pylons().pylons, [sagging("Limp", 90_000)])
  expect line.with_pylon(1, 100_000, 50_000) fails :too_slack(TooSlack {
    case: "Limp",
    pylon: "P2",
  })
}
