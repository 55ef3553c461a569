import ./fixtures { ground, plain, roof, stretch, two_spans }

test "points at a pylon, at a station and beyond it are each counted once" {
  roofs: List<Roof> = [roof("under P2", 190, 210, 45), roof("outside", 401, 420, 60)]
  expect Tally(two_spans(plain(-20, 410), roofs)) == Tally { passing: 41, failing: 1, off_line: 4 }
}

test "a roof is counted by its worst part, and a ground point where it stands" {
  roofs: List<Roof> = [
    roof("clear where it starts", 10, 110, 33),
    roof("starts outside", -9, 0, 45),
  ]
  expect Tally(two_spans([], roofs)) == Tally { passing: 0, failing: 2, off_line: 0 }
  expect Tally(two_spans(ground([(80, 0), (100, 33)]), []))
    == Tally { passing: 1, failing: 1, off_line: 0 }
}

test "a point on the border between two stretches is counted in one" {
  survey = Survey(ground([(0, 0), (10, 0), (10, 5), (20, 0)]), [roof("hall", 5, 15, 9)], 25_000)
  expect points_in_stretch(survey, Stretch { from: 0, to: 9_999 }, stretch(0, 20)) == 2
  expect points_in_stretch(survey, stretch(10, 20), stretch(0, 20)) == 3
}
