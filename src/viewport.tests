import ./fixtures { stretch }

test "the focus is in the middle, except near an end" {
  route = stretch(100, 1100)
  expect Viewport(route, 5_000, 20, 600_000).extent() == Stretch { from: 550_000, to: 649_999 }
  expect Viewport(route, 5_000, 20, 110_000).extent() == Stretch { from: 100_000, to: 199_999 }
  expect Viewport(route, 5_000, 20, 1_100_000).extent() == stretch(1005, 1100)
}

test "a short route leaves columns over" {
  expect Viewport(stretch(0, 12), 5_000, 20, 0).columns == 3
}

test "zooming steps through round scales" {
  expect finer(5_000) == 2_000 and finer(3_300) == 2_000 and finer(10) == 10
  expect coarser(5_000) == 10_000 and coarser(3_300) == 5_000
}
