import ./fixtures { plain, roof, stretch }

test "a batch may have both ground and roofs, and the last may be short" {
  survey = Survey(plain(0, 400), [roof("Wire", 20, 450, 30)], 25_000)
  expect batches_of(survey) == [
    Batch { first: 0, end: 32, extent: stretch(0, 320) },
    Batch { first: 32, end: 42, extent: stretch(20, 450) },
  ]
}

test "an empty survey has no batches" { expect batches_of(Survey([], [], 25_000)).is_empty() }
