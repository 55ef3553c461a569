import ./fixtures { ground, plain, roof, two_spans }
import ./samples { sample }
import ./viewer { Viewer, enter, hold, left, sample_after, up, words_after }

test "a held pylon has its height, its spans and three loads, which follow each step" {
  var viewer = Viewer(sample())
  screen = viewer.press(hold(2))
  expect screen.contains(
    "31.98 m above the ground Its spans: TIGHT 2.59 m, worst case Full and slack"
  )
  for (name, force) in [("P1", "7.7"), ("P2", "31.1"), ("P3", "140.8")] {
    expect screen.contains(
      "{name} is pressed down by at least {force} kN, worst case Bare and taut"
    )
  }

  raised = viewer.press(up.repeat(3))
  expect raised.contains("Its spans: TIGHT 4.12 m, worst case Full and slack")
  expect raised.contains("P1 is pulled UP by 0.2 kN, worst case Bare and taut")
}

test "a pylon can be moved onto a roof, and into a gap" {
  var viewer = Viewer(sample())
  on_roof = viewer.press(hold(2) + "s" + left.repeat(2))
  expect on_roof.contains("at 330.00 m")
  expect on_roof.contains("36.96 m above the ground · it stands on Tumusla 180")
  expect on_roof.contains("Its spans: CLEAR 6.03 m, worst case Full and slack")
  expect on_roof.contains("P1 is pulled UP by 4.6 kN, worst case Bare and taut")

  in_gap = viewer.press(enter + hold(4) + left.repeat(7))
  expect in_gap.contains("Holding P4 · step 10 m · at 750.00 m")
  expect in_gap.contains("Its height is unknown") and not in_gap.contains("above the ground")
}

test "a neighbour that's a station has no load" {
  screen = sample_after(hold(each(1, 9)))
  expect screen.count(" kN, worst case ") == 2 and not screen.contains("is a station")
}

test "at a wall, the height is from the lowest ground" {
  (first, second) = each((8, 2), (2, 8))
  points = plain(0, 190) + ground([(200, first), (200, second)]) + plain(210, 400)
  expect words_after(two_spans(points, []), "e")
    .contains("48.00 m above the ground, from the foot of a wall")
}

test "a pylon stands on the highest roof under it, even in a gap" {
  roofs: List<survey.Roof> = [
    roof("Shed", 190, 210, 4),
    roof("Hall", 195, 200, 9),
    roof("Mast", 201, 201, 20),
  ]
  expect words_after(two_spans([], roofs), "e").contains("is unsurveyed · it stands on Hall")
}

test "the spans aren't clear over a gap, but one that starts at a neighbour isn't theirs" {
  // The sample has a gap from 1,490 m. This moves P7 to there, and raises it and P6 clear.
  var viewer = Viewer(sample())
  _ = viewer.press("{hold(7)}s{"l".repeat(10)}{up.repeat(6)}")
  expect viewer.press(hold(6) + up.repeat(3)).contains("Its spans: CLEAR")
  expect viewer.press("{hold(7)}sl{hold(6)}").contains("Its spans: UNSURVEYED at most")
}
