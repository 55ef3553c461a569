import random
import ./designs { any_design }
import ./fixtures { plain, pylons, roof, sagging }
import ./survey { Survey }

test "a review that's kept up to date equals a new one" (seed: u64) {
  var rng = random.new(seed)
  design = any_design(edit rng, [3_000, 27_000][rng.below(2)])

  // If much is required, one spot runs under many spans.
  usual_clearance = [design.usual_clearance, rng.below(60_000)][rng.below(2)]
  var review = Review(Design(design.line, design.survey, usual_clearance))
  if design.line.pylons.size == 2 { return }
  for _ in 0..6 {
    number = rng.between(1, design.line.pylons.size - 2)
    room = review.design().line.around(number)
    level = review.design().line.pylons[number].rope + rng.between(-30_000, 30_000)
    line = review.design().line.with_pylon(number, rng.between(room.from + 1, room.to - 1), level)
    review = review.with_line(line, number)
    expect review == Review(Design(line, design.survey, usual_clearance))
  }
}

test "a roof that starts far from the changed pylon is judged again" {
  line = Line(pylons([(0, 60), (200, 60), (400, 60), (600, 60), (800, 60)]), [sagging("Full", 10)])
  review = Review(Design(line, Survey(plain(0, 800), [roof("Wire", 0, 700, 40)], 25_000), 5_000))
  lowered = review.with_line(line.with_pylon(3, 600_000, 55_000), 3)
  expect review.tally.failing == 0 and lowered.tally.failing == 1 and lowered.count(:tight) == 2
}
