import random
import ./design { Design }
import ./designs { any_design }
import ./fixtures { plain, two_spans }

test "after any moves and undos, the review is that of the same pylons afresh" (seed: u64) {
  var rng = random.new(seed)
  design = any_design(edit rng)
  if design.line.pylons.size == 2 { return }
  var trial = Trial(Review(design)), versions: List<List<Pylon>> = [design.line.pylons]
  for _ in 0..12 {
    if rng.below(3) == 0 {
      expect (trial.undo() is none) == (versions.size == 1)
      if versions.size > 1 { _ = versions.pop() }
    } else {
      number = rng.between(1, design.line.pylons.size - 2)
      (along, up) = (rng.between(-40_000, 40_000), rng.between(-20_000, 20_000))
      var pylons = versions[versions.size - 1]
      pylons[number].at += along
      pylons[number].rope += up
      if pylons[number - 1].at < pylons[number].at < pylons[number + 1].at {
        trial.move(number, along, up)
        versions.push(pylons)
      } else {
        expect trial.move(number, along, up) fails _
      }
    }

    line = Line(versions[versions.size - 1], design.line.cases)
    expect trial.review.value == Review(Design(line, design.survey, design.usual_clearance))
  }
}

test "a move and its opposite leave no change, and are each undone" {
  var trial = Trial(Review(two_spans(plain(0, 400), [])))
  trial.move(1, 0, 1_000)
  trial.move(1, 0, -1_000)
  expect not trial.is_changed()
  expect trial.undo() == 1 and trial.is_changed()
  expect trial.undo() == 1 and not trial.is_changed()
  expect trial.undo() is none
}
