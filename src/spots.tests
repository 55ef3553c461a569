import random
import ./batches { batch_size }
import ./fixtures { plain, pylons, roof, sagging }
import ./line { Line }
import ./rope { LoadCase, Pylon }
import ./survey { GroundPoint, Roof }

fn tight_spots(design: Design) -> List<Spot> {
  profile = Profile(design)
  SpotsByBatch(profile).joined(profile)
}

// A line of about 10 cm, so that the model can visit each millimetre.
fn tiny_design(seed: u64, point_limit: Int) -> Design {
  var rng = random.new(seed)
  towers = List.filled_by(3, number => {
    Pylon { name: "P", at: 50 * number + rng.below(20), rope: rng.between(90, 110) }
  })

  cases = List.filled_by(rng.between(1, 3), _ => LoadCase {
    ..sagging("tiny", 1),
    tension_newtons: 1,
    rope_grams_per_metre: rng.below(20_000),
    drop: rng.below(30),
  })

  points = List.filled_by(rng.below(point_limit), _ => {
    GroundPoint {
      at: rng.below(26) * 5,
      level: rng.between(20, 90),
      follows_break: rng.below(9) == 0,
    }
  })

  roofs = List.filled_by(rng.below(4), _ => {
    from = rng.below(120)
    Roof {
      name: "roof",
      extent: Stretch { from, to: from + rng.below(90) },
      top: rng.between(40, 90),
      own_clearance: if rng.chance(0.5) { rng.below(40) } else { none },
    }
  })

  Design(Line(towers, cases), Survey(points, roofs, 40), rng.below(20))
}

// Returns each run of millimetres where the survey points in `first..end` have less than `needed`,
// and its least clearance.
fn walk(design: Design, first: Size, end: Size, needed: Int) -> List<(Stretch, Int)> {
  var runs = List<(Stretch, Int)>()
  for at in 0..130 {
    here = Stretch.point(at)
    clearances = List
      .filled_by(end - first, i => design.line.closest(design.survey.edge(first + i), here))
      .filter_map(approach => approach?.clearance)
    least = clearances.min() else continue
    if least >= needed { continue }
    if edit runs.last() is some(run) and run.0.to == at - 1 {
      run = (run.0.joined(here), min(run.1, least))
    } else {
      runs.push((here, least))
    }
  }

  runs
}

test "the spots are the runs that a walk along each obstacle finds" (seed: u64) {
  design = tiny_design(seed, each(16, 4 * batch_size))
  first_roof = design.survey.ground.size
  var expected = walk(design, 0, first_roof, design.usual_clearance)
  for number, roof in design.survey.roofs {
    point = first_roof + number
    expected += walk(design, point, point + 1, roof.own_clearance else design.usual_clearance)
  }

  expect tight_spots(design).map(spot => (spot.extent, spot.worst.approach.clearance)) == expected
}

test "of cases that tie, a spot names the first, even if another is tight sooner" {
  cases: List<LoadCase> = [sagging("slack", 10), sagging("long hanger", 2, drop: 12)]
  survey = Survey(plain(0, 200), [roof("hall", 10, 190, 33)], 25_000)
  spots = tight_spots(Design(Line(pylons([(0, 50), (200, 50)]), cases), survey, 5_000))
  expect spots.map(spot => spot.worst.approach)
    == [Approach { at: 100_000, clearance: 3_000, span: 0, case: 0 }]
}
