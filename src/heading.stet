// The words above the picture, which sum up the whole line.
import extra/tui { Run, Style }
import ./findings { Kind }
import ./review { Review }
import ./trial { Trial }
import ./units { exact_metres }
import ./wording { Passage, muted, one_row }

pub data Heading { closest: Passage, findings: Passage, survey_points: Passage }

pub fn Heading.new(trial: Trial) -> Heading {
  Heading {
    closest: closest_place(trial.review.value),
    findings: finding_counts(trial),
    survey_points: point_counts(trial.review.value),
  }
}

fn closest_place(review: Review) -> Passage {
  closest = if review.closest is some(reading) {
    "Closest surveyed: {wording.clearance(review.design(), reading)}"
  } else {
    "Nothing under the line was surveyed"
  }

  figure = review.closest.map(reading => review.design().needs(reading.point))
    else review.design().usual_clearance
  needed = Run { text: " · needs {exact_metres(figure)}" }
  :wrapped([Run { text: closest, style: Style { bold: true } }, needed])
}

fn finding_counts(trial: Trial) -> Passage {
  now = Kind.all.map(kind => trial.review.value.count(kind).with_noun(kind.noun, kind.plural))
  if not trial.is_changed() { return one_row(now.join(" · ")) }

  compared = Kind.all.map(
    kind => now[Int(kind)] + match kind {
      :tight => " ({trial.opened.value.count(kind).with_commas()} at opening)"
      :uplift => " ({trial.opened.value.count(kind).with_commas()})"
      :gap => ""
    }
  )

  badge = Run { text: " TRIAL ", style: Style { bold: true, reverse: true } }
  :wrapped([badge, Run { text: " {compared.join(" · ")}" }])
}

fn point_counts(review: Review) -> Passage {
  tally = review.tally
  (passing, failing) = (tally.passing.with_commas(), tally.failing.with_commas())
  beyond = tally.off_line.with_commas()
  points = review.design().survey.size().with_noun("survey point", "survey points")
  one_row("{points}: {passing} pass, {failing} too close, {beyond} beyond the stations", muted)
}
