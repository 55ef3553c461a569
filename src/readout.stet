// The words below the picture, which describe the cursor's column or the measurement.
import extra/tui { Run }
import ./app { App }
import ./counts { points_in_stretch }
import ./design { Design }
import ./editor { Editor }
import ./profile { Assessment }
import ./review { Review }
import ./trial_wording { notice_passage }
import ./units { Stretch, metres }
import ./wording { Passage, muted, one_row }

// What the last key said takes the place of any other `remark`.
pub type Readout {
  verdict: Passage,
  place: Passage,
  too_close: Passage?,
  extent: Passage,
  remark: Passage,
}

pub fn Readout.new(editor: Editor, selection: Stretch) -> Readout {
  review = editor.trial.review.value
  design = review.design()
  found = review.profile.assess(selection)
  Readout {
    verdict: :wrapped(wording.verdict_line(design, found)),
    place: one_row(wording.place_line(design, found)),
    too_close: wording.too_close_line(design, found).map(runs => Passage.wrapped(runs)),
    extent: extent(design, editor.app, selection),
    remark: notice_passage(editor) else remark(review, editor.app, selection, found),
  }
}

pub fn Readout.in_full(self) -> List<Passage> {
  too_close = @too_close else return @in_short()
  [@verdict, @place, too_close, @extent, @remark]
}

// Leaves out the line on what's too close.
pub fn Readout.in_short(self) -> List<Passage> { [@verdict, @place, @extent, @remark] }

fn extent(design: Design, app: App, selection: Stretch) -> Passage {
  count = points_in_stretch(design.survey, selection, design.line.extent())
  points = count.with_noun("survey point", "survey points")
  if app.mark is none {
    return one_row("Cursor: {wording.stretch_text(selection)} · {points}", muted)
  }

  // Both ends are part of the stretch, so it's a millimetre longer than they're apart.
  length = metres(selection.length() + 1)
  one_row("Measuring {length}: {wording.stretch_text(selection)} · {points}")
}

// Describes the finding that the user jumped to, which may not be the worst in its column, or else
// a pylon in the selection, or else the two elevations that make up the clearance.
fn remark(review: Review, app: App, selection: Stretch, found: Assessment) -> Passage {
  design = review.design()
  if app.none_of is some(kind) { return one_row("There are no {kind.plural}.") }
  if app.arrival is some(index) {
    finding = review.findings[index]
    kind = finding.kind()
    number = review.findings[..index].count(earlier => earlier.kind() == kind) + 1
    text = "{number} of {review.count(kind)}: {wording.finding_text(design, finding)}"
    return :wrapped([Run { text, style: wording.finding_style(finding) }])
  }

  pylons = design.line.pylons
  nearest = pylons.find_min_by(pylon => {
    (not selection.has(pylon.at), (pylon.at - app.cursor).abs())
  }) else panic("a line has pylons")

  if not selection.has(pylons[nearest].at) {
    text = found.readings.closest.map(reading => wording.elevations(design, reading)) else ""
    return one_row(text, muted)
  }

  :wrapped(wording.pylon_line(design, nearest))
}
