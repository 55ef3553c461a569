// The words for the pylon that's held, and for what the last key did.
import extra/tui { Run, Style }
import ./design { Design }
import ./editor { Editor, Notice, Raise }
import ./line { Refusal }
import ./rope { Pylon }
import ./survey { Survey }
import ./units { Stretch, max_level, metres }
import ./wording { Passage }

// What the last key said comes last.
pub fn held_passages(editor: Editor, number: Size) -> List<Passage> {
  design = editor.trial.design()
  pylon = design.line.pylons[number]
  opened = editor.trial.opened.value.design().line.pylons[number]
  (at, rope) = (with_change(pylon.at, opened.at), with_change(pylon.rope, opened.rope))
  title = Run { text: "Holding {pylon.name}", style: Style { bold: true } }
  spans = editor.trial.review.profile.assess_spans(number)
  var lines: List<List<Run>> = [
    [title, Run { text: " · step {editor.step.label} · at {at} · rope {rope}" }],
    [Run { text: height_text(design.survey, pylon) + roof_text(design.survey, pylon) }],
    [Run { text: "Its spans: " }] + wording.verdict_line(design, spans),
  ]

  if wording.too_close_line(design, spans) is some(line) { lines.push(line) }
  for near in number - 1..=number + 1 {
    if design.line.can_change(near) { lines.push(wording.pylon_line(design, near)) }
  }

  var passages = lines.map(runs => Passage.wrapped(runs))
  if notice_passage(editor) is some(notice) { passages.push(notice) }
  passages
}

fn height_text(survey: Survey, pylon: Pylon) -> Text {
  ground = survey.ground_levels(Stretch.point(pylon.at))
    else return "Its height is unknown, since the ground is unsurveyed"

  wall = if ground.low < ground.high { ", from the foot of a wall" } else { "" }
  "Its rope is {metres(pylon.rope - ground.low)} above the ground{wall}"
}

fn roof_text(survey: Survey, pylon: Pylon) -> Text {
  under = survey.roofs.filter(roof => roof.extent.has(pylon.at))
  highest = under.max_by(roof => roof.top) else return ""
  " · it stands on {highest.name}"
}

fn with_change(now: Int, opened: Int) -> Text {
  sign = if now >= opened { "+" } else { "" }
  "{metres(now)} ({sign}{metres(now - opened)})"
}

pub fn notice_passage(editor: Editor) -> Passage? {
  :wrapped(notice_line(editor.trial.design(), try editor.notice))
}

pub fn notice_line(design: Design, notice: Notice) -> List<Run> {
  pylons = design.line.pylons
  text: Text = match notice {
    :no_pylon => "There's no pylon to hold, since this line has only its two stations."
    :refused(number, why) => "Refused: {refusal_text(pylons[number].name, why)}."
    :raise(raise) => raise_text(design, raise)
    :undone(number) => "Undid the last change, to {pylons[number].name}."
    :nothing_to_undo => "There's nothing to undo."
    :saved(name) => "Saved the trial as {name}."
    :not_saved(failure) => "The trial is kept, but couldn't be saved: {failure.reason}."
    :nothing_to_save => "There's no trial, so nothing was written."
    :unsaved_warning => "The trial isn't saved. Press q again to quit, or w to save it."
  }

  [Run { text, style: Style { color: :cyan, bold: true } }]
}

fn raise_text(design: Design, raise: Raise) -> Text {
  name = design.line.pylons[raise.pylon].name
  var text: Text = match raise.tenths {
    none => "No raise up to 50 m will do for {name}."
    some(0) => "No raise is needed for {name}."
    some(tenths) => "Raised {name} by {tenths / 10}.{tenths % 10} m."
  }

  for near in raise.lifted { text.add(" Now {wording.pylon_text(design, near)}.") }
  if not design.survey.is_surveyed(design.line.around(raise.pylon)) {
    text.add(" Part of its spans is unsurveyed.")
  }

  text
}

fn refusal_text(name: Str, why: Refusal) -> Text {
  match why {
    :onto(neighbour) => "{name} would land on {neighbour}"
    :past(neighbour) => "{name} would pass {neighbour}"
    :rope_out_of_range => "the rope has to be within {metres(max_level)} of the datum"
    :too_slack(slack) =>
      "in the case {slack.case}, the span after {slack.pylon} would sag by more than 100 km"
  }
}
