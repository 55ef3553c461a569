// The words for the pylon that's held, and for what the last key did. Each line is a list of runs.
import extra/tui { Run, Style }
import ./editor { Editor, Notice }
import ./line { Refusal }
import ./profile { Profile }
import ./units { max_level, metres }

pub fn held_lines(editor: Editor, number: Size) -> List<List<Run>> {
  (pylon, opened) =
    (editor.trial.line().pylons[number], editor.trial.opened.profile.line.pylons[number])
  (at, rope) = (with_change(pylon.at, opened.at), with_change(pylon.rope, opened.rope))
  [
    [
      Run { text: "Holding {pylon.name}", style: Style { bold: true } },
      Run { text: " · step {editor.step.label} · at {at} · rope {rope}" },
    ],
  ]
}

fn with_change(now: Int, opened: Int) -> Text {
  sign = if now >= opened { "+" } else { "" }
  "{metres(now)} ({sign}{metres(now - opened)})"
}

pub fn notice_line(profile: Profile, notice: Notice) -> List<Run> {
  pylons = profile.line.pylons
  text: Text = match notice {
    :no_pylon => "There's no pylon to hold, since this line has only its two stations."
    :refused(number, why) => "Refused: {refusal_text(pylons[number].name, why)}."
    :undone(number) => "Undid the last change, to {pylons[number].name}."
    :nothing_to_undo => "There's nothing to undo."
  }

  [Run { text, style: Style { color: :cyan, bold: true } }]
}

fn refusal_text(name: Str, why: Refusal) -> Text {
  match why {
    :onto(neighbour) => "{name} would land on {neighbour}"
    :past(neighbour) => "{name} would pass {neighbour}"
    :rope_out_of_range => "the rope has to be within {metres(max_level)} of the datum"
    :too_slack(slack) =>
      "in the case {slack.case}, the span after {slack.pylon} would sag by more than 100 km"
  }
}
