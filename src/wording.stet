// The words and colours in which results are shown.
import extra/tui { Run, Style }
import ./profile { Assessment, Profile, Reading, Verdict }
import ./units { Stretch, metres }

// Each verdict has its own symbol, so that none depends on colour.
pub data Look { word: Str, symbol: Str, style: Style }

pub table look(verdict: Verdict) -> Look {
  :clear      => Look { word: "CLEAR", symbol: "─", style: Style { color: :green } }
  :unsurveyed => Look { word: "UNSURVEYED", symbol: "?", style: Style { color: :magenta, bold: true } }
  :tight      => Look { word: "TIGHT", symbol: "!", style: Style { color: :yellow, bold: true } }
  :strikes    => Look { word: "STRIKES", symbol: "X", style: Style { color: :red, bold: true } }
}

pub const muted = Style { dim: true }
pub const uplift_style = Style { color: :numbered(208), bold: true }

// This is the only way that a clearance is written, so its case always comes with it.
pub fn clearance(profile: Profile, reading: Reading) -> Text {
  case = profile.line.cases[reading.approach.case]
  "{metres(reading.approach.clearance)}, worst case {case.name}"
}

pub fn place(profile: Profile, reading: Reading) -> Text {
  obstacle = profile.survey.roof(reading.point)?.name else "the ground"
  span = reading.approach.span
  (left, right) = (profile.line.pylons[span], profile.line.pylons[span + 1])
  "over {obstacle} at {metres(reading.approach.at)}, span {left.name}–{right.name}"
}

pub fn stretch_text(stretch: Stretch) -> Text { "{metres(stretch.from)} to {metres(stretch.to)}" }

pub fn verdict_line(profile: Profile, found: Assessment) -> List<Run> {
  shown = look(found.verdict)
  badge = Run { text: " {shown.word} ", style: Style { ..shown.style, reverse: true } }
  closest = found.closest else return [badge, Run { text: " The clearance here isn't known." }]

  // With ground missing, what was surveyed can only put an upper limit on the clearance.
  limit = if found.is_surveyed { "" } else { "at most " }
  [badge, Run { text: " {limit}{clearance(profile, closest)}", style: Style { bold: true } }]
}

pub fn place_line(profile: Profile, found: Assessment) -> Text {
  closest = found.closest else return "Nothing was surveyed here."
  if found.is_surveyed { return place(profile, closest) }
  "Some ground is unsurveyed. Closest known: {place(profile, closest)}"
}
