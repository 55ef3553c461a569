// The words and colours for a single result, such as a clearance or a load. heading, readout,
// trial_wording and dialogs put them together.
import extra/tui { Run, Style }
import ./design { Design }
import ./findings { Finding }
import ./profile { Assessment, Reading, Verdict }
import ./units { Stretch, exact_metres, metres }

// A line of words, before it's laid out. The window's edge may cut `one_row` short, so any line
// that names a case has to be `wrapped`.
pub type Passage = wrapped(List<Run>) | one_row(Run)

pub fn one_row(text: Str, style: Style = Style {}) -> Passage { :one_row(Run { text, style }) }

// Each verdict has its own symbol, so that none depends on colour.
pub data Look { word: Str, symbol: Str, style: Style }

pub table look(verdict: Verdict) -> Look {
  :clear      => Look { word: "CLEAR", symbol: "─", style: Style { color: :green } }
  :unsurveyed => Look { word: "UNSURVEYED", symbol: "?", style: Style { color: :magenta, bold: true } }
  :tight      => Look { word: "TIGHT", symbol: "!", style: Style { color: :yellow, bold: true } }
  :strikes    => Look { word: "STRIKES", symbol: "X", style: Style { color: :red, bold: true } }
}

pub const muted = Style { dim: true }
pub const uplift_style = Style { color: :numbered(208), bold: true }

// This is the only way that a clearance is written, so its case always comes with it.
pub fn clearance(design: Design, reading: Reading) -> Text {
  case = design.line.cases[reading.approach.case]
  "{metres(reading.approach.clearance)}, worst case {case.name}"
}

// Writes a clearance, and what's needed there if it's over a roof that has its own figure.
fn clearance_and_figure(design: Design, reading: Reading) -> Text {
  own = design.survey.roof(reading.point)?.own_clearance else return clearance(design, reading)
  "{clearance(design, reading)}, needs {exact_metres(own)}"
}

fn obstacle(design: Design, reading: Reading) -> Text {
  design.survey.roof(reading.point)?.name else "the ground"
}

fn place(design: Design, reading: Reading) -> Text {
  span = reading.approach.span
  (left, right) = (design.line.pylons[span], design.line.pylons[span + 1])
  "over {obstacle(design, reading)} at {metres(reading.approach.at)}, span {left.name}–{right.name}"
}

pub fn elevations(design: Design, reading: Reading) -> Text {
  approach = reading.approach
  floor = design.line.spans[approach.span].floors[approach.case].level(approach.at)
  top = design.survey.edge(reading.point).level(approach.at)
  "Elevation of the cabin floor {metres(floor)}, of what's below it {metres(top)}"
}

pub fn stretch_text(stretch: Stretch) -> Text { "{metres(stretch.from)} to {metres(stretch.to)}" }

pub fn verdict_line(design: Design, found: Assessment) -> List<Run> {
  shown = look(found.verdict)
  badge = Run { text: " {shown.word} ", style: Style { ..shown.style, reverse: true } }
  closest =
    found.readings.closest else return [badge, Run { text: " The clearance here isn't known." }]

  // With ground missing, what was surveyed can only put an upper limit on the clearance.
  limit = if found.is_surveyed { "" } else { "at most " }
  [
    badge,
    Run { text: " {limit}{clearance_and_figure(design, closest)}", style: Style { bold: true } },
  ]
}

pub fn place_line(design: Design, found: Assessment) -> Text {
  closest = found.readings.closest else {
    step = exact_metres(design.survey.max_gap)
    return "The survey stops here, or its points are over {step} apart (--max-gap)."
  }

  if found.is_surveyed { return place(design, closest) }
  "Some ground is unsurveyed. Closest known: {place(design, closest)}"
}

// Says what makes a stretch tight, if its closest thing has all that it needs.
pub fn too_close_line(design: Design, found: Assessment) -> List<Run>? {
  worst = try found.readings.too_close
  if found.readings.closest == worst { return none }
  [Run { text: "Too close: {spot_text(design, worst)}", style: look(:tight).style }]
}

fn spot_text(design: Design, reading: Reading) -> Text {
  "{clearance_and_figure(design, reading)}, over {obstacle(design, reading)}"
}

pub fn pylon_text(design: Design, number: Size) -> Text {
  name = design.line.pylons[number].name
  load = design.line.least_load(number) else return "{name} is a station, which anchors the rope"
  case = design.line.cases[load.case].name

  // This rounds toward uplift, so that a slight one doesn't read as zero.
  force = ((load.newtons / 100.0).floor().abs() / 10.0).to_fixed(1)
  if load.is_uplift() {
    return "{name} is pulled UP by {force} kN, worst case {case}"
  }

  "{name} is pressed down by at least {force} kN, worst case {case}"
}

pub fn pylon_line(design: Design, number: Size) -> List<Run> {
  style = if design.line.is_lifted(number) { uplift_style } else { Style {} }
  [Run { text: pylon_text(design, number), style }]
}

pub fn finding_text(design: Design, finding: Finding) -> Text {
  match finding.problem {
    :tight(spot) => spot_text(design, spot.worst)
    :uplift(pylon) => pylon_text(design, pylon)
    :gap(gap) => "{metres(gap.length())} unsurveyed, from {stretch_text(gap)}"
  }
}

pub fn finding_style(finding: Finding) -> Style {
  match finding.problem {
    :tight(spot) => look(if spot.worst.approach.clearance < 0 { :strikes } else { :tight }).style
    :uplift(_) => uplift_style
    :gap(_) => look(:unsurveyed).style
  }
}
