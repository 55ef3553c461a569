// The list of findings and the help, which open over the side view.
import extra/term_ui as ui
import ./editor { Editor }
import ./units { metres }
import ./wording { muted }

const help = """
  ← →  h l     move the cursor a column
  PgUp PgDn    move it half a screen (also H and L)
  Home End     go to a station
  ↑ ↓  + -     zoom in and out, and 0 fits the whole route
  n u g p      next tight spot, uplift, gap or pylon
  N U G P      the same, backward
  c            go to the closest place of all
  f            list all of the findings
  m            start or stop measuring from the cursor
  e            hold the nearest pylon, until Enter or Esc
    ↑ ↓  ← →   raise, lower or move it by a step (also h l)
    s          make the step 1 m, 10 m or 0.1 m
    a          raise it just clear of tight spots and uplift
  z            undo the last step or raise
  w            save the trial as a new pylons-N.csv
  q            quit (twice for an unsaved trial)

  ⣿⣿⣿          the band of cabin floors, in all cases
  ▲  ▬         a roof that's narrower than a column, or wider
  ─  !  X      clear, too tight, or the cabins would strike
  ?  \u{2571}\u{2571}\u{2571}       unsurveyed
  ↑            the rope would pull upward on this pylon
  """

pub fn show(edit editor: Editor) {
  match editor.app.dialog {
    some(:help) => help_dialog(edit editor)
    some(:findings(selected)) => findings_dialog(edit editor, selected)
    none => {}
  }
}

fn help_dialog(edit editor: Editor) {
  ui.dialog("help", "Keys and symbols (Esc closes this)", width: :at_most(64), () => {
    ui.text(help)
    close_keys(edit editor, '?')
  })
}

fn findings_dialog(edit editor: Editor, selected: Size) {
  ui.dialog("findings", "Findings", width: :percent(96), height: :percent(80), () => {
    review = editor.trial.review
    findings = review.findings
    if findings.is_empty() {
      ui.label("No tight spots, no uplift and no gaps in the survey.")
    }

    chosen = ui.list("findings", findings.size, selected, index => {
      finding = findings[index]
      text =
        "{metres(finding.at).pad_start(12)}  {wording.finding_text(review.value.design(), finding)}"
      ui.text(text, style: wording.finding_style(finding))
    })

    editor.app.dialog = :findings(chosen)
    ui.label("↑↓ choose  Enter go there  Esc close", style: muted)

    if not findings.is_empty() and ui.is_pressed(:enter) {
      editor.app.go_to_finding(review.value, chosen)
      editor.app.dialog = none
    }

    close_keys(edit editor, 'f')
  })
}

// The key that opened a dialog closes it too.
fn close_keys(edit editor: Editor, opener: Char) {
  if ui.is_pressed(:escape) or ui.is_pressed(:char(opener)) { editor.app.dialog = none }
  quit_key(edit editor)
}

// A dialog takes all of the keys, so each needs this as well as the view.
pub fn quit_key(edit editor: Editor) {
  if ui.is_pressed(:char('q')) and editor.ask_to_quit() { ui.quit() }
}
