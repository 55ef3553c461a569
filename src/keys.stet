// What each key does. The help and the list of findings have their own keys, in dialogs.stet.
import extra/term_ui as ui
import extra/tui
import ./app { App }
import ./dialogs
import ./editor { Editor }
import ./rope { Pylon }
import ./save { NotSaved }
import ./viewport { Width }

pub const hints = "? help  q quit  ←→ pan  ↑↓ zoom  n tight  u uplift  g gap  m measure  f list"
pub const held_hints = "? help  Enter let go  ↑↓ rope  ←→ move  s step  a raise  z undo  w save"

// The keys that work even in a window that's too small.
pub fn at_any_size(edit editor: Editor, write: fn([Pylon]) -> Text fails NotSaved) {
  dismiss_notice_at_next_key(edit editor)
  dialogs.quit_key(edit editor)
  if ui.is_pressed(:char('w')) { editor.save(write) }
}

// All of the other keys. `width` is that of the picture.
pub fn on_side_view(edit editor: Editor, width: Width) {
  if editor.held is none { cursor_keys(edit editor.app, width) } else { held_keys(edit editor) }
  zoom_keys(edit editor.app, width)
  leaving_keys(edit editor, width)
  if ui.is_pressed(:char('e')) { editor.hold() }
  if ui.is_pressed(:char('z')) { editor.undo() }
  if ui.is_pressed(:char('?')) { editor.app.dialog = :help }
}

// Intercepting a key costs another pass of the view, so it's only done while there's a notice.
fn dismiss_notice_at_next_key(edit editor: Editor) {
  if editor.notice is none { return }
  ui.intercept_keys(event => {
    // The warning has to be there for a second q. Any other notice is drawn again by Ctrl-L.
    stays = if editor.notice is some(:unsaved_warning) {
      event is :key(:char('q'), :plain)
    } else {
      event is :key(:char('l'), :ctrl)
    }

    if not stays { editor.dismiss_notice() }
    false
  })
}

fn cursor_keys(edit app: App, width: Width) {
  if ui.is_pressed(:left) or ui.is_pressed(:char('h')) { app.pan(-1, width) }
  if ui.is_pressed(:right) or ui.is_pressed(:char('l')) { app.pan(1, width) }
  if ui.is_pressed(:up) { app.zoom_in(width) }
  if ui.is_pressed(:down) { app.zoom_out(width) }
}

fn held_keys(edit editor: Editor) {
  if ui.is_pressed(:left) or ui.is_pressed(:char('h')) { editor.move(-1, 0) }
  if ui.is_pressed(:right) or ui.is_pressed(:char('l')) { editor.move(1, 0) }
  if ui.is_pressed(:up) { editor.move(0, 1) }
  if ui.is_pressed(:down) { editor.move(0, -1) }
  if ui.is_pressed(:char('s')) { editor.cycle_step() }
  if ui.is_pressed(:char('a')) { editor.raise() }
  if ui.is_pressed(:enter) or ui.is_pressed(:escape) { editor.let_go() }
}

fn zoom_keys(edit app: App, width: Width) {
  if ui.is_pressed(:char('+')) { app.zoom_in(width) }
  if ui.is_pressed(:char('-')) { app.zoom_out(width) }
  if ui.is_pressed(:char('0')) { app.zoom_to_fit() }
}

// Returns whether the key is pressed, and if so lets go of any pylon.
fn leaves(edit editor: Editor, key: tui.Key) -> Bool {
  if not ui.is_pressed(key) { return false }
  editor.let_go()
  true
}

// The keys that page, jump, list or measure.
fn leaving_keys(edit editor: Editor, width: Width) {
  if leaves(edit editor, :page_up) or leaves(edit editor, :char('H')) {
    editor.app.pan(-width / 2, width)
  }

  if leaves(edit editor, :page_down) or leaves(edit editor, :char('L')) {
    editor.app.pan(width / 2, width)
  }

  if leaves(edit editor, :home) { editor.app.go_to(Int.min_value()) }
  if leaves(edit editor, :end) { editor.app.go_to(Int.max_value()) }

  // This stays frozen, or the whole review would be copied when the editor changes.
  review = editor.trial.review
  if leaves(edit editor, :char('n')) { editor.app.jump(review.value, :tight, :forward) }
  if leaves(edit editor, :char('N')) { editor.app.jump(review.value, :tight, :backward) }
  if leaves(edit editor, :char('u')) { editor.app.jump(review.value, :uplift, :forward) }
  if leaves(edit editor, :char('U')) { editor.app.jump(review.value, :uplift, :backward) }
  if leaves(edit editor, :char('g')) { editor.app.jump(review.value, :gap, :forward) }
  if leaves(edit editor, :char('G')) { editor.app.jump(review.value, :gap, :backward) }
  if leaves(edit editor, :char('p')) { editor.app.jump_to_pylon(review.value, :forward) }
  if leaves(edit editor, :char('P')) { editor.app.jump_to_pylon(review.value, :backward) }
  if leaves(edit editor, :char('c')) { editor.app.jump_to_closest(review.value) }
  if leaves(edit editor, :char('f')) { editor.app.open_findings(review.value) }
  if leaves(edit editor, :char('m')) or (editor.app.mark is not none and ui.is_pressed(:escape)) {
    editor.app.toggle_mark(width)
  }
}
