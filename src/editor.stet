// All that keys can change: the trial, the pylon that's held, and where the user is looking. This
// module draws nothing.
import ./app { App }
import ./line { Refusal }
import ./raise { Tenths }
import ./review { Review }
import ./rope { Pylon }
import ./save { NotSaved }
import ./trial { Trial }

pub table Step | length: Int | label: Str {
  metre        | 1_000       | "1 m"
  ten_metres   | 10_000      | "10 m"
  tenth        | 100         | "0.1 m"
}

// `tenths` is none if no raise will do. `lifted` has the neighbours that it newly pulls upward.
pub data Raise { pylon: Size, tenths: Tenths?, lifted: List<Size> }

// What the last key has to say.
pub type Notice =
  | no_pylon
  | refused(pylon: Size, Refusal)
  | raise(Raise)
  | undone(pylon: Size)
  | nothing_to_undo
  | saved(name: Text)
  | not_saved(NotSaved)
  | nothing_to_save
  | unsaved_warning

pub type Editor {
  pub app: App,
  pub readonly trial: Trial,
  pub readonly held: Size? = none,
  pub readonly step: Step = :metre,
  pub readonly notice: Notice? = none,
}

pub fn Editor.new(take review: Review) -> Editor {
  Editor { app: App(review), trial: Trial(review) }
}

pub fn Editor.dismiss_notice(edit self) { @notice = none }

// Takes hold of the pylon that's nearest the cursor. A tie goes to the first.
pub fn Editor.hold(edit self) {
  spec line = (old @trial).line()
  claim line.pylons.size == 2
    or (@held is some(number)
      and line.can_change(number)
      and every other in 1..line.pylons.size - 1 {
        (mine, theirs) = (
          (line.pylons[number].at - old @app.cursor).abs(),
          (line.pylons[other].at - old @app.cursor).abs(),
        )
        mine < theirs or (mine == theirs and number <= other)
      })

  pylons = @trial.line().pylons
  nearest = pylons[1..pylons.size - 1].find_min_by(pylon => (pylon.at - @app.cursor).abs()) else {
    @notice = :no_pylon
    return
  }

  @held = 1 + nearest
  @app.stop_measuring()
  @follow_held()
}

pub fn Editor.let_go(edit self) { @held = none }

fn Editor.follow_held(edit self) {
  if @held is some(number) { @app.go_to(@trial.line().pylons[number].at) }
}

pub fn Editor.cycle_step(edit self) { @step = Step.all[(Int(@step) + 1) % Step.all.size] }

// Moves the held pylon along the route and up, by these many steps.
pub fn Editor.move(edit self, along: Int, up: Int) {
  number = @held else panic("a pylon is held")
  @trial.move(number, along * @step.length, up * @step.length) catch Refusal(why) {
    @notice = :refused(number, why)
  }

  @follow_held()
}

// Raises the held pylon by the least that cures it.
pub fn Editor.raise(edit self) {
  number = @held else panic("a pylon is held")
  before = @trial.review
  tenths = @trial.raise(number)
  neighbours: [Size; 2] = [number - 1, number + 1]
  lifted = neighbours.filter(near => {
    @trial.line().is_lifted(near) and not before.value.design().line.is_lifted(near)
  })

  @notice = :raise(Raise { pylon: number, tenths, lifted })
}

pub fn Editor.undo(edit self) {
  number = @trial.undo() else {
    @notice = :nothing_to_undo
    return
  }

  @notice = :undone(number)
  @app.forget_jump()
  @follow_held()
}

// `write` returns the name of the file that it wrote.
pub fn Editor.save(edit self, write: fn([Pylon]) -> Text fails NotSaved) {
  if not @trial.is_changed() {
    @notice = :nothing_to_save
    return
  }

  name = write(@trial.line().pylons) catch e {
    @notice = :not_saved(e)
    return
  }

  @trial.mark_saved()
  @notice = :saved(name)
}

// Returns whether to quit. If that would lose a trial, it warns first.
pub fn Editor.ask_to_quit(edit self) -> Bool {
  if not @trial.is_unsaved() or @notice is some(:unsaved_warning) { return true }
  @notice = :unsaved_warning
  @app.dialog = none  // It could hide the warning.
  false
}
