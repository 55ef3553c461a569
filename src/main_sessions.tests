// Whole sessions of the real main, on a simulated machine with a copy of the sample. A test can
// answer the screen, look at the files that were saved, and start the program again.
import extra/tui
import server/scenarios { HostProcess, becomes_true, main_host, run_command, start_command }
import ./main as program
import ./samples { roofs_with_figure, sample_files }
import ./viewer { ctrl_c, enter, hold, right, unwrapped, up }

fn copy_sample() {
  files = sample_files()
  scenarios.write_file("sample/ground.csv", files.ground)
  scenarios.write_file("sample/roofs.csv", files.roofs)
  scenarios.write_file("sample/pylons.csv", files.pylons)
  scenarios.write_file("sample/cases.csv", files.cases)
}

fn screen(process: HostProcess) -> Text {
  var pane = tui.Pane.new(80, 24, 0)
  _ = pane.push(process.terminal_output().bytes)
  unwrapped(pane.frame(0).text())
}

fn press(process: HostProcess, keys: Str, expected: Str) {
  process.type_text(keys)
  _ = becomes_true(1s, () => screen(process).contains(expected))
  expect screen(process).contains(expected)
}

fn quit(process: HostProcess) {
  process.type_text("q")
  expect process.wait_for_exit(1s) == 0
}

test "a trial is saved beside the design, and opened again" with scenarios {
  scenarios.run(program.main, autostart: false, () => {
    copy_sample()
    opened = sample_files().pylons
    first = start_command("sample", has_terminal: true)
    press(first, hold(1) + "a", "Raised P1 by 5.0 m")
    press(first, "q", "The trial isn't saved")
    press(first, "w", "Saved the trial as pylons-1.csv")
    quit(first)

    second = start_command("sample --pylons pylons-1.csv", has_terminal: true)
    press(second, "", "needs 5.00 m 5 tight spots · 3 pylons with uplift")
    press(second, hold(1) + right + "{enter}w", "Saved the trial as pylons-2.csv")
    quit(second)

    expect scenarios.read_file("sample/pylons.csv") == opened
    expect scenarios.read_file("sample/pylons-1.csv") == opened.replace("170,3657.8", "170,3662.8")
    expect scenarios.read_file("sample/pylons-2.csv") == opened.replace("170,3657.8", "171,3662.8")
  })
}

test "the walk through the sample goes as README.md says" with scenarios {
  scenarios.run(program.main, autostart: false, () => {
    copy_sample()
    process = start_command("sample", has_terminal: true)
    press(process, "", "Cursor: 1,095.00 m to 1,099.99 m · 1 survey point")
    press(process, "n", "1 of 6: 2.59 m, worst case Full and slack, over Colegio Ayacucho")
    press(process, "ea", "Raised P2 by 4.8 m. Now P1 is pulled UP by 4.8 kN")
    press(process, "zPea", "Raised P1 by 5.0 m.")
    press(process, "", "TRIAL 5 tight spots (6 at opening) · 3 pylons with uplift (3)")
    press(process, "w", "Saved the trial as pylons-1.csv")
    quit(process)
  })
}

test "a saved trial has the separator, mark and notes of the file as it was opened" with scenarios {
  scenarios.run(program.main, autostart: false, () => {
    copy_sample()
    opened = sample_files().pylons
      .replace(",", ";")
      .replace(".", ",")
      .replace("\n", ";\n")
      .replace("rope_elevation_m;", "rope_elevation_m;note")
      .replace("P1;170;3657,8;", `P1;170,004;3657,8;"plaza; lado sur"`)
    scenarios.write_file("sample/pylons.csv", opened)
    process = start_command("sample", has_terminal: true)
    press(process, hold(1) + "ss" + right + up, "TRIAL")
    scenarios.write_file("sample/pylons.csv", "someone else's edit")
    press(process, "w", "pylons-1.csv")
    quit(process)
    expect scenarios.read_file("sample/pylons-1.csv")
      == opened.replace("170,004;3657,8", "170,104;3657,9")
  })
}

test "with no trial, w writes nothing" with scenarios {
  scenarios.run(program.main, autostart: false, () => {
    copy_sample()
    process = start_command("sample --min-clearance 30", has_terminal: true)
    press(process, hold(2) + "a", "No raise up to 50 m will do")
    press(process, "w", "There's no trial")
    quit(process)
    expect scenarios.read_file("sample/pylons-1.csv") is none
  })
}

test "each w writes a new file, until the trial is undone" with scenarios {
  scenarios.run(program.main, autostart: false, () => {
    copy_sample()
    process = start_command("sample", has_terminal: true)
    press(process, "e{up}w", "Saved the trial as pylons-1.csv")
    press(process, "w", "Saved the trial as pylons-2.csv")
    press(process, "zw", "There's no trial, so nothing was written.")
    quit(process)

    raised = sample_files().pylons.replace("P5,1010,3751.7", "P5,1010,3752.7")
    expect scenarios.read_file("sample/pylons-1.csv") == raised
    expect scenarios.read_file("sample/pylons-2.csv") == raised
    expect scenarios.read_file("sample/pylons-3.csv") is none
  })
}

test "if writing fails, it says why and keeps the trial" with scenarios {
  scenarios.run(program.main, autostart: false, () => {
    copy_sample()
    process = start_command("sample", has_terminal: true)
    main_host().edit_disk(disk => { disk.free_bytes = 0 })
    press(process, hold(1) + up + "w", "couldn't be saved: sample/pylons-1.csv: the disk is full")
    expect screen(process).contains("TRIAL") and scenarios.read_file("sample/pylons-1.csv") is none
    press(process, "q", "The trial isn't saved")

    main_host().edit_disk(disk => { disk.free_bytes = 1_000_000 })
    press(process, "w", "Saved the trial as pylons-1.csv")
    quit(process)
  })
}

test "Ctrl-C ends an unsaved trial at once" with scenarios {
  scenarios.run(program.main, autostart: false, () => {
    copy_sample()
    process = start_command("sample", has_terminal: true)
    press(process, hold(1) + up, "TRIAL")
    process.type_text(ctrl_c)
    expect process.wait_for_exit(1s) == 130
  })
}

test "a bad figure stops the program, with its file and line" with scenarios {
  cell = each("-1", "8 m", "100001")
  scenarios.run(program.main, autostart: false, () => {
    copy_sample()
    scenarios.write_file("sample/roofs.csv", roofs_with_figure("Power line", cell))
    ended = run_command("sample")
    expect ended.exit_code == 1 and ended.stderr.contains("roofs.csv: line 28: min_clearance_m")
  })
}
