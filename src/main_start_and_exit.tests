// How the real main starts and ends: its options, refusals, signals and exit codes. Each test calls
// it once, on a fake terminal. Time is simulated, so waiting takes no time.
import sockets { FakeSignals }
import system { FakeDisk, FakeEnv, FakeLog, FakeStdin, FakeStdout }
import unix { FakeTerminal }
import ./main as program
import ./viewer { ctrl_c }

fn disk_with_design() -> FakeDisk {
  var disk = FakeDisk.new()
  for (name, text) in [
    ("ground", "distance_m,elevation_m\n0,100\n40,100\n"),
    ("roofs", "name,from_m,to_m,elevation_m\nSchool,10,30,110\n"),
    ("pylons", "name,distance_m,rope_elevation_m\nA,0,120\nB,40,120\n"),
    ("cases", "name,tension_kn,rope_kg_per_m,cabin_kg,spacing_m,drop_m\nFull,400,0,0,60,4\n"),
  ] {
    disk.files["design/{name}.csv"] = copy text.bytes
  }

  disk
}

with Env = FakeEnv { vars: Map(), arguments: ["design"] },
  Fs, Disk = disk_with_design(),
  Log = FakeLog.new(),
  Signals = FakeSignals.new(),
  Stdin = FakeStdin { input: [], stays_open: true },
  Stdout, Console = FakeStdout.new(),
  Terminal = FakeTerminal.new()

test "q quits, and the terminal is put back" {
  // If the q were lost, the program would rightly keep running.
  run_as_written()
  Stdin.after(1s, "+")
  Stdin.after(2s, "q")
  expect program.main() == 0 and Terminal.mode is :normal
  expect Stdout.out.contains("at most 6.00 m, worst case Full")
}

test "Ctrl-C isn't a success" {
  run_as_written()
  Stdin.after(1s, ctrl_c)
  expect program.main() == 130
}

test "the terminal is put back after SIGTERM" {
  run_as_written()  // If the signal were lost, the program would rightly keep running.
  Signals.after(1s, :term)
  _ = program.main()
  expect Terminal.mode is :normal and Signals.exit_signal == :term
}

test "it says so if there's no terminal" {
  Terminal.attached = false
  expect program.main() == 1 and Log.lines.any(line => line.contains("can't use the terminal"))
}

test "the options set the gap and the clearance" {
  run_as_written()
  Env.arguments = ["design", "--max-gap", "40", "--min-clearance", each("6", "6.001")]
  Stdin.after(1s, "q")
  expect program.main() == 0 and not Stdout.out.contains("at most")
  expect Stdout.out.contains(if Env.arguments[4] == "6" { " CLEAR " } else { " TIGHT " })
}

test "a negative clearance is a wrong option" {
  Env.arguments = ["design", "--min-clearance=-1"]
  expect program.main() == 2
}

test "a missing list of roofs isn't taken for an empty one" {
  _ = Fs.files.swap_remove("design/roofs.csv")
  expect program.main() == 1 and Log.lines.any(line => line.contains("roofs.csv"))
}

test "a bad row is reported with its file and line" {
  Fs.files["design/ground.csv"] = copy "distance_m,elevation_m\n0,high\n".bytes
  expect program.main() == 1
  expect Log.lines == ["clearance: ground.csv: line 2: elevation_m must be a number"]
}

test "a row that isn't UTF-8 is reported with its file and line" {
  // Spreadsheets on Windows often save an ñ as this one byte.
  Fs.files["design/roofs.csv"] = concat([
    "name,from_m,to_m,elevation_m\r\nPeña,1,2,110\r\nSe".bytes,
    [0xf1],
    "or,3,4,110\r\n".bytes,
  ])
  expect program.main() == 1
  expect Log.lines == ["clearance: roofs.csv: line 3: it isn't UTF-8 text"]
}

test "--pylons opens another file in place of pylons.csv" {
  run_as_written()
  _ = Fs.files.swap_remove("design/pylons.csv")
  Fs.files["design/high.csv"] = copy "name,distance_m,rope_elevation_m\nA,0,123\nB,40,123\n".bytes
  Env.arguments = ["design", "--pylons", "high.csv"]
  Stdin.after(1s, "q")
  expect program.main() == 0 and Stdout.out.contains("at most 9.00 m, worst case Full")
}

test "a fault in the file that --pylons names is reported with that name" {
  (rows, problem) = each(
    ("A,0,123\nB,40,high\n", "line 3: rope_elevation_m must be a number"),
    ("A,0,123\n", "a line needs two stations"),
  )
  Fs.files["design/high.csv"] = copy "name,distance_m,rope_elevation_m\n{rows}".bytes
  Env.arguments = ["design", "--pylons", "high.csv"]
  expect program.main() == 1 and Log.lines == ["clearance: high.csv: {problem}"]
}

test "--pylons has to name a file of the folder" {
  (name, code) = each(("missing.csv", 1), ("design/pylons.csv", 2), ("../design/pylons.csv", 2))
  Env.arguments = ["design", "--pylons", name]
  expect program.main() == code
}
