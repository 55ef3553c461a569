import file_details
import random
import sim
import system { FakeDisk }
import tasks
import ./designs { any_design, with_spaced_header }
import ./samples { open, sample, sample_files }
import ./viewer { Viewer, any_trial_keys, home, up }

const pylons_csv = "name,distance_m,rope_elevation_m\nA,-5,10\nB,20.0004,12.50\nC,2000,10\n"

fn moved(text: Str, at: Int, rope: Int) -> List<Pylon> {
  var pylons = read_pylons(text)
  pylons[1].at = at
  pylons[1].rope = rope
  pylons
}

test "only a number that has changed is written again" {
  (at, rope, row) = each(
    (20_000, 13_500, "B,20.0004,13.5"),
    (1_200_000, 12_500, "B,1200,12.50"),
    (-1, 0, "B,-0.001,0"),
  )
  expect with_pylons(pylons_csv, moved(pylons_csv, at, rope))
    == pylons_csv.replace("B,20.0004,12.50", row)
}

test "a spreadsheet's mark, line ends, blank lines, quotes and other columns are kept" {
  text = "\u{feff}rope_elevation_m; distance_m ;note;name\r\n"
    + "10;0;\"two\nlines\";A\r\n\r\n12,5;\"20\";=Peña;B\r\n10;40;;C"
  expect with_pylons(text, moved(text, 20_100, 12_600))
    == text.replace("12,5", "12,6").replace("\"20\"", "\"20,1\"")
}

test "a header with a no-break space opens, and is saved as it was" {
  text = sample_files().pylons.replace("rope_elevation_m", "rope_elevation_m\u{a0}")
  files = load.Files { ..sample_files(), pylons: text }
  var viewer = Viewer(open(files))
  expect viewer.press("").contains("6 tight spots")
  _ = viewer.press("e{up}")
  expect with_pylons(text, viewer.editor.trial.line().pylons)
    == text.replace("P5,1010,3751.7", "P5,1010,3752.7")
}

test "any spaces around the columns' names are kept" (seed: u64) {
  var rng = random.new(seed)
  text = with_spaced_header(edit rng, pylons_csv, ',')
  expect with_pylons(text, moved(text, 21_000, 13_500)) == text.replace("20.0004,12.50", "21,13.5")
}

test "any pylons can be written, with any separator" (seed: u64) {
  var rng = random.new(seed)
  pylons = any_design(edit rng).line.pylons
  var text = "name,distance_m,rope_elevation_m\n"
  for number, pylon in pylons { text.add("{pylon.name},{number},0\n") }
  opened = text.replace(",", [",", ";", "\t", "|"][rng.below(4)])
  expect read_pylons(with_pylons(opened, pylons)) == pylons
}

test "after any keys, the trial is what its saved file opens as" (seed: u64) {
  set_time_limit(120s)
  var rng = random.new(seed), viewer = Viewer(sample())
  _ = viewer.press(any_trial_keys(edit rng))
  trial = viewer.editor.trial
  files = load.Files {
    ..sample_files(),
    pylons: with_pylons(sample_files().pylons, trial.line().pylons),
  }

  var afresh = Viewer(open(files))
  expect trial.review.value == afresh.editor.trial.review.value

  // Only the row that says TRIAL may differ.
  keys = home + ["n", "N", "u", "c", "f", "pmpp"][rng.below(6)]
  (shown, expected) = (viewer.frame_after(keys).text(), afresh.frame_after(keys).text())
  expect shown.lines()[0] == expected.lines()[0] and shown.lines()[2..] == expected.lines()[2..]
  for count in expected.lines()[1].split_text(" · ") { expect shown.lines()[1].contains(count) }
}

fn disk_with_pylon_files() -> FakeDisk {
  var disk = FakeDisk.new()
  disk.files["design/pylons.csv"] = copy pylons_csv.bytes
  disk.files["design/pylons-2.csv"] = copy "an earlier trial".bytes
  disk
}

with Fs, Disk, FileInfo, FileControl = disk_with_pylon_files()

fn save_at(at: Int) -> Text {
  PylonFile { folder: "design", text: pylons_csv }.save(moved(pylons_csv, at, 0))
}

test "it takes the lowest number that's free" {
  expect [save_at(1), save_at(2), save_at(3)] == ["pylons-1.csv", "pylons-3.csv", "pylons-4.csv"]
}

test "a name isn't free if a folder or a link has it" {
  io.make_folders("design/pylons-1.csv")
  file_details.make_symlink(each("missing.csv", "pylons.csv"), "design/pylons-3.csv")
  expect save_at(1) == "pylons-4.csv" and not io.exists("design/missing.csv")
}

test "a file that would be misread isn't written" {
  text = "name;distance_m;rope_elevation_m;a, b, c, d, e\nA;0,5;10;\nB;20;10;\nC;40,5;10;\n"
  expect PylonFile { folder: "design", text }.save(moved(text, 20_100, 10_000)) fails NotSaved {
    ..,
  }

  expect Fs.files.size == 2
}

test "designers who save at the same time each get a file of their own" {
  places = [1, 2, 3]
  names = tasks.map(places, at => save_at(at))
  for index, name in names {
    expect read_pylons(io.read_text("design/{name}"))[1].at == places[index]
  }
}

fn keeps_old_files() -> Bool {
  Fs.files.get("design/pylons.csv") == pylons_csv.bytes
    and Fs.files.get("design/pylons-2.csv") == "an earlier trial".bytes
}

test "whatever fails, no old file changes and no trial is left half written" {
  always(keeps_old_files, () => {
    simulate(() => sim.with_crashes(() => {
      _ = save_at(1) catch _ { "" }
    }))

    Disk.restart(Sim.below(9))
  })

  for path, bytes in Fs.files {
    if path.starts_with("design/pylons-") and path != "design/pylons-2.csv" {
      expect bytes == pylons_csv.replace("20.0004,12.50", "0.001,0").bytes
    }
  }
}
