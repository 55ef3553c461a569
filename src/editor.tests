import ./design { Design }
import ./fixtures { plain, pylons, sagging }
import ./line { Line }
import ./load
import ./samples { open, sample }
import ./survey { Survey }
import ./viewer {
  Viewer, ctrl_l, down, end, enter, escape, hold, home, left, page_down, page_up, right,
  sample_after, tab, up,
}

fn viewer_of(places: [(Int, Int)]) -> Viewer {
  Viewer(
    Design(Line(pylons(places), [sagging("Full", 10)]), Survey(plain(0, 400), [], 25_000), 5_000)
  )
}

test "e holds the nearest pylon, the earlier in a tie, and never a station" {
  (cursor, number) = each((0, 1), (200_000, 1), (200_001, 2), (400_000, 2))
  var viewer = viewer_of([(0, 50), (100, 50), (300, 50), (400, 50)])
  viewer.editor.app.go_to(cursor)
  expect viewer.press("e").contains("Holding P{number + 1}")
  expect viewer.editor.app.cursor == viewer.editor.trial.line().pylons[number].at
}

test "e says so if there are only stations" {
  var viewer = viewer_of([(0, 50), (400, 50)])
  expect viewer.press("e").contains("There's no pylon to hold") and viewer.editor.held is none
  expect not viewer.press("x").contains("There's no pylon to hold")
}

test "e ends a measurement" { expect not sample_after("mlle{enter}").contains("Measuring") }

test "s and a do nothing unless a pylon is held" {
  var viewer = Viewer(sample())
  opening = viewer.frame_after("").runs()
  expect viewer.frame_after("s").runs() == opening and viewer.frame_after("a").runs() == opening
  screen = viewer.press("e")
  expect screen.contains("Holding P5 · step 1 m") and not screen.contains("TRIAL")
}

test "the arrows move the held pylon by the step, and the cursor follows" {
  (keys, expected) = each(
    ("", "step 1 m · at 350.00 m (+0.00 m) · rope 3,692.20 m (+0.00 m)"),
    ("{up}{right}l", "step 1 m · at 352.00 m (+2.00 m) · rope 3,693.20 m (+1.00 m)"),
    ("s{down}{left}h", "step 10 m · at 330.00 m (-20.00 m) · rope 3,682.20 m (-10.00 m)"),
    ("ss{down}l", "step 0.1 m · at 350.10 m (+0.10 m) · rope 3,692.10 m (-0.10 m)"),
    ("sssl", "step 1 m · at 351.00 m (+1.00 m)"),
  )
  var viewer = Viewer(sample())
  expect viewer.press(hold(2) + keys).contains("Holding P2 · {expected}")
  expect viewer.editor.app.cursor == viewer.editor.trial.line().pylons[2].at
}

test "while a pylon is held, + - and 0 zoom, and the arrows don't" {
  (keys, scale) = each(("+", 2_000), ("-", 10_000), ("0", 26_028), (up, 5_000), (down, 5_000))
  var viewer = Viewer(sample())
  expect viewer.press(hold(2) + keys).contains("Holding P2")
  expect viewer.editor.app.viewport(73).scale == scale
}

test "Enter and Esc let go, and keep the changes" {
  screen = sample_after(hold(2) + up + each(enter, escape))
  expect screen.contains("TRIAL") and not screen.contains("Holding")
}

test "keys that jump, page, list or measure let go, and then act as usual" {
  key = each(
    "n",
    "N",
    "u",
    "U",
    "g",
    "G",
    "p",
    "P",
    "c",
    "H",
    "L",
    "f",
    "m",
    home,
    end,
    page_up,
    page_down,
  )
  expect sample_after(hold(2) + up + key) == sample_after(hold(2) + up + enter + key)
}

test "the help doesn't let go, and no key changes the pylon behind it" {
  screen = sample_after(hold(2) + "?{up}l{escape}")
  expect screen.contains("Holding P2") and not screen.contains("TRIAL")
}

test "the heading says TRIAL, with the opening counts, until all is undone" {
  var viewer = Viewer(sample())
  opening = viewer.press(hold(2))
  expect not opening.contains("TRIAL")
  expect viewer.press(up.repeat(3))
    .contains("TRIAL 6 tight spots (6 at opening) · 4 pylons with uplift (3) · 2 survey gaps")
  expect viewer.press("zz").contains("TRIAL")
  expect not viewer.press("z").contains("TRIAL")
  expect viewer.press("z").contains("There's nothing to undo.")
  expect viewer.press("x") == opening
  _ = viewer.press("q")
  expect viewer.session.has_quit()
}

test "a step past a neighbour is refused, and leaves nothing to undo" {
  var viewer = Viewer(sample())
  expect viewer.press(hold(9) + "s" + right.repeat(12)).contains("at 1,895.00 m (+120.00 m)")
  screen = viewer.press(right)
  expect screen.contains("P9 would pass Mirador") and screen.contains("at 1,895.00 m (+120.00 m)")
  expect viewer.press("z").contains("at 1,885.00 m (+110.00 m)")
  expect viewer.editor.app.cursor == 1_885_000
}

test "a step onto a neighbour or out of range says why" {
  (key, why) = each((left, "P2 would land on P1"), (up, "within 9,000.00 m of the datum"))
  var viewer = viewer_of([(0, 9_000), (1, 9_000), (400, 9_000)])
  screen = viewer.press("e" + key)
  expect screen.contains(why) and not screen.contains("TRIAL")
}

test "a step that would sag a span out of range is refused, and leaves nothing to undo" {
  files = load.Files {
    ground: "distance_m,elevation_m\n",
    roofs: "name,from_m,to_m,elevation_m\n",
    pylons: "name,distance_m,rope_elevation_m\nA,0,3620\nB,200,3620\nC,400,3620\n",
    cases: "name,tension_kn,rope_kg_per_m,cabin_kg,spacing_m,drop_m\nLimp,0.005,10,0,60,4\n",
  }

  var viewer = Viewer(open(files), (100, 30))
  expect viewer.press("el").contains("Holding B · step 1 m · at 201.00 m")
  screen = viewer.press("l")
  expect screen.contains("Holding B · step 1 m · at 201.00 m")
  expect screen.contains(
    "Refused: in the case Limp, the span after A would sag by more than 100 km."
  )
  expect viewer.press("z").contains("Holding B · step 1 m · at 200.00 m")
  expect viewer.press("z").contains("There's nothing to undo.")
}

test "z undoes another pylon's change, and keeps the hold" {
  screen = sample_after(hold(2) + up + hold(4) + "z")
  expect screen.contains("Undid the last change, to P2.") and screen.contains("Holding P4")
  expect not screen.contains("TRIAL")
}

test "z forgets a finding that was jumped to, which may be gone" {
  var viewer = viewer_of([(0, 50), (200, 50), (400, 50)])
  expect viewer.press("es{down.repeat(5)}u").contains("1 of 1: P2 is pulled UP")
  expect viewer.press("zx").contains("P2 is pressed down")
  expect viewer.press("u").contains("There are no pylons with uplift.")
}

test "z forgets that a jump found nothing" {
  var viewer = viewer_of([(0, 65), (200, 20), (400, 65)])
  expect viewer.press("es{up}u").contains("There are no pylons with uplift.")
  expect viewer.press("zx").contains("P2 is pulled UP")
}

test "a measurement follows an undo" {
  expect sample_after(hold(2) + up + "mPzx") == sample_after(hold(2) + "mP")
}

test "q warns of an unsaved trial, even from a dialog, and a second q quits" {
  var viewer = Viewer(sample())
  screen = viewer.press(hold(2) + up + each("", enter, "?", "f") + "q")
  expect screen.contains("The trial isn't saved.") and not viewer.session.has_quit()
  _ = viewer.press("q")
  expect viewer.session.has_quit()
}

test "any other key withdraws the warning" {
  var viewer = Viewer(sample())
  screen = viewer.press(hold(2) + up + "q" + each("x", "+", escape, tab, ctrl_l, "?", up))
  expect not screen.contains("isn't saved")
  expect viewer.press("q").contains("isn't saved") and not viewer.session.has_quit()
}

test "a trial is saved only while its pylons are some that were written" {
  (keys, quits) = each(
    ("lw", true),
    ("lwl", false),
    ("lwlz", true),
    ("llwz", false),
    ("lwlwz", true),
    ("lwz", true),
    ("lh", true),
  )
  var viewer = Viewer(sample())
  _ = viewer.press(hold(2) + keys + "q")
  expect viewer.session.has_quit() == quits
}

test "the warning shows, and w works, in a window that's too small" {
  var viewer = Viewer(sample())
  _ = viewer.press(hold(2) + up)
  viewer.session.resize(each((30, 6), (40, 18)))
  expect viewer.press("q").contains("The trial isn't saved.")
  expect viewer.press("w").contains("Saved the trial")
}

test "a window that's too small for the held pylon says how to get back" {
  var viewer = Viewer(sample(), (40, 18))
  expect viewer.press(hold(2)).contains("Press Esc to let go.")
  expect viewer.press(escape).contains("Cursor: 350.00 m")
}

test "Ctrl-L keeps what the last key said" {
  expect sample_after("z{ctrl_l}").contains("nothing to undo")
}
