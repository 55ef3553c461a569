// Roofs with their own figures for clearance, from roofs.csv to the screen.
import ./design { Design }
import ./fixtures { needing, plain, roof, two_spans }
import ./load { Files }
import ./samples { open, roofs_with_figure, sample, sample_files }
import ./survey { Roof }
import ./viewer { Viewer, down, end, hold, home, words_after }

fn sample_with(name: Str, cell: Str, usual_clearance: Int = 5_000) -> Design {
  open(Files { ..sample_files(), roofs: roofs_with_figure(name, cell) }, usual_clearance)
}

test "with every cell empty, the screen is the sample's" {
  keys = each("", "0", "f", "{end}N", "{hold(3)}a")
  var with_column = Viewer(sample_with("Power line", "")), without = Viewer(sample())
  expect with_column.frame_after(keys).runs() == without.frame_after(keys).runs()

  screen = words_after(sample_with("Power line", ""), "")
  expect screen.contains("6 tight spots")
  expect screen.contains("238 pass, 6 too close, 4 beyond the stations")
}

test "a roof that needs more than usual is a tight spot" {
  var viewer = Viewer(sample_with("Panorámica 154", "7"))
  screen = viewer.press("{end}N")
  expect screen.contains("-5.49 m, worst case Full and slack · needs 5.00 m 7 tight spots")
  expect screen.contains("237 pass, 7 too close")
  expect screen.contains(
    "TIGHT 6.44 m, worst case Full and slack, needs 7.00 m over Panorámica 154"
  )
  expect screen.contains(
    "7 of 7: 6.44 m, worst case Full and slack, needs 7.00 m, over Panorámica 154"
  )
  list = viewer.press("f")
  expect list.contains("m 6.44 m, worst case Full and slack, needs 7.00 m, over")
  expect list.contains("m -5.49 m, worst case Full and slack, over Radio mast")
}

test "a space that can't be seen in the header doesn't lose the figures" {
  space = each("\u{a0}", "\u{202f}", "\u{200b}")
  heading = each("min_clearance_m{space}", "{space}min_clearance_m")
  roofs = roofs_with_figure("Panorámica 154", "7").replace("min_clearance_m", heading)
  screen = words_after(open(Files { ..sample_files(), roofs }), "")
  expect screen.contains("7 tight spots") and screen.contains("237 pass")
}

test "exactly a roof's figure is enough, with either separator" {
  (cell, spots, counts) = each(
    ("2.598", "5 tight spots", "239 pass, 5 too close"),
    ("2.599", "6 tight spots", "238 pass, 6 too close"),
  )
  commas = roofs_with_figure("Colegio Ayacucho", cell)
  roofs = each(commas, commas.replace(",", ";").replace(".", ","))
  var viewer = Viewer(open(Files { ..sample_files(), roofs }))
  screen = viewer.press("")
  expect screen.contains(spots) and screen.contains(counts)
  expect viewer.press("f").contains("2.59 m, worst case Full and slack, needs 2.599 m")
    == (cell == "2.599")
}

test "a roof keeps its figure when --min-clearance is less" {
  design = sample_with("Colegio Ayacucho", "6", usual_clearance: 2_000)
  var viewer = Viewer(design, (100, 24))  // At this width, no line of the list wraps.
  screen = viewer.press("")
  expect screen.contains("3 tight spots") and screen.contains("241 pass, 3 too close")
  list = viewer.press("f")
  for ending in ["needs 6.00 m, over Colegio", "slack, over Power line", "slack, over Radio mast"] {
    expect list.contains(ending)
  }
}

test "a roof that needs nothing is still struck" {
  screen = words_after(sample_with("Radio mast", "0"), "")
  expect screen.contains("STRIKES -5.49 m") and screen.contains("6 tight spots")
  expect screen.starts_with("Closest surveyed: -5.49 m, worst case Full and slack · needs 0.00 m")
}

test "a raises a pylon until a roof has its own figure" {
  var viewer = Viewer(sample_with("Power line", "8"))
  screen = viewer.press("{hold(3)}a")
  expect screen.contains("Raised P3 by 16.2 m. Now P2 is pulled UP by 10.8 kN")
  expect screen.contains(
    "Its spans: UNSURVEYED at most 8.05 m, worst case Full and slack, needs 8.00 m"
  )
  expect screen.contains("TRIAL 2 tight spots")
  expect viewer.press("ss{down}")
    .contains("Its spans: TIGHT at most 7.98 m, worst case Full and slack")
}

// The school is closer to the cabins than its neighbour is, but only the neighbour has too little.
fn hidden_fault() -> Design { sample_with("Tumusla 105", "30", usual_clearance: 2_000) }

test "if the closest thing passes and another doesn't, both are given" {
  screen = words_after(hidden_fault(), each("{home}mpp", hold(2), "ne"))
  expect screen.contains("TIGHT 2.59 m, worst case Full and slack")
  expect screen.contains(
    "Too close: 19.23 m, worst case Full and slack, needs 30.00 m, over Tumusla 105"
  )
}

test "the line on what's too close gives way to the picture" {
  (rows, is_shown) = each((19, false), (20, true))
  var viewer = Viewer(hidden_fault(), (40, rows))
  screen = viewer.press("{home}mpp")
  expect screen.contains("TIGHT 2.59 m") and screen.contains("m┤")
  expect screen.contains("Too close:") == is_shown
}

test "of two roofs that are equally close, the first is shown, and doesn't hide the other's fault" {
  roofs: List<Roof> = [
    needing(2, roof("Canopy", 100, 100, 33)),
    needing(4, roof("Wire", 100, 100, 33)),
  ]
  screen = words_after(two_spans(plain(0, 400), roofs), "")
  expect screen.starts_with("Closest surveyed: 3.00 m, worst case Full · needs 2.00 m 1 tight spot")
  expect screen.contains("TIGHT 3.00 m, worst case Full, needs 2.00 m over Canopy")
  expect screen.contains("Too close: 3.00 m, worst case Full, needs 4.00 m, over Wire")
}
