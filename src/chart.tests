import ./columns { gather }
import ./fixtures { plain, roof, stretch, two_spans }
import ./profile { Profile }
import ./survey { Roof }

fn picture(profile: Profile, view: Viewport, rows: Int) -> Text {
  var frame = Frame.new((gutter + view.columns, rows))
  draw(edit frame, profile.design.line, view, gather(profile, view), 0)
  frame.text()
}

test "the picture has the pylons, the band, a house, a mast and a gap" {
  roofs: List<Roof> = [roof("Mast", 100, 100, 25), roof("House", 20, 50, 12)]
  profile = Profile(two_spans(plain(0, 250) + plain(330, 400), roofs))
  expected = [
    `   60m┤┊                       /////////       `,
    `      │P1                P2    /////////     P3`,
    `   50m┤⢄                  ⡠⢄   /////////      ⡠`,
    `      │⠲⣿⣶⣤⣤⣤⣤⣤⣤⣤⣤⣤⣤⣤⣤⣤⣤⣶⣿⠖⠲⣿⣶⣤⣤⣤⣤⣤⣤⣤⣤⣤⣤⣤⣤⣤⣤⣶⣿⠖`,
    `   40m┤║⠈⠙⠻⢿⣿⣿⣿⣿⣿⣿⣿⣿⣿⣿⡿⠟⠋⠁║ ⠈⠙⠻⢿⣿⣿⣿⣿⣿⣿⣿⣿⣿⣿⡿⠟⠋⠁║`,
    `      │║     ⠉⠉⠛⠛⠛⠛⠉⠉     ║    //⠉⠉⠛⠛⠛⠛⠉⠉     ║`,
    `   30m┤║                  ║    /////////      ║`,
    `      │║        ┃         ║    /////////      ║`,
    `   20m┤║        ┃         ║    /////////      ║`,
    `      │║        ┃         ║    /////////      ║`,
    `   10m┤║▇▇▇▇    ┃         ║    /////////      ║`,
    `      │║████    ┃         ║    /////////      ║`,
    `    0m┤▄▄▄▄▄▄▄▄▄▄▄▄▄▄▄▄▄▄▄▄▄▄▄▄▄///////▄▄▄▄▄▄▄▄`,
  ]
  drawn = picture(profile, Viewport.whole(stretch(0, 400), 40), 13).replace("\u{2571}", "/")
  expect drawn.lines().map(line => "{line.trim_end()}") == expected.map(line => "{line.trim_end()}")
}

test "a roof that the cabins strike is drawn over the band" {
  profile = Profile(two_spans(plain(0, 400), [roof("Tower", 90, 110, 41)]))
  rows = picture(profile, Viewport.whole(stretch(0, 400), 40), 13)
  expect rows.lines().any(line => line.contains("40m┤") and line.contains("⣿▆▆▆⣿"))
}

// Returns the labels beside the picture, from the bottom up.
fn axis(ruler: Ruler) -> List<Text> {
  var frame = Frame.new((gutter, ruler.rows))
  draw_elevations(edit frame, ruler)
  frame.text().lines().map(line => "{line.trim()}").reversed()
}

test "an elevation far below the datum doesn't lose its sign" {
  expect axis(Ruler { base: -12_000_000, step: 6_000_000, rows: 5 })
    == ["│", "│", "0m┤", "│", "12000m┤"]
}

type Height = Int where min_rows <= it <= 60

test "any label on the axis is its row's elevation" (ends: (Distance, Distance), rows: Height) {
  ruler = Ruler.fitting(Levels.between(ends.0, ends.1), rows)
  for row, label in axis(ruler) {
    expect label == "│" or label == "{(ruler.base + row * ruler.step) / 1000}m┤"
  }
}
