// A Session runs the view with no terminal.
import ./fixtures { plain, roof, two_spans }
import ./profile { Profile }
import ./survey { Roof }
import ./units { Stretch }

// Returns the text on the screen after these keys are typed.
fn screen_after(profile: Profile, keys: Str, size: (Int, Int) = (80, 24)) -> Text {
  review = Review(profile)
  var app = App(review), session = ui.Session.new(size)
  session.send_keys(keys, uses_alt: false)
  frame = session.render((edit provider) => with ui.View = edit provider { show(review, edit app) })
  frame.text()
}

// A mast that's too tall, a low house, and no survey from 250 m to 330 m.
fn town() -> Profile {
  two_spans(plain(0, 250) + plain(330, 400), [roof("Mast", 100, 100, 33), roof("House", 20, 40, 6)])
}

test "it opens at the closest place, and names the worst case" {
  screen = screen_after(town(), "")
  expect screen.contains("Closest surveyed: 3.00 m, worst case Full · needs 5.00 m")
  expect screen.contains("36 survey points: 35 pass, 1 too close, 0 beyond the stations")
  expect screen.contains(" TIGHT  3.00 m, worst case Full")
  expect screen.contains("over Mast at 100.00 m, span P1–P2")
}

test "the cursor pans a column at a time, and stops at the stations" {
  expect screen_after(town(), "l").contains("Cursor: 105.00 m to 109.99 m · 0 survey points")
  expect screen_after(town(), "l").contains(" CLEAR  36.02 m, worst case Full")
  expect screen_after(town(), "HHh").contains("Cursor: 0.00 m to 4.99 m · 1 survey point")
  expect screen_after(town(), "\x1b[Fl").contains("Cursor: 400.00 m to 400.00 m")
}

test "zooming keeps the cursor's place" {
  expect screen_after(town(), "++").contains("Cursor: 100.00 m to 100.99 m · 2 survey points")
  expect screen_after(town(), each("0", "-----", "+++++++++++++", "0+")).contains("over Mast")
}

test "unsurveyed ground has no clearance" {
  screen = screen_after(town(), "L")
  expect screen.contains(" UNSURVEYED  The clearance here isn't known.")
  expect not screen.contains("CLEAR")
}

test "a window that's too small says so" {
  expect screen_after(town(), "l", (39, 24)).contains("The window has to be")
}

// Returns the symbols of the strip that has this label.
fn strip(screen: Str, label: Str) -> Text {
  row = screen.lines().first_where(line => line.starts_with(label)) else panic("it has no such row")
  row[label.size..].trim()
}

test "the strips mark roofs, tight spots and gaps" {
  screen = screen_after(town(), "0", (47, 24))
  expect screen.contains("roofs   ▬▬▬     ▲")
  expect strip(screen, "check") == "─────────!──────────────?????????───────"
  expect strip(screen, "route") == strip(screen, "check")
  expect screen.contains("metres ╵0                 ╵200")
}

type Position = Int where 0 <= it <= 400_000
type ScreenWidth = Int where 40 <= it <= 200
type Zooms = Int where 0 <= it <= 10

test "a wire with no width is marked at any zoom" (at: Position, width: ScreenWidth, zooms: Zooms) {
  wire = Roof { name: "Wire", extent: Stretch.point(at), top: 47_000 }
  screen = screen_after(two_spans(plain(0, 400), [wire]), "0" + "+".repeat(zooms), (width, 20))
  expect strip(screen, "roofs") == "▲"
  expect strip(screen, "check").count("X") == 1 and strip(screen, "route").count("X") == 1
}

test "a gap of 2 mm is never drawn as clear" (at: Position, width: ScreenWidth) {
  from = min(at, 399_998)
  var points = plain(0, 400).filter(point => point.at < from or point.at > from + 2)
  points.push(survey.GroundPoint { at: from, level: 0 })
  points.push(survey.GroundPoint { at: from + 2, level: 0, follows_break: true })
  screen = screen_after(two_spans(points, []), "0", (width, 20))
  expect strip(screen, "check").contains("?") and strip(screen, "route").contains("?")
}
