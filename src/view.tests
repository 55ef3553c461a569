// A Session runs the view with no terminal.
import ./fixtures { plain, roof, two_spans }
import ./profile { Profile }

// Returns the text on the screen after these keys are typed.
fn screen_after(profile: Profile, keys: Str, size: (Int, Int) = (80, 24)) -> Text {
  review = Review(profile)
  var app = App(review), session = ui.Session.new(size)
  session.send_keys(keys, uses_alt: false)
  frame = session.render((edit provider) => with ui.View = edit provider { show(review, edit app) })
  frame.text()
}

// A mast that's too tall, a low house, and no survey from 250 m to 330 m.
fn town() -> Profile {
  two_spans(plain(0, 250) + plain(330, 400), [roof("Mast", 100, 100, 33), roof("House", 20, 40, 6)])
}

test "it opens at the closest place, and names the worst case" {
  screen = screen_after(town(), "")
  expect screen.contains("Closest surveyed: 3.00 m, worst case Full · needs 5.00 m")
  expect screen.contains("36 survey points: 35 pass, 1 too close, 0 beyond the stations")
  expect screen.contains(" TIGHT  3.00 m, worst case Full")
  expect screen.contains("over Mast at 100.00 m, span P1–P2")
}

test "the cursor pans a column at a time, and stops at the stations" {
  expect screen_after(town(), "l").contains("Cursor: 105.00 m to 109.99 m · 0 survey points")
  expect screen_after(town(), "l").contains(" CLEAR  36.02 m, worst case Full")
  expect screen_after(town(), "HHh").contains("Cursor: 0.00 m to 4.99 m · 1 survey point")
  expect screen_after(town(), "\x1b[Fl").contains("Cursor: 400.00 m to 400.00 m")
}

test "zooming keeps the cursor's place" {
  expect screen_after(town(), "++").contains("Cursor: 100.00 m to 100.99 m · 2 survey points")
  expect screen_after(town(), each("0", "-----", "+++++++++++++", "0+")).contains("over Mast")
}

test "unsurveyed ground has no clearance" {
  screen = screen_after(town(), "L")
  expect screen.contains(" UNSURVEYED  The clearance here isn't known.")
  expect not screen.contains("CLEAR")
}

test "a window that's too small says so" {
  expect screen_after(town(), "l", (39, 24)).contains("The window has to be")
}
