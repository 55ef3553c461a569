// Where the user is looking, and what they can do about it. This module draws nothing.
import ./findings { Finding, Tally }
import ./profile { Profile, Reading }
import ./units { Distance, Stretch }
import ./viewport { Scale, Viewport, Width }

// All that's worked out once, when a design is loaded.
pub data Review { profile: Profile, closest: Reading?, findings: List<Finding>, tally: Tally }

pub fn Review.new(take profile: Profile) -> Review {
  closest = profile.closest(profile.line.extent())
  Review { closest, findings: findings.find_all(profile), tally: findings.tally(profile), profile }
}

// At this scale a house is a few columns wide, and a span or two fits on the screen.
const first_scale = 5_000

// A `zoom` of none fits the whole route on the screen, whatever its size.
pub type App { route: Stretch, pub readonly cursor: Distance, zoom: Scale? = first_scale }
  where route.has(cursor)

// It starts where the cabins come closest to something.
pub fn App.new(review: Review) -> App {
  route = review.profile.line.extent()
  App { route, cursor: review.closest?.approach.at else route.from }
}

fn App.scale(self, width: Width) -> Scale {
  whole = viewport.whole_scale(@route, width)
  min(@zoom else whole, whole)
}

pub fn App.viewport(self, width: Width) -> Viewport {
  Viewport(@route, @scale(width), width, @cursor)
}

// Returns the stretch that the cursor's column takes in.
pub fn App.cursor_cell(self, width: Width) -> Stretch {
  view = @viewport(width)
  view.cell(view.column_of(@cursor))
}

// Moves the cursor, which stops at the stations.
pub fn App.go_to(edit self, at: Int) { @cursor = at.clamp(@route.from, @route.to) }

pub fn App.pan(edit self, columns: Int, width: Width) { @go_to(@cursor + columns * @scale(width)) }

pub fn App.zoom_in(edit self, width: Width) { @zoom = viewport.finer(@scale(width)) }

pub fn App.zoom_out(edit self, width: Width) { @zoom = viewport.coarser(@scale(width)) }

pub fn App.zoom_to_fit(edit self) { @zoom = none }
