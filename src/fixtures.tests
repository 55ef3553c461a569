// Short ways to write a design in tests. Lengths here are in metres.
import ./design { Design }
import ./line { Line }
import ./rope { LoadCase, Pylon }
import ./survey { GroundPoint, Roof, Survey }
import ./units { Stretch }

pub fn stretch(from: Int, to: Int) -> Stretch { Stretch { from: from * 1000, to: to * 1000 } }

// Makes P1, P2 and so on from each one's distance and rope elevation.
pub fn pylons(places: [(Int, Int)]) -> List<Pylon> {
  List.filled_by(places.size, i => {
    Pylon { name: "P{i + 1}", at: places[i].0 * 1000, rope: places[i].1 * 1000 }
  })
}

// A bare rope that sags by exactly `sag` in a level span of 200 m.
pub fn sagging(name: Str, sag: Int, drop: Int = 4) -> LoadCase {
  LoadCase {
    name,
    tension_newtons: 490_333 / sag + 1,
    rope_grams_per_metre: 10_000,
    cabin_grams: 0,
    spacing: 60_000,
    drop: drop * 1000,
  }
}

// Makes ground points from each one's distance and elevation.
pub fn ground(places: [(Int, Int)]) -> List<GroundPoint> {
  places.map(((at, level)) => GroundPoint { at: at * 1000, level: level * 1000 })
}

pub fn roof(name: Str, from: Int, to: Int, top: Int) -> Roof {
  Roof { name, extent: stretch(from, to), top: top * 1000 }
}

// Gives a roof its own figure for the clearance that it needs.
pub fn needing(figure: Int, original: Roof) -> Roof {
  Roof { ..original, own_clearance: figure * 1000 }
}

// Level ground at elevation 0, with a point every 10 m.
pub fn plain(from: Int, to: Int) -> List<GroundPoint> {
  ground(List.filled_by((to - from) / 10 + 1, i => (from + i * 10, 0)))
}

// Two level spans of 200 m, with the rope at 50 m. In the worst case, "Full", the cabin floors dip
// to 36 m at 100 m and at 300 m. They need 5 m of clearance.
pub fn two_spans(points: [GroundPoint], roofs: [Roof]) -> Design {
  line = Line(pylons([(0, 50), (200, 50), (400, 50)]), [sagging("Empty", 2), sagging("Full", 10)])
  Design(line, Survey(points, roofs, 25_000), 5_000)
}
