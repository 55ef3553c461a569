// How far a rope sags, and how hard it presses on a pylon. Each span is a parabola, pulled along
// its chord by the case's tension.
import ./units { Distance, Length, Level }

const gravity = 9.80665

pub data Pylon { name: Text, at: Distance, rope: Level }

// One combination of rope tension and cabin weight. `spacing` is measured along the rope from one
// cabin to the next, and `drop` from the rope down to a cabin's floor.
pub data LoadCase {
  name: Text,
  tension_newtons: Positive,
  rope_grams_per_metre: Amount,
  cabin_grams: Amount,
  spacing: Spacing,
  drop: Length,
}

pub type Amount = Int where it >= 0
pub type Positive = Int where it > 0
pub type Spacing = Length where it > 0

fn LoadCase.cabin_newtons(self) -> F64 { F64(@cabin_grams) / 1000.0 * gravity }

fn LoadCase.rope_newtons(self, length: F64) -> F64 {
  F64(@rope_grams_per_metre) / 1000.0 * gravity * length / 1000.0
}

fn chord_length(a: Pylon, b: Pylon) -> F64 { F64(b.at - a.at).hypot(F64(b.rope - a.rope)) }

// Returns how many cabins' weight one end of a span carries, when the nearest cabin is `offset`
// from it. A cabin's share falls evenly from all of it at that end to none at the other.
fn LoadCase.cabins_carried(self, chord: F64, offset: F64) -> F64 {
  if offset > chord { return 0.0 }
  spacing = F64(@spacing)
  count = ((chord - offset) / spacing).floor() + 1.0
  mean_offset = offset + spacing * (count - 1.0) / 2.0
  count * (1.0 - mean_offset / chord)
}

// Returns the mid-span sag of the shallowest parabola that no moving cabin dips below, rounded up.
// It's none if that's too large to be a Length.
//
// Spreading the cabins' weight evenly along the rope would be too hopeful, since the rope kinks
// under each one. The load that matters is the most that the span ever puts on one end, which is
// when a cabin is right at that end.
pub fn LoadCase.sag(self, left: Pylon, right: Pylon) -> Length? {
  require left.at < right.at

  chord = chord_length(left, right)
  end_load = @rope_newtons(chord) / 2.0 + @cabin_newtons() * @cabins_carried(chord, 0.0)
  sag = end_load * chord / (4.0 * F64(@tension_newtons))
  Length.of(try sag.ceil().to_int())
}

// Returns the least force with which the rope presses down on `pylon` as the cabins go by, in
// newtons. It's negative if the rope pulls upward.
pub fn LoadCase.least_load(self, before: Pylon, pylon: Pylon, after: Pylon) -> F64 {
  require before.at < pylon.at < after.at

  behind = chord_length(before, pylon)
  ahead = chord_length(pylon, after)
  bend = F64(pylon.rope - before.rope) / behind - F64(after.rope - pylon.rope) / ahead
  F64(@tension_newtons) * bend
    + @rope_newtons(behind + ahead) / 2.0
    + @cabin_newtons() * @fewest_cabins_carried(behind, ahead)
}

// The cabins' load on a pylon changes at a steady rate until a cabin passes one of the three
// pylons, so it's least at one of those moments.
fn LoadCase.fewest_cabins_carried(self, behind: F64, ahead: F64) -> F64 {
  spacing = F64(@spacing)
  var fewest = F64.infinity()
  for offset in [0.0, ahead % spacing, spacing - behind % spacing] {
    carried = @cabins_carried(ahead, offset) + @cabins_carried(behind, spacing - offset)
    fewest = min(fewest, carried)
  }

  fewest
}
