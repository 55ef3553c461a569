// A design whose pylons are being changed, and the way back to the one that was opened.
import ./design { Design }
import ./line { Line }
import ./raise {
  Tenths, falls_short, is_cured, is_raised, least_raise, one_line_decides, raise_count, tenth,
}
import ./review { Review }
import ./rope { Pylon }
import ./units { Distance, Level }

// Where a pylon was before a change.
data Place { pylon: Size, at: Distance, rope: Level }

// `saved` has the pylons of each file that has been written. The large parts are frozen, since the
// whole trial is copied for every key.
pub type Trial {
  pub readonly opened: Frozen<Review>,
  pub readonly review: Frozen<Review>,
  history: List<Place> = [],
  saved: List<Frozen<List<Pylon>>> = [],
}
  claim @review.profile.design.survey == @opened.profile.design.survey
  claim @review.profile.design.usual_clearance == @opened.profile.design.usual_clearance
  claim @review.profile.design.line.cases == @opened.profile.design.line.cases
  claim leads_back(@history, @review.profile.design.line.pylons, @opened.profile.design.line.pylons)

spec fn put_back(pylons: [Pylon], place: Place) -> [Pylon] {
  pylon = pylons.get(place.pylon) else return pylons
  pylons[..place.pylon]
    + [Pylon { ..pylon, at: place.at, rope: place.rope }]
    + pylons[place.pylon + 1..]
}

// Undoing all of the history turns `pylons` into `opened`.
spec fn leads_back(history: [Place], pylons: [Pylon], opened: [Pylon]) -> Bool {
  last = history.last() else return pylons == opened
  leads_back(history[..history.size - 1], put_back(pylons, last), opened)
}

pub fn Trial.new(take review: Review) -> Trial {
  opened = Frozen.of(review)
  Trial { opened, review: opened }
}

pub fn Trial.design(self) -> read Design { @review.profile.design }

pub fn Trial.line(self) -> read Line { @design().line }

pub fn Trial.is_changed(self) -> Bool { @line().pylons != @opened.value.design().line.pylons }

pub fn Trial.is_unsaved(self) -> Bool {
  @is_changed() and not @saved.any(pylons => pylons.value == @line().pylons)
}

pub fn Trial.mark_saved(edit self) { @saved.push(Frozen.of(@line().pylons)) }

// Moves a pylon along the route and up, by these many millimetres.
pub fn Trial.move(edit self, number: Size, along: Int, up: Int) {
  require @line().can_change(number)
  claim if fails { identical(self, old self) }
  claim if succeeds {
    @line().differs_only_at((old self).line(), number)
      and @line().pylons[number].at == (old self).line().pylons[number].at + along
      and @line().pylons[number].rope == (old self).line().pylons[number].rope + up
  }

  pylon = @line().pylons[number]
  line = @line().with_pylon(number, pylon.at + along, pylon.rope + up)
  @history.push(Place { pylon: number, at: pylon.at, rope: pylon.rope })
  @review = Frozen.of(@review.with_line(line, number))
}

// Raises a pylon by the least that cures it, and returns that. It's none if no raise will do.
pub fn Trial.raise(edit self, number: Size) -> Tenths? {
  require @line().can_change(number)
  claim if result is some(tenths) {
    is_raised(@line(), (old self).line(), number, tenths) and is_cured(@line(), number, @design())
  }

  claim every smaller in 0..(result else raise_count()) {
    falls_short((old self).design(), number, smaller)
  }

  claim if (result else 0) == 0 { identical(self, old self) }

  spec before = @design()
  tenths = try least_raise(@review.profile, number)
  if tenths > 0 {
    @move(number, 0, tenths * tenth) catch _ { panic("the raise has been tried") }
  }

  proof one_line_decides(@line(), before, number, tenths)
  tenths
}

// Takes back the last move. Returns its pylon's number, or none if there's nothing to undo.
pub fn Trial.undo(edit self) -> Size? {
  claim if result is none { not @is_changed() }

  place = try @history.last()
  line = @line().with_pylon(place.pylon, place.at, place.rope) catch _ {
    panic("the pylon has been there before")
  }

  _ = @history.pop()
  @review = Frozen.of(@review.with_line(line, place.pylon))
  place.pylon
}
