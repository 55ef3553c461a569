// The line, with every span hung in every case. This is where the worst case is chosen.
import ./geometry { Curve, Edge, true_clearance }
import ./rope { LoadCase, Pylon }
import ./units { Distance, Level, Stretch }

// `floors` has the path of the cabin floors in each case, in the order of the line's cases.
pub data Span { extent: Stretch, floors: List<Curve> }
  where every floor in floors { floor.extent == extent }

pub type Line {
  pub readonly pylons: List<Pylon>,
  pub readonly cases: List<LoadCase>,
  pub readonly spans: List<Span>,
}
  claim @pylons.size >= 2 and @cases.size >= 1 and @spans.size == @pylons.size - 1
  claim every i in 0..@spans.size { is_hung(@spans[i], @pylons[i], @pylons[i + 1], @cases) }
  claim every i in 0..@pylons.size, j in i + 1..@pylons.size { @pylons[i].at < @pylons[j].at }

// The span runs from one pylon to the next, and has a floor for each case.
spec fn is_hung(span: Span, left: Pylon, right: Pylon, cases: [LoadCase]) -> Bool {
  span.extent.from == left.at
    and span.extent.to == right.at
    and left.at < right.at
    and span.floors.size == cases.size
    and every case in 0..cases.size {
      floor = span.floors[case]
      floor.start == left.rope
        and floor.end == right.rope
        and floor.drop == cases[case].drop
        and cases[case].sag(left, right) == floor.sag
    }
}

// A case whose sag is out of range, in the span that starts at `pylon`.
pub data TooSlack { case: Text, pylon: Text }

// The pylons have to be in order. The first and the last are the stations.
pub fn Line.new(take pylons: List<Pylon>, take cases: List<LoadCase>) -> Line {
  require pylons.size >= 2, cases.size >= 1
  claim if succeeds { result.pylons == old pylons and result.cases == old cases }
  claim if fails {
    any i in 0..(old pylons).size - 1, case in old cases {
      (left, right) = ((old pylons)[i], (old pylons)[i + 1])
      left.at < right.at and case.sag(left, right) is none
    }
  }

  var spans = List<Span>()
  for i in 0..pylons.size - 1 { spans.push(hang(pylons[i], pylons[i + 1], cases)) }

  Line { pylons, cases, spans }
}

fn hang(left: Pylon, right: Pylon, cases: [LoadCase]) -> Span {
  require left.at < right.at
  claim if succeeds { is_hung(result, left, right, cases) }
  claim if fails {
    any case in cases { case.sag(left, right) is none }
  }

  extent = Stretch { from: left.at, to: right.at }
  var floors = List<Curve>()
  for case in cases {
    sag = case.sag(left, right) else fail TooSlack { case: case.name, pylon: left.name }
    floors.push(Curve { extent, start: left.rope, end: right.rope, sag, drop: case.drop })
  }

  Span { extent, floors }
}

// The pylon with this number is on the line, and isn't a station.
pub fn Line.can_change(self, number: Int) -> Bool { 0 < number < @pylons.size - 1 }

// Why a pylon can't go somewhere. A design that had it there would be refused on opening.
pub type Refusal =
  | onto(neighbour: Text)
  | past(neighbour: Text)
  | rope_out_of_range
  | too_slack(TooSlack)

// Returns the line with one pylon at this distance and rope elevation.
pub fn Line.with_pylon(self, number: Size, at: Int, level: Int) -> Line {
  require @can_change(number)
  claim if succeeds { result.is_change_of(self, number, at, level) }
  claim if fails {
    every line: Line { not line.is_change_of(self, number, at, level) }
  }

  (before, after) = (@pylons[number - 1], @pylons[number + 1])
  if at < before.at { fail Refusal.past(before.name) }
  if at == before.at { fail Refusal.onto(before.name) }
  if at == after.at { fail Refusal.onto(after.name) }
  if at > after.at { fail Refusal.past(after.name) }

  var pylons = @pylons
  pylons[number].at = at
  pylons[number].rope = Level.of(level) else fail Refusal.rope_out_of_range
  Line(pylons, @cases) catch TooSlack(slack) { fail Refusal.too_slack(slack) }
}

// The lines are the same, but for where one pylon between the stations holds the rope.
pub spec fn Line.differs_only_at(self, other: Line, number: Int) -> Bool {
  0 < number < @pylons.size - 1
    and @cases == other.cases
    and @pylons.size == other.pylons.size
    and @pylons[number].name == other.pylons[number].name
    and every i in 0..@pylons.size { i == number or @pylons[i] == other.pylons[i] }
}

pub spec fn Line.is_change_of(self, other: Line, number: Int, at: Int, level: Int) -> Bool {
  @differs_only_at(other, number) and @pylons[number].at == at and @pylons[number].rope == level
}

// Returns a pylon's two spans, from one neighbour to the other.
pub fn Line.around(self, number: Size) -> Stretch {
  require @can_change(number)

  Stretch { from: @pylons[number - 1].at, to: @pylons[number + 1].at }
}

// A change to a pylon leaves each span as it was, unless that lies between its neighbours.
pub proof fn change_is_local(before: Line, after: Line, pylon: Size) {
  require after.differs_only_at(before, pylon)
  claim after.spans.size == before.spans.size and after.extent() == before.extent()
  claim every i in 0..before.spans.size {
    after.spans[i] == before.spans[i]
      or (before.around(pylon).contains(before.spans[i].extent)
        and before.around(pylon).contains(after.spans[i].extent))
  }
}

// From one station to the other.
pub fn Line.extent(self) -> Stretch {
  Stretch { from: @pylons[0].at, to: @pylons[@pylons.size - 1].at }
}

// There's a span over every position between the stations, and over no other.
pub proof fn spans_cover_the_route(line: Line, at: Int) {
  claim line.extent().has(at) == any span in line.spans { span.extent.has(at) }
}

// Where the cabin floors come closest to something, and in which span and case.
pub data Approach { at: Distance, clearance: Int, span: Size, case: Size }

// The case that `approach` names really does have that clearance over the edge, at that place.
pub spec fn Span.gives(self, edge: Edge, within: Stretch, approach: Approach) -> Bool {
  within.has(approach.at)
    and edge.extent.has(approach.at)
    and @extent.has(approach.at)
    and approach.case < @floors.size
    and approach.clearance == true_clearance(@floors[approach.case], edge, approach.at)
}

// No case has less than `least` over the edge anywhere in `within`. If `least` is none, the span
// doesn't pass over the edge there.
pub spec fn Span.stays_above(self, edge: Edge, within: Stretch, least: Int?) -> Bool {
  every at in within.from..=within.to {
    if @extent.has(at) and edge.extent.has(at) {
      least is some(bound) and every floor in @floors { bound <= true_clearance(floor, edge, at) }
    }
  }
}

// Returns the least clearance over the edge in one span, of all cases. A tie goes to the first.
pub fn Line.closest_in_span(self, index: Size, edge: Edge, within: Stretch) -> Approach? {
  require index < @spans.size
  claim if result is some(found) {
    found.span == index and @spans[index].gives(edge, within, found)
  }

  claim @spans[index].stays_above(edge, within, result?.clearance)

  span = @spans[index]
  under = try span.extent.overlap(try edge.extent.overlap(within))
  var closest: Approach? = none
  for case, floor in span.floors {
    invariant (closest is none) == (case == 0)
    invariant if closest is some(found) {
      found.span == index and span.gives(edge, within, found) and every done in 0..case {
        every at in under.from..=under.to {
          found.clearance <= true_clearance(span.floors[done], edge, at)
        }
      }
    }

    at = floor.closest_approach(edge, under)
    clearance = floor.clearance(edge, at)
    if closest is some(found) and found.clearance <= clearance { continue }
    closest = Approach { at, clearance, span: index, case }
  }

  closest
}

pub spec fn Line.gives(self, edge: Edge, within: Stretch, approach: Approach) -> Bool {
  approach.span < @spans.size and @spans[approach.span].gives(edge, within, approach)
}

pub spec fn Line.stays_above(self, edge: Edge, within: Stretch, least: Int?) -> Bool {
  every span in @spans { span.stays_above(edge, within, least) }
}

// Returns the least clearance over the part of the edge that's in `within`, of all spans and cases.
// It's none if the line doesn't pass over that part.
pub fn Line.closest(self, edge: Edge, within: Stretch) -> Approach? {
  claim if result is some(found) { @gives(edge, within, found) }
  claim @stays_above(edge, within, result?.clearance)
  claim (result is not none) == (edge.extent.overlap(within)?.overlap(@extent()) is not none)

  part = try edge.extent.overlap(within)
  var closest: Approach? = none
  for index in 0..@spans.size {
    approach = @closest_in_span(index, edge, within) else continue
    if closest is some(found) and found.clearance <= approach.clearance { continue }
    closest = approach
  }

  spec first = max(part.from, @extent().from)
  prove every span in @spans {
    if first <= part.to and span.extent.has(first) { closest is not none }
  }

  closest
}

// The least force on a pylon of any case, which is negative if the rope pulls upward.
pub data PylonLoad { newtons: F64, case: Size }

pub fn PylonLoad.is_uplift(self) -> Bool { @newtons < 0.0 }

spec fn Line.load_in_case(self, pylon: Int, case: Int) -> F64 {
  @cases[case].least_load(@pylons[pylon - 1], @pylons[pylon], @pylons[pylon + 1])
}

// The pylon isn't a station, and some case pulls it upward, however slightly.
pub spec fn Line.is_pulled_up(self, pylon: Int) -> Bool {
  0 < pylon < @pylons.size - 1 and any case in 0..@cases.size { @load_in_case(pylon, case) < 0.0 }
}

// It's none at the two stations, which anchor the rope. A tie goes to the first case.
pub fn Line.least_load(self, pylon: Size) -> PylonLoad? {
  require pylon < @pylons.size
  claim (result is none) == (pylon == 0 or pylon == @pylons.size - 1)
  claim if result is some(load) {
    load.case < @cases.size
      and identical(load.newtons, @load_in_case(pylon, load.case))
      and every case in 0..@cases.size { not (@load_in_case(pylon, case) < load.newtons) }
  }

  if pylon == 0 or pylon == @pylons.size - 1 { return none }
  loads = List.filled_by(@cases.size, case => {
    newtons = @cases[case].least_load(@pylons[pylon - 1], @pylons[pylon], @pylons[pylon + 1])
    PylonLoad { newtons, case }
  })

  loads.min_by(load => load.newtons)
}

// Returns whether the rope would pull upward on this pylon in any case.
pub fn Line.is_lifted(self, pylon: Size) -> Bool {
  require pylon < @pylons.size
  claim result == @is_pulled_up(pylon)

  @least_load(pylon) is some(load) and load.is_uplift()
}

// Returns the numbers of the pylons with uplift.
pub fn Line.lifted_pylons(self) -> List<Size> {
  claim every number in result { @is_pulled_up(number) }
  claim every number in 0..@pylons.size {
    if @is_pulled_up(number) { result.has(number) }
  }

  var lifted = List<Size>()
  for number in 0..@pylons.size {
    if @is_lifted(number) { lifted.push(number) }
  }

  lifted
}
