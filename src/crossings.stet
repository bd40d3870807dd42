// What a braid is made of. Places are counted from 0 at the left, and a strand is known by the
// place where it started.
part proofs/crossings

pub const min_strands = 3
pub const max_strands = 12

pub type StrandCount = Int where min_strands <= it <= max_strands

// Gap g is between the places g and g + 1.
pub type Gap = Int where 0 <= it < max_strands - 1

pub table Side | step: Int {
  left         | -1
  right        | 1
}

pub fn Side.opposite(self) -> Side {
  if self is :left { :right } else { :left }
}

// The two strands beside a gap change places. The one that comes from the side `top` lies on top.
pub data Crossing { gap: Gap, top: Side }

pub fn Crossing.touches(self, place: Int) -> Bool { place == @gap or place == @gap + 1 }

// Where the strand at `place` goes, which is also where the strand that ends there came from.
pub fn Crossing.moved(self, place: Int) -> Int {
  if place == @gap { @gap + 1 } else if place == @gap + 1 { @gap } else { place }
}

// The place that the upper strand comes from.
pub fn Crossing.top_place(self) -> Int {
  if @top is :left { @gap } else { @gap + 1 }
}

// Crossings that share no place are independent: they can be made in either order, or side by side.
pub fn Crossing.is_apart_from(self, other: Crossing) -> Bool {
  // The claims on canceling and packing rest on this one.
  claim result == not (other.touches(@gap) or other.touches(@gap + 1))

  (@gap - other.gap).abs() >= 2
}

// The strand that's at `place` once these crossings have been made.
pub spec fn strand_at(crossings: [Crossing], place: Int) -> Int {
  last = crossings.last() else return place
  before = crossings[..crossings.size - 1]
  if place == last.gap {
    strand_at(before, place + 1)
  } else if place == last.gap + 1 {
    strand_at(before, place - 1)
  } else {
    strand_at(before, place)
  }
}

pub spec data Meeting { other: Int, is_on_top: Bool }

// Every strand that has been met by the one that ends at `place`, in order, and which lay on top.
pub spec fn meetings(crossings: [Crossing], place: Int) -> [Meeting] {
  last = crossings.last() else return []
  before = crossings[..crossings.size - 1]
  if place != last.gap and place != last.gap + 1 { return meetings(before, place) }

  came_from = if place == last.gap { place + 1 } else { place - 1 }
  meeting = Meeting { other: strand_at(before, place), is_on_top: came_from == last.top_place() }
  meetings(before, came_from) + [meeting]
}

// How often one strand goes over another to the right, less how often it does so to the left. No
// pulling on a real braid can change this while its ends are held.
pub spec fn winding(crossings: [Crossing], upper: Int, lower: Int) -> Int {
  last = crossings.last() else return 0
  before = crossings[..crossings.size - 1]
  (left, right) = (strand_at(before, last.gap), strand_at(before, last.gap + 1))
  winding(before, upper, lower) + match last.top {
    :left => Int(left == upper and right == lower)
    :right => -Int(right == upper and left == lower)
  }
}

// The crossings of several cycles, one after another.
pub spec fn repeated(cycle: [Crossing], cycles: Int) -> [Crossing] {
  if cycles <= 0 { [] } else { repeated(cycle, cycles - 1) + cycle }
}

pub fn repeat(crossings: [Crossing], times: Int) -> List<Crossing> {
  claim result == repeated(crossings, times)

  if crossings.is_empty() { return [] }

  var made = List<Crossing>()
  for done in 0..times {
    invariant made == repeated(crossings, done)

    made.extend(crossings)
  }

  made
}

// The strands from left to right, before any crossing.
pub fn starting_order(strands: StrandCount) -> List<Int> { List.filled_by(strands, place => place) }

// Makes the crossings on a row of strands.
pub fn reorder(edit order: List<Int>, crossings: [Crossing]) {
  require crossings.all(crossing => crossing.gap + 1 < order.size)
  claim order.size == old order.size
  claim every place in 0..order.size {
    (old order).get(strand_at(crossings, place)) == order[place]
  }

  for crossing in crossings { order.swap(crossing.gap, crossing.gap + 1) }
}

test "a crossing swaps the strands beside its gap" {
  var order = starting_order(4)
  reorder(edit order, [Crossing { gap: 0, top: :left }, Crossing { gap: 1, top: :right }])
  expect order == [1, 2, 0, 3]
}
