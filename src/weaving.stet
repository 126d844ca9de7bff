// Crosses one cable by sliding the bed a needle at a time. The rest of the row is its *ground*,
// which stays on one bed or the other, and so moves as one. Unlike the legs, this needn't stop with
// the loops side by side, which the yarn of a cable across center stitches is too short for.
//
// Each loop is given a depth, and only faces a deeper one from the front bed. So however the loops
// wander, they keep their layers, and can't be wrapped or plaited.

import ./effort { Effort }
import ./rules { Bed }

// Each strand takes a bit of a `Sides`, and so does the ground.
pub const max_strands = 63

// Each shift multiplies the states to explore, and sliding further seldom helps.
const max_travel = 4

// A state has a shift, a drift and a larger origin than a layout does. This is about the bytes that
// it takes to keep those, in a Map that has room to grow.
const state_cost = 100

// One of a cable's loops. Its *places* are counted along the ground, from the cable's left edge.
pub data Strand { start: u16, target: u16, slack: u16, layer: u16 }

// The yarn from one end of a cable to a loop of the ground.
pub data Tie { place: Int, slack: u16 }

// The strands are in the yarn's order. No two have the same start, or the same target.
pub data Cable { strands: List<Strand>, before: Tie?, after: Tie? }

// How far the bed slides, and how many empty needles there are beyond each end of the row.
pub data Room { max_shift: u16, left: Int, right: Int }

// Bit `i` is set if strand `i` is on the front bed. The bit after the strands' is the ground's.
type Sides = u64

fn bit(i: Int) -> Sides { u64(1) << i }

// The loops are put on these beds, and then the back bed slides a needle, to `shift`.
pub data Step { sides: Sides, shift: Int }

// Returns the bed that a strand is put on. The number after the last strand's stands for the
// ground.
pub fn Step.bed_of(self, strand: Int) -> Bed {
  if (@sides & bit(strand)) != 0 { :front } else { :back }
}

// The ground *drifts* as it slides. That only tells two states apart once the cable is crossed, and
// the ground has to be brought home.
data State { places: List<u16>, shift: Int, drift_to_undo: Int }

// How a state was first reached, from the one at the position `parent`.
data Origin { parent: Size, sides: Sides, drift: Int, pass_count: Int }

// Returns steps that cross the cable, and end with the beds lined up and the ground where it began.
// It doesn't try every way, so finding none proves nothing.
pub fn cross(cable: Cable, room: Room, edit effort: Effort) -> List<Step>? {
  require cable.strands.size <= max_strands

  targets = cable.strands.map(strand => strand.target)
  goal = State { places: targets, shift: 0, drift_to_undo: 0 }
  var seen = Map<State, Origin>(), open = Heap<(Int, Size)>()
  seen[State { ..goal, places: cable.strands.map(strand => strand.start) }] = Origin {
    parent: 0,
    sides: u64.max_value() >> (max_strands - targets.size),
    drift: 0,
    pass_count: 0,
  }

  open.push((0, 0), (a, b) => a < b)

  while open.pop((a, b) => a < b) is some((_, parent)) {
    (here, origin) = (copy seen.key_at(parent), seen.value_at(parent))
    if here == goal { return retrace(seen, parent) }

    for way in [-1, 1] {
      shift = here.shift + way
      if shift.abs() > min(room.max_shift, max_travel) { continue }
      for sides in safe_sides(cable, here.places, way, edit effort) {
        effort.spend(10 + targets.size)
        slid = slide_of(sides, targets.size, way)
        drift = origin.drift + slid
        if not room.holds(drift) or not room.holds(drift - shift) { continue }

        places =
          List.filled_by(targets.size, i => u16(here.places[i] + slide_of(sides, i, way) - slid))
        next = State { places, shift, drift_to_undo: if places == targets { drift } else { 0 } }
        if seen.has(next) { continue }

        effort.spend_on_layout(targets.size)
        effort.spend(state_cost)
        pass_count = origin.pass_count + passes_between(origin.sides, sides)
        open.push(
          (3 * disorder(places, targets) + pass_count + drift.abs(), seen.size),
          (a, b) => a < b,
        )
        seen[next] = Origin { parent, sides, drift, pass_count }
      }
    }
  }

  none
}

// Returns whether the row would still be on the bed, this many needles to the right.
fn Room.holds(self, offset: Int) -> Bool { -@left <= offset <= @right }

// Returns how far a strand or the ground goes, as the back bed slides a needle this way.
fn slide_of(sides: Sides, i: Int, way: Int) -> Int {
  if (sides & bit(i)) == 0 { way } else { 0 }
}

fn passes_between(from: Sides, to: Sides) -> Int { Int((from & ~to) != 0) + Int((to & ~from) != 0) }

// Returns how many quarter turns the strands still have to make.
fn disorder(places: [u16], targets: [u16]) -> Int {
  var total = 0
  for i in 0..places.size {
    for j in 0..i {
      now = (Int(places[i]) - Int(places[j])).sign()
      total += (now - (Int(targets[i]) - Int(targets[j])).sign()).abs()
    }
  }

  total
}

fn retrace(seen: Map<State, Origin>, end: Size) -> List<Step> {
  var steps = List<Step>(), at = end
  while at > 0 {
    steps.push(Step { sides: seen.value_at(at).sides, shift: seen.key_at(at).shift })
    at = seen.value_at(at).parent
  }

  steps.reverse()
  steps
}

// Returns each choice of beds with which the back one can safely slide a needle this way. It
// chooses from left to right, so that a bad choice is soon found out.
fn safe_sides(cable: Cable, places: [u16], way: Int, edit effort: Effort) -> List<Sides> {
  effort.spend(2 * places.size * places.size)
  var order = List.filled_by(places.size, i => i)
  order.sort_by_int(i => Int(places[i]))

  ground = bit(places.size)
  var found: List<Sides> = [0, ground]
  for done, i in order {
    // Those that have to be on the front bed if this strand is, and on the back if it is.
    var front_too: Sides = if cable.may_go(i, places[i] - way) { 0 } else { ground }
    var back_too: Sides = if cable.may_go(i, places[i] + way) { 0 } else { ground }
    var faced: Sides = 0
    for j in order[..done] {
      gap = Int(places[j]) - Int(places[i])
      if not cable.may_part(i, j, gap, way) { front_too |= bit(j) }
      if not cable.may_part(j, i, -gap, way) { back_too |= bit(j) }
      if gap == 0 { faced = bit(j) }
    }

    effort.spend(16 * found.size)
    var next = List<Sides>()
    for sides in found {
      if (front_too & ~sides) == 0 and (faced & sides) == 0 { next.push(sides | bit(i)) }
      if (back_too & sides) == 0 and (faced & ~sides) == 0 { next.push(sides) }
    }

    found = next
  }

  found
}

// Returns whether strand `front` can stay on the front bed, while strand `back`, which is `gap`
// needles to its right, slides a needle this way.
fn Cable.may_part(self, front: Int, back: Int, gap: Int, way: Int) -> Bool {
  if (gap == 0 or gap + way == 0) and @depth(back) < @depth(front) { return false }
  (front - back).abs() != 1 or (gap + way).abs() <= @strands[min(front, back)].slack
}

// Within a layer, the strands that go furthest are in front, which leaves the center behind.
fn Cable.depth(self, i: Int) -> (u16, Int, Int) {
  strand = @strands[i]
  (strand.layer, -(Int(strand.target) - Int(strand.start)).abs(), i)
}

// Returns whether a strand can be at this place, and neither meet the ground nor pull on it.
fn Cable.may_go(self, i: Int, place: Int) -> Bool {
  if i == 0 and @before is some(tie) and not tie.reaches(place) { return false }
  if i == @strands.size - 1 and @after is some(tie) and not tie.reaches(place) { return false }
  place >= 0 and @strands.any(strand => place <= max(strand.start, strand.target))
}

fn Tie.reaches(self, place: Int) -> Bool { (place - @place).abs() <= @slack }
