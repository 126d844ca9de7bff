// What the machine does, and what makes a plan a safe one. Every other module's claims are in
// these terms.
//
// A safe plan shapes the row, has each two loops keep their layers, and leaves no three plaited.
// `is_safe` asks all of that, and the names that ask less say what they ignore. Each `is_safe…` is
// for claims, and the `check_safety…` with the same ending works it out.

import ./effort { Effort }
import ./layers { has_plait, pairs_keep_layers }

pub type Bed = front | back

// Each bed's needles are numbered from 0, left to right.
pub data Needle { bed: Bed, index: u16 }

pub data Loop {
  // The needle that holds it now.
  start: Needle,
  // The needle that should hold it afterward. Loops that have the same target are to be stacked.
  target: Needle,
  // How many needles apart this loop and the next may ever be. The last loop's is ignored.
  slack: u16,
  // Lower layers go in front, where loops cross or are stacked. 0 means that it has no layer.
  layer: u16 = 0,
}

pub data Row {
  // How many needles each bed has.
  needle_count: u16,
  // How many needles the back bed can slide, to either side.
  max_shift: u16,
  // The loops, in the order that the yarn runs through them.
  loops: List<Loop>,
  // How many loops one repeat of the pattern has, counting from the first loop. 0 means none. It's
  // a hint to the search, and a wrong one is ignored.
  repeat: u64 = 0,
}

// How many needles the back bed is to the right of the front one. At a shift of 1, back needle 4
// faces front needle 5.
pub type Shift = Int where -65_535 <= it <= 65_535

// One trip of the carriage. Slide the back bed to `shift`, and then move all that's on each of
// these needles of the bed `from` to the needle that faces it.
//
// A stored plan may have been damaged, so any shift is let in, for the checker to refuse.
pub data Pass { shift: Int, from: Bed, needles: List<u16> }

// Returns these needles as a pass should list them: once each, from left to right.
pub fn tidy_needles(take needles: List<u16>) -> List<u16> {
  needles.sort()
  needles.dedup()
  needles
}

pub fn Bed.other(self) -> Bed {
  claim result != self

  if self is :front { :back } else { :front }
}

// Returns where a needle is along the machine, counted in front needles.
pub fn Needle.position(self, shift: Shift) -> Int {
  if @bed is :front { Int(@index) } else { Int(@index) + shift }
}

// Returns the needle that's straight across from this one, or none if that's past the bed's end.
pub fn Row.facing(self, needle: Needle, shift: Shift) -> Needle? {
  claim every other: Needle {
    (result == other)
      == (other.bed != needle.bed
        and other.index < @needle_count
        and other.position(shift) == needle.position(shift))
  }

  index = if needle.bed is :front { Int(needle.index) - shift } else { Int(needle.index) + shift }
  if not 0 <= index < @needle_count { return none }
  Needle { bed: needle.bed.other(), index: u16(index) }
}

// Returns whether yarn with this much slack reaches between two needles. The gap between the beds
// isn't counted.
pub fn reaches(a: Needle, b: Needle, shift: Shift, slack: u16) -> Bool {
  (a.position(shift) - b.position(shift)).abs() <= slack
}

// Where a loop that's on `needle` will be after one pass.
pub spec fn carried(row: Row, pass: Pass, needle: Needle) -> Needle {
  is_moved = needle.bed == pass.from and pass.needles.has(needle.index)
  shift = Shift.of(pass.shift) else return needle
  if is_moved { row.facing(needle, shift) else needle } else { needle }
}

// Where a loop that began on `start` is after the first `done` passes. That depends only on its
// needle, so loops that meet travel together from then on.
pub spec fn place(row: Row, passes: [Pass], start: Needle, done: Int) -> Needle {
  if not 0 < done <= passes.size { return start }
  carried(row, passes[done - 1], place(row, passes, start, done - 1))
}

// The bed can slide this far, and each needle that's named exists and faces another.
pub spec fn is_possible(row: Row, pass: Pass) -> Bool {
  pass.shift.abs() <= row.max_shift and every index in pass.needles {
    index < row.needle_count
      and row.facing(Needle { bed: pass.from, index }, pass.shift) is not none
  }
}

// After `done` passes, all of the yarn reaches with the bed at `shift`.
pub spec fn yarn_holds(row: Row, passes: [Pass], done: Int, shift: Shift) -> Bool {
  every i in 1..row.loops.size {
    reaches(
      place(row, passes, row.loops[i - 1].start, done),
      place(row, passes, row.loops[i].start, done),
      shift,
      row.loops[i - 1].slack,
    )
  }
}

// The passes *shape* the row. They take each loop from a real needle to its target, from beds that
// are lined up to beds that are lined up, and the yarn reaches wherever the bed stops.
pub spec fn is_safe_ignoring_layers(row: Row, passes: [Pass]) -> Bool {
  (every each in row.loops { each.start.index < row.needle_count })
    and yarn_holds(row, passes, 0, 0)
    and (every k, pass in passes {
      is_possible(row, pass) and yarn_holds(row, passes, k, pass.shift)
    })
    and yarn_holds(row, passes, passes.size, 0)
    and every each in row.loops { place(row, passes, each.start, passes.size) == each.target }
}

// The passes shape the row, and leave each two of its loops lying as their layers ask. They may
// still leave three plaited. The searches' proofs call such passes a *plan*, and what they show of
// every plan holds all the more of the safe ones.
pub spec fn is_safe_ignoring_plaits(row: Row, passes: [Pass]) -> Bool {
  is_safe_ignoring_layers(row, passes) and pairs_keep_layers(row, passes)
}

pub spec fn is_safe(row: Row, passes: [Pass]) -> Bool {
  is_safe_ignoring_plaits(row, passes) and not has_plait(row, passes)
}

// No plan has fewer passes than this, even if plaits are allowed. The shortest safe one may have
// more.
pub spec fn needs_at_least(row: Row, count: Int) -> Bool {
  every passes: List<Pass> {
    if is_safe_ignoring_plaits(row, passes) { passes.size >= count }
  }
}

// The row has no plan of any size, even if plaits are allowed. So this is false of a row whose
// plans are all plaited.
pub spec fn is_impossible(row: Row) -> Bool {
  every passes: List<Pass> { not is_safe_ignoring_plaits(row, passes) }
}

// Each loop starts on a real needle, and the yarn reaches both at the start and at the targets.
pub spec fn has_sound_ends(row: Row) -> Bool {
  (every each in row.loops { each.start.index < row.needle_count })
    and every i in 1..row.loops.size {
      reaches(row.loops[i - 1].start, row.loops[i].start, 0, row.loops[i - 1].slack)
        and reaches(row.loops[i - 1].target, row.loops[i].target, 0, row.loops[i - 1].slack)
    }
}

pub fn Row.starts(self) -> List<Needle> { @loops.map(each => each.start) }
pub fn Row.targets(self) -> List<Needle> { @loops.map(each => each.target) }
pub fn Row.has_layers(self) -> Bool { @loops.any(each => each.layer > 0) }

pub fn Row.without_layers(self) -> Row {
  Row { ..self, loops: @loops.map(each => Loop { ..each, layer: 0 }) }
}

// Returns a row with the same machine, yarn and layers, whose loops go from one layout to another.
pub fn Row.between(self, starts: [Needle], targets: [Needle]) -> Row {
  loops =
    List.filled_by(@loops.size, i => Loop { ..@loops[i], start: starts[i], target: targets[i] })

  Row { needle_count: @needle_count, max_shift: @max_shift, loops }
}

// Returns the first loop whose yarn doesn't reach the next, if the loops are on these needles.
pub fn Row.find_overstretch(self, layout: [Needle], shift: Shift) -> Size? {
  require layout.size == @loops.size

  claim (result is none) == every i in 1..layout.size {
    reaches(layout[i - 1], layout[i], shift, @loops[i - 1].slack)
  }

  claim if result is some(i) {
    i + 1 < layout.size and not reaches(layout[i], layout[i + 1], shift, @loops[i].slack)
  }

  for i in 1..layout.size {
    if not reaches(layout[i - 1], layout[i], shift, @loops[i - 1].slack) { return i - 1 }
  }

  none
}

// Returns where the loops on these needles are after a pass.
pub fn Row.after(self, layout: [Needle], pass: Pass) -> List<Needle> {
  claim result.size == layout.size
  claim every i in 0..layout.size { result[i] == carried(self, pass, layout[i]) }

  chosen = Set.of(pass.needles)
  layout.map(needle => {
    is_moved = needle.bed == pass.from and chosen.has(needle.index)
    if is_moved { @facing(needle, pass.shift) else needle } else { needle }
  })
}

fn Row.can_make(self, pass: Pass) -> Bool {
  claim result == is_possible(self, pass)

  -Int(@max_shift) <= pass.shift <= @max_shift
    and pass.needles.all(
      index => index < @needle_count
        and @facing(Needle { bed: pass.from, index }, pass.shift) is not none
    )
}

// Replays the passes, and returns whether they do the row safely.
pub fn check_safety(row: Row, passes: [Pass]) -> Bool {
  claim result == is_safe(row, passes)

  check_safety_ignoring_plaits(row, passes) and not layers.check_for_plait(row, passes, _ => {})
}

// Does the same for a search, which has to pay for the work, and whose passes already shape the
// row. So if the row has no layers, there's nothing left to check.
pub fn check_safety_in_search(row: Row, passes: [Pass], edit effort: Effort) -> Bool {
  claim if succeeds and is_safe_ignoring_layers(row, passes) { result == is_safe(row, passes) }
  claim if fails { effort.left == 0 }

  if not row.has_layers() { return true }
  layers.pay_to_follow(row, passes, edit effort)
  check_safety_ignoring_plaits(row, passes)
    and not layers.check_for_plait(row, passes, steps => effort.spend(steps))
}

pub fn check_safety_ignoring_plaits(row: Row, passes: [Pass]) -> Bool {
  claim result == is_safe_ignoring_plaits(row, passes)

  check_safety_ignoring_layers(row, passes) and layers.check_pairs(row, passes)
}

pub fn check_safety_ignoring_layers(row: Row, passes: [Pass]) -> Bool {
  claim result == is_safe_ignoring_layers(row, passes)

  if row.loops.any(each => each.start.index >= row.needle_count) { return false }

  var layout = row.starts()
  if row.find_overstretch(layout, 0) is not none { return false }
  for done, pass in passes {
    invariant layout.size == row.loops.size
    invariant every i in 0..layout.size {
      layout[i] == place(row, passes, row.loops[i].start, done)
    }

    invariant every k in 0..done {
      is_possible(row, passes[k]) and yarn_holds(row, passes, k, passes[k].shift)
    }

    if not row.can_make(pass) or row.find_overstretch(layout, pass.shift) is not none {
      return false
    }

    layout = row.after(layout, pass)
  }

  row.find_overstretch(layout, 0) is none and layout == row.targets()
}

// Loops that have met end on the same needle.
pub proof fn stay_together(row: Row, passes: [Pass], a: Needle, b: Needle, done: Int) {
  require 0 <= done <= passes.size
  decreases passes.size - done

  claim if place(row, passes, a, done) == place(row, passes, b, done) {
    place(row, passes, a, passes.size) == place(row, passes, b, passes.size)
  }

  if done < passes.size { stay_together(row, passes, a, b, done + 1) }
}
