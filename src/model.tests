// A slow machine and an exhaustive planner, written from the spec's words. They share only their
// types with the library.

import random
import ./rules { Bed, Loop, Needle, Pass, Row }

pub fn along(needle: Needle, shift: Int) -> Int {
  Int(needle.index) + if needle.bed == :back { shift } else { 0 }
}

fn is_harmless(row: Row, layout: [Needle], shift: Int) -> Bool {
  if shift.abs() > row.max_shift { return false }
  for i, needle in layout {
    if needle.index >= row.needle_count { return false }
    if i > 0
        and (along(needle, shift) - along(layout[i - 1], shift)).abs() > row.loops[i - 1].slack {
      return false
    }

    for j in 0..i {
      if layout[j] == needle and row.loops[j].target != row.loops[i].target { return false }
    }
  }

  true
}

// Slides the bed a needle at a time, and returns whether no harm was done.
fn can_slide(row: Row, layout: [Needle], from: Int, to: Int) -> Bool {
  for shift in min(from, to)..=max(from, to) {
    if not is_harmless(row, layout, shift) { return false }
  }

  true
}

// Moves a needle's loops across, and returns whether no harm was done.
fn transfer(row: Row, edit layout: [Needle], from: Needle, shift: Int) -> Bool {
  bed = if from.bed == :front { Bed.back } else { Bed.front }
  index = Int(from.index) + if bed == :front { shift } else { -shift }
  if from.index >= row.needle_count or index < 0 or index >= row.needle_count { return false }
  for edit needle in layout {
    if needle == from { needle = Needle { bed, index: u16(index) } }
  }

  is_harmless(row, layout, shift)
}

// Returns whether the passes bring each loop to its target, and do no harm on the way.
pub fn replays_well(row: Row, passes: [Pass]) -> Bool {
  var layout = row.loops.map(each => each.start), shift = 0
  for pass in passes {
    if not can_slide(row, layout, shift, pass.shift) { return false }
    shift = pass.shift
    for index in pass.needles {
      if not transfer(row, edit layout, Needle { bed: pass.from, index }, shift) { return false }
    }
  }

  can_slide(row, layout, shift, 0) and layout == row.loops.map(each => each.target)
}

// Returns each layout that one pass can make, by trying every set of loops.
fn next_layouts(row: Row, layout: [Needle], shift: Int) -> List<List<Needle>> {
  var all = List<List<Needle>>()
  for bed in Bed.all {
    var made: List<List<Needle>> = [copy layout]
    for needle in Set.of(layout.filter(each => each.bed == bed)) {
      for at in 0..made.size {
        var next = copy made[at]
        if transfer(row, edit next, needle, shift) { made.push(next) }
      }
    }

    all.append(made)
  }

  all
}

// Returns the fewest passes that do the row, or none if it can't be done.
pub fn fewest_passes(row: Row) -> Int? {
  var level: List<(List<Needle>, Int)> = [(row.loops.map(each => each.start), 0)]
  var seen = Set.of(level), count = 0
  targets = row.loops.map(each => each.target)
  while not level.is_empty() {
    var next = List<(List<Needle>, Int)>()
    for (layout, shift) in level {
      if layout == targets and can_slide(row, layout, shift, 0) { return count }
      for to in -Int(row.max_shift)..=Int(row.max_shift) {
        if not can_slide(row, layout, shift, to) { continue }
        for made in next_layouts(row, layout, to) {
          if seen.add((made, to)) { next.push((made, to)) }
        }
      }
    }

    (level, count) = (next, count + 1)
  }

  none
}

// Makes up a row that's small enough for `fewest_passes`. Its yarn is tight, but reaches at the
// start and at the targets, so that it takes a search to say whether it can be done.
pub fn small_row(seed: u64) -> Row {
  var rng = random.new(seed), loops = List<Loop>()
  needle_count = 2 + rng.below(4)
  for _ in 0..1 + rng.below(4) {
    start = any_needle(edit rng, needle_count)
    target =
      loops.first_where(each => each.start == start)?.target else any_needle(edit rng, needle_count)
    loops.push(Loop { start, target, slack: 0 })
  }

  for i in 1..loops.size {
    before = along(loops[i].start, 0) - along(loops[i - 1].start, 0)
    after = along(loops[i].target, 0) - along(loops[i - 1].target, 0)
    loops[i - 1].slack = u16(max(before.abs(), after.abs()) + rng.below(3) / 2)
  }

  Row { needle_count: u16(needle_count), max_shift: u16((rng.below(8) + 3) / 4), loops }
}

fn any_needle(edit rng: random.Rng, needle_count: Int) -> Needle {
  Needle {
    bed: if rng.below(4) == 0 { :back } else { :front },
    index: u16(rng.below(needle_count)),
  }
}
