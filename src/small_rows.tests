// Made-up rows that are small enough for the model's exhaustive planner.

import random
import ./model { along }
import ./rules { Loop, Needle, Row }

// Makes up a row whose yarn is tight, but reaches at the start and at the targets, so that it takes
// a search to say whether it can be done.
pub fn small_row(seed: u64) -> Row {
  var rng = random.new(seed), loops = List<Loop>()
  needle_count = 2 + rng.below(4)
  for _ in 0..1 + rng.below(4) {
    start = any_needle(edit rng, needle_count)
    target =
      loops.first_where(each => each.start == start)?.target else any_needle(edit rng, needle_count)
    loops.push(Loop { start, target, slack: 0 })
  }

  for i in 1..loops.size {
    before = along(loops[i].start, 0) - along(loops[i - 1].start, 0)
    after = along(loops[i].target, 0) - along(loops[i - 1].target, 0)
    loops[i - 1].slack = u16(max(before.abs(), after.abs()) + rng.below(3) / 2)
  }

  Row { needle_count: u16(needle_count), max_shift: u16((rng.below(8) + 3) / 4), loops }
}

// Makes up a `small_row` with layers from 0 to 3, and no more than three loops.
pub fn small_layered_row(seed: u64) -> Row {
  var row = small_row(seed), rng = random.new(~seed)
  row.loops.truncate(3)
  for edit each in row.loops { each.layer = u16(rng.below(4)) }
  row
}

// Makes up a small row that really repeats, every loop or every two. The repeats are so close that
// they get in each other's way, and may start on the same needles. Its yarn is tight, but reaches
// at the start and at the targets. If it has layers, it has three loops at most.
pub fn small_repeating_row(seed: u64) -> Row {
  var rng = random.new(seed), loops = List<Loop>()
  (size, distance, has_layers) = (1 + rng.below(2), rng.below(3), rng.below(2) == 0)
  for i in 0..if has_layers { 3 } else { 3 + rng.below(2) } {
    loops.push(
      if i < size {
        layer = if has_layers { u16(rng.below(3)) } else { 0 }
        Loop { start: any_needle(edit rng, 3), target: any_needle(edit rng, 3), slack: 0, layer }
      } else {
        var next = loops[i - size]
        next.start.index += u16(distance)
        next.target.index += u16(distance)
        next
      }
    )
  }

  for i in 0..loops.size {
    loops[i].slack = if i >= size {
      loops[i - size].slack
    } else {
      before = along(loops[i + 1].start, 0) - along(loops[i].start, 0)
      after = along(loops[i + 1].target, 0) - along(loops[i].target, 0)
      u16(max(before.abs(), after.abs()) + rng.below(2))
    }
  }

  last = loops.map(each => max(each.start.index, each.target.index)).max() else panic("no loops")
  if rng.below(2) == 0 {
    for edit each in loops {
      each.start.index = last - each.start.index
      each.target.index = last - each.target.index
    }
  }

  max_shift = u16((rng.below(8) + 3) / 4)
  Row { needle_count: last + 1 + u16(rng.below(2)), max_shift, loops, repeat: u64(size) }
}

fn any_needle(edit rng: random.Rng, needle_count: Int) -> Needle {
  Needle {
    bed: if rng.below(4) == 0 { :back } else { :front },
    index: u16(rng.below(needle_count)),
  }
}
