// Rows that say that they repeat, rightly or wrongly.

import /knit { default_effort, is_safe_plan, plan }
import /src/effort { Effort }
import /src/model
import /src/obstacles { LoopPair }
import /src/repeats
import /src/rules { Loop, Row }
import /src/samples { back, front, mirrored_ropes, mixed_cables, repeated, snug_row, two_cables }
import /src/small_rows { small_layered_row, small_row }
import ./verdicts { shortest_size }

test "two cables are crossed in step, in three passes" {
  var row = two_cables()
  if each(false, true) { row.loops.reverse() }
  row.loops[11].slack = each(3, 0)
  :shortest(passes) = plan(row, default_effort) else panic("expected a shortest plan")
  expect passes.size == 3 and model.replays_well(row, passes) and model.repeats_in_step(row, passes)
}

test "a repeat gets mixed cables a plan, with too little effort for the whole row" {
  whole = mixed_cables()
  expect whole.loops.size == 146 and plan(whole, 500_000) is :gave_up(_)

  row = Row { ..whole, repeat: 18 }
  :unproven(best) = plan(row, 500_000) else panic("expected an unproven plan")
  expect best.passes.size <= 8 and is_safe_plan(row, best.passes)
  expect model.repeats_in_step(row, best.passes)
}

test "mirrored ropes take four passes, with a repeat of two ropes or of four" {
  row = Row { ..mirrored_ropes(16), repeat: each(16, 32) }
  :shortest(passes) = plan(row, default_effort) else panic("expected a shortest plan")
  expect passes.size == 4 and model.replays_well(row, passes) and model.repeats_in_step(row, passes)
}

test "500 mirrored ropes take four passes, with a repeat" {
  row = Row { ..mirrored_ropes(500), repeat: 16 }
  expect row.loops.size == 4_002
  expect plan(row, default_effort) is :shortest(passes) and passes.size == 4
}

test "lace gets its first repeat's plan, at each effort that's enough for that" {
  offsets = [0, -1, 0, 1, 0, 1, 2, 3, 4, 4, 4, 3]
  row = Row { ..snug_row(List.filled_by(132, i => offsets[i % 12]), 2, 3), repeat: 12 }
  :shortest(passes) = plan(row, u64(each(4..=12)) * 50_000) else panic("expected a shortest plan")
  expect passes.size == 5 and model.replays_well(row, passes) and model.repeats_in_step(row, passes)
}

test "a wrong repeat changes nothing" {
  row = mirrored_ropes(16)
  effort = each(10_000, default_effort)
  answer = plan(row, effort)
  for repeat in [u64(7), 8, 130, 500] { expect plan(Row { ..row, repeat }, effort) == answer }
}

test "whatever the effort, a wrong repeat changes nothing" (seed: u64, effort: u16, repeat: u8) {
  row = each(small_row(seed), small_layered_row(seed))
  hinted = Row { ..row, repeat: u64(repeat % 6) }
  if repeats.size_of(hinted) is none { expect plan(hinted, u64(effort)) == plan(row, u64(effort)) }
}

// Returns the size of the first repeat's own shortest plan, if copies of that would be unsafe.
fn clashing_size(row: Row) -> Int? {
  first = Row { ..row, loops: row.loops[..Size(row.repeat)] }
  :shortest(passes) = plan(first, default_effort) else return none
  var effort = Effort.new(default_effort)
  if repeats.copy_along(row, 0, passes, edit effort) is none { passes.size } else { none }
}

test "if the first repeat's plan clashes with its copies, another may keep them in step" {
  row = repeated([1, 2, -1], 6)
  expect clashing_size(row) == 4
  :shortest(passes) = plan(row, default_effort) else panic("expected a shortest plan")
  expect passes.size == 4 and model.replays_well(row, passes) and model.repeats_in_step(row, passes)
}

test "a row takes more passes than its first repeat, if no fewer are safe" {
  row = repeated([-2, 2, 0], each(2, 3, 4, 6))
  expect clashing_size(row) == 3
  expect shortest_size(row) == 4 and shortest_size(Row { ..row, repeat: 0 }) == 4
}

test "many repeats that clash are still planned with little effort" {
  row = repeated([-2, 2, 0], 1_000)
  expect plan(Row { ..row, repeat: 0 }, 1_000_000) is :gave_up(_)
  expect plan(row, 1_000_000) is :shortest(passes) and passes.size == 4
}

test "on a jammed bed, the same loop is named with a repeat as without" {
  expect plan(Row { ..two_cables(), max_shift: 0, repeat: each(0, 6) }, default_effort)
    == :impossible(:stuck(LoopPair { first: 1, second: 1 }))
}

test "the fewest loops that are stuck are named, though the first repeat is stuck too" {
  // Loops 1 and 3 face each other and can't change places. Nor can loop 4 and the next repeat's
  // first.
  loops = List.filled_by(20, i => {
    at = 3 * (i / 5) + [0, 1, 2, 1, 3][i % 5]
    layer: u16 = [u16(1), 2, 0, 1, 2][i % 5]
    Loop {
      start: if layer == 1 { back(at) } else { front(at) },
      target: front(at),
      slack: 2,
      layer,
    }
  })

  row = Row { needle_count: 13, max_shift: 0, loops, repeat: 5 }
  expect plan(Row { ..row, loops: loops[..5] }, default_effort)
    == :impossible(:stuck(LoopPair { first: 1, second: 3 }))
  expect plan(row, default_effort) == :impossible(:stuck(LoopPair { first: 4, second: 5 }))
}
