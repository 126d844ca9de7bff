// Small made-up rows, whose answers are compared with the exhaustive planner's.

import random
import /knit { default_effort, plan }
import /src/model
import /src/repeats
import /src/samples { front }
import /src/small_rows { small_layered_row, small_repeating_row, small_row }
import ./verdicts { is_truthful, shortest_size }

test "whatever the effort, the answer for a small row is true" (seed: u64, effort: u16) {
  row = small_row(seed)
  expect is_truthful(row, plan(row, u64(effort)))
}

test "whatever the effort, the answer for a row that has layers is true" (seed: u64, effort: u16) {
  set_time_limit(120s)
  row = small_layered_row(seed)
  expect is_truthful(row, plan(row, 4 * u64(effort)))
}

test "whatever the effort, the answer for a row that repeats is true" (seed: u64, effort: u16) {
  set_time_limit(120s)
  row = small_repeating_row(seed)
  expect repeats.size_of(row) is not none
  expect is_truthful(row, plan(row, 4 * u64(effort)))
}

// How many rows of each kind are tried, and the effort that has to be enough for them.
table SmallKind | count: Int | effort: u64 {
  plain         | 200        | 1_000_000
  layered       | 300        | default_effort
  repeating     | 300        | 10_000_000
}

test "a small row is always decided, and truly, even if it has layers or repeats" {
  set_time_limit(360s)
  kind = each(SmallKind.all)
  seed = u64(each(0..kind.count))
  row = match kind {
    :plain => small_row(seed)
    :layered => small_layered_row(seed)
    :repeating => small_repeating_row(seed)
  }

  answer = plan(row, kind.effort)
  expect is_truthful(row, answer)
  expect answer is not :gave_up(_)

  if model.fewest_passes(row) is some(count) and count <= 6 { expect shortest_size(row) == count }
}

// `small_row` keeps clear of the obstacles that need no search, so this puts them in.
test "a row with a slip in it is refused for the loops at fault" {
  seed = u64(each(0..200))
  var row = small_row(seed), rng = random.new(seed + 1_000)
  for _ in 0..2 {
    i = rng.below(row.loops.size)
    match rng.below(3) {
      0 => row.loops[i].slack = u16(rng.below(2))
      1 => row.loops[i].target = front(rng.below(row.needle_count))
      else => row.loops[i].start = row.loops[rng.below(row.loops.size)].start
    }
  }

  answer = plan(row, 1_000_000)
  expect is_truthful(row, answer)
  expect answer is not :gave_up(_)
}
