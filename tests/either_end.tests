// A row can be listed from either end of its yarn.

import /knit { default_effort, plan }
import /src/model
import /src/obstacles { LoopPair }
import /src/rules { Row }
import /src/samples { from_other_end, snug_row }
import /src/scrambles { scramble, with_layers }
import /src/small_rows { small_layered_row, small_row }
import ./verdicts { blames_the_right_loops }

test "of two stuck cables, the same loops are named from either end" {
  offsets = [0, 0, 2, 2, -2, -2, 0, 0]
  row = snug_row(offsets[..] + offsets, 1, 1)
  expect plan(row, default_effort) == :impossible(:stuck(LoopPair { first: 2, second: 4 }))
  expect plan(from_other_end(row), default_effort)
    == :impossible(:stuck(LoopPair { first: 11, second: 13 }))
}

// Returns whether a row gets as good an answer from its other end, and a true one.
fn is_alike_from_other_end(row: Row, effort: u64) -> Bool {
  other = from_other_end(row)
  match (plan(row, effort), plan(other, effort)) {
    (:shortest(ours), :shortest(theirs)) =>
      ours.size == theirs.size and model.replays_well(other, theirs)
    (:unproven(ours), :unproven(theirs)) =>
      ours.passes.size == theirs.passes.size and model.replays_well(other, theirs.passes)
    (:impossible(_), :impossible(obstacle)) => blames_the_right_loops(other, obstacle)
    (:gave_up(_), :gave_up(_)) => true
    else => false
  }
}

test "a small row gets as good an answer from either end" (seed: u64, effort: u16) {
  set_time_limit(120s)
  row = each(small_row(seed), small_layered_row(seed))
  expect is_alike_from_other_end(row, 4 * u64(effort))
}

test "a wide row gets as good an answer from either end, on both beds and with stacks" {
  set_time_limit(120s)
  made = scramble(u64(each(0..20)), 6)
  expect is_alike_from_other_end(each(made, with_layers(made)).row, each(100_000, 2_000_000))
}
