// The check of a plan that was stored or written by hand.

import random
import /knit { is_safe_plan, plan }
import /src/model
import /src/rules { Row }
import /src/samples { flat_row, to_back, to_front, two_cables }
import /src/small_rows { small_layered_row, small_row }

test "a stored plan may be untidy, but the machine has to be able to make each pass" {
  row = Row { ..flat_row([1, 0], 2, 2, margin: 2), needle_count: 8 }
  expect is_safe_plan(row, [to_back(0, [6, 2, 2]), to_back(2, []), to_front(1, [2])])
  expect not is_safe_plan(row, [to_back(0, [6, 2, 2]), to_back(3, []), to_front(1, [2])])
  expect not is_safe_plan(row, [to_back(0, [2]), to_front(1, [2, 7])])
}

test "no plan is safe for a loop that's past the end of the bed, even one that leaves it alone" {
  var row = flat_row([1, 0, 0], 2, 1)
  passes = [to_back(0, [0]), to_front(1, [0])]
  expect is_safe_plan(row, passes)
  row.needle_count = 2
  expect not is_safe_plan(row, passes)
}

test "the check of a stored plan ignores the repeat" {
  row = Row { ..two_cables(), repeat: each(0, 5, 6) }
  expect is_safe_plan(row, [
    to_back(0, [2, 3, 4, 5, 8, 9, 10, 11]),
    to_front(2, [2, 3, 8, 9]),
    to_front(-2, [4, 5, 10, 11]),
  ])
  expect not is_safe_plan(row, [
    to_back(0, [2, 3, 4, 5]),
    to_front(2, [2, 3]),
    to_front(-2, [4, 5]),
  ])
}

// The proofs are all in terms of `is_safe`, so this checks that it means what the spec does.
test "a damaged plan is safe just when it does no harm on the slow machine" {
  seed = u64(each(0..200))
  var row = each(small_row(seed), small_layered_row(seed)), rng = random.new(seed)
  :shortest(passes) = plan(row, 100_000) else return
  expect is_safe_plan(row, passes)
  if passes.is_empty() { return }

  for _ in 0..24 {
    var damaged = copy passes, tighter = copy row
    k = rng.below(passes.size)
    match rng.below(7) {
      0 => damaged[k].shift = rng.below(7) - 3
      1 => damaged[k].needles.push(u16(rng.below(6)))
      2 => damaged.insert(k, to_back(rng.below(7) - 3, []))
      3 => damaged.swap(k, rng.below(passes.size))
      4 => tighter.loops[rng.below(row.loops.size)].slack = u16(rng.below(4))
      5 => tighter.needle_count = u16(rng.below(row.needle_count))
      else => tighter.max_shift = u16(rng.below(2))
    }

    expect is_safe_plan(tighter, damaged) == model.replays_well(tighter, damaged)
  }
}
