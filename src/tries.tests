import random
import /knit { plan }
import ./model
import ./samples { from_other_end, layered, mirrored_ropes, snug_row }
import ./small_rows { small_layered_row, small_repeating_row, small_row }

// Returns a row's answer, and how many steps it took.
fn answer_and_cost(row: Row, effort: u64) -> (Answer, u64) {
  outcome = plan_both_ways(row, effort)
  (outcome.answer, (effort - outcome.unspent_whole) + (effort - outcome.unspent_by_repeat))
}

test "a stuck cable takes no longer to refuse with more effort" {
  row = snug_row([0, 0, 2, 2, -2, -2, 0, 0], 1, 1)
  (answer, cost) = answer_and_cost(row, default_effort)
  expect answer is :impossible(:stuck(run)) and run.second - run.first == 2
  expect answer_and_cost(row, each(10_000_000_000, u64.max_value())) == (answer, cost)
}

test "whatever is impossible at the default effort is refused for no more at a greater one" {
  set_time_limit(480s)
  var stuck_count = 0
  for seed in u64(0)..100 {
    for row in [small_row(seed), small_layered_row(seed), small_repeating_row(seed)] {
      // This leaves out the rows that have a plan, which may well use all the effort.
      if model.fewest_passes(row) is not none { continue }
      (answer, cost) = answer_and_cost(row, default_effort)
      if answer is not :impossible(_) { continue }
      stuck_count += Int(answer is :impossible(:stuck(_)))
      for effort in [default_effort + 1, 30 * default_effort, u64.max_value()] {
        (later, later_cost) = answer_and_cost(row, effort)
        expect later == answer and later_cost <= cost
      }
    }
  }

  expect stuck_count >= 50
}

// Returns whether a row is proven shortest by its repeat, with no step spent on planning it whole.
fn is_settled_by_repeat(row: Row, effort: u64) -> Bool {
  outcome = plan_both_ways(row, effort)
  outcome.answer is :shortest(_) and outcome.unspent_whole == effort
}

test "a row that its repeat proves shortest isn't planned again with none" {
  row = Row { ..mirrored_ropes(16), repeat: 16 }
  expect is_settled_by_repeat(row, each(default_effort, u64.max_value()))
}

test "a row that its repeat only proves shortest on the second try isn't planned again with none" {
  set_time_limit(480s)
  offsets = [0, 0, 1, -1, 0, 0, 2, 2, -2, -2]
  layers: List<u16> = [1, 1, 1, 2, 1, 1, 1, 1, 2, 2, 1, 1, 2, 1, 1, 1, 2, 2, 1, 1]
  bare = snug_row(List.filled_by(62, i => offsets[i % 10]), 1, 3)
  row = Row { ..layered(bare, List.filled_by(62, i => layers[i % 20])), repeat: 20 }

  var by_repeat = Way.new(20, default_effort)
  expect by_repeat.first_try(row) is :unproven(_)
  expect is_settled_by_repeat(row, 3 * default_effort)
}

// Makes up lace in which each loop moves about as far as its neighbor.
fn drawn_lace(seed: u64) -> Row {
  var rng = random.new(seed), offsets: List<Int> = [0]
  for i in 0..8 + rng.below(6) { offsets.push((offsets[i] + rng.below(3) - 1).clamp(-4, 4)) }
  all = List.filled_by(10 * offsets.size, i => offsets[i % offsets.size])
  Row { ..snug_row(all, 2, u16(2 + rng.below(3))), repeat: u64(offsets.size) }
}

test "a row does as well as its first repeat, if the copies are safe and there's effort to check" {
  set_time_limit(120s)
  var copied_count = 0
  for seed in u64(0)..400 {
    for row in [drawn_lace(seed), from_other_end(drawn_lace(seed))] {
      for effort in [u64(200_000), 400_000, 800_000] {
        (alone, cost) = answer_and_cost(Row { ..row, loops: row.loops[..Size(row.repeat)] }, effort)
        :shortest(passes) = alone else continue

        // A longer plan may have been found, and its copies checked, on the way to this one.
        var budget = Effort.new((effort - cost) / 3)
        if repeats.copy_along(row, 0, passes, edit budget) is none { continue }
        expect plan(row, effort) is :shortest(copied) and copied.size == passes.size
        copied_count += 1
      }
    }
  }

  expect copied_count >= 1_000
}
