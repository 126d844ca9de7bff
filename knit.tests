// Everyday rows, and each kind of answer. tests/ has a file for each other subject.

import ./src/model
import ./src/rules { Loop }
import ./src/samples { back, flat_row, from_other_end, front, to_back, to_front }
import ./tests/verdicts { shortest_size }

test "a row with nothing to move needs no passes" {
  expect plan(flat_row([], 0, 0), default_effort) == :shortest([])
  expect plan(flat_row([0, 0, 0], 1, 0), default_effort) == :shortest([])
}

test "a decrease takes two passes" {
  expect plan(flat_row([1, 0, 0], 2, 2), default_effort)
    == :shortest([to_back(0, [0]), to_front(1, [0])])
}

test "everyday shaping gets a shortest plan" {
  expect shortest_size(flat_row([1, 1, 1, 0, 0, 0, 0, -1, -1, -1], 2, 4, margin: 2)) == 3
  expect shortest_size(flat_row([0, 2, 2, -2, -2, 0], 3, 4, margin: 2)) == 3
  expect shortest_size(flat_row([0, 1, 0, -1, 0, 1, 0, -1, 0], 2, 4, margin: 2)) == 3
}

test "a tube's seam is kept if its first loop is listed again at the end" {
  loops: List<Loop> = [
    Loop { start: front(0), target: front(0), slack: 4 },
    Loop { start: front(2), target: front(4), slack: 4 },
    Loop { start: back(3), target: back(3), slack: 4 },
    Loop { start: back(1), target: back(1), slack: 1 },
  ]

  open = Row { needle_count: 6, max_shift: 2, loops }
  closed = Row { ..open, loops: loops + [loops[0]] }

  // This slides the last loop 3 needles away from the first.
  careless = [to_back(0, [2]), to_front(2, [2])]
  expect is_safe_plan(open, careless) and not is_safe_plan(closed, careless)
  expect shortest_size(closed) is some(count) and model.fewest_passes(closed) == count
}

test "a needle past the end of the bed is refused" {
  var row = flat_row([0, 0, 0], 9, 1)
  row.loops[2].target = front(3)
  expect plan(row, default_effort) fails NoSuchNeedle { loop_index: 2 }
  row.loops[1].start = front(3)
  expect plan(row, default_effort) fails NoSuchNeedle { loop_index: 1 }
}

test "with no effort, the search says that it gave up" {
  // It costs nothing to see that the row isn't done already.
  expect plan(flat_row([1, 0], 2, 2), 0) == :gave_up(1)
}

test "a plan that's too long to prove shortest says so" {
  row = flat_row([20, 20], 1, 1, margin: 21)
  :unproven(best) = plan(row, 100_000) else panic("expected an unproven plan")
  expect model.replays_well(row, best.passes)
  expect best.passes.size == 20 and best.min_passes < 20
}

test "an impossible row says why" {
  expect plan(flat_row([0, 2, 2, -2, -2, 0], 2, 4), default_effort)
    == :impossible(:stretched_at_target(0))
  expect plan(flat_row([0, 1, 0], 2, 0), 1_000_000) is :impossible(:stuck(loops))
    and loops.first == 1
}

test "a row whose yarn is too short is impossible, though nothing has to move" {
  loops = [1, 2, 5].map(index => Loop { start: front(index), target: front(index), slack: 2 })
  var row = Row { needle_count: 8, max_shift: 2, loops }
  effort = each(0, default_effort)
  expect plan(row, effort) == :impossible(:stretched_at_start(1))
  expect plan(from_other_end(row), effort) == :impossible(:stretched_at_start(0))

  for edit each in row.loops { each.slack = 3 }
  expect plan(row, effort) == :shortest([])
}
