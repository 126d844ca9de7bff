import ./samples { flat_row, front }

test "yarn that's too short at either end of the plan is an obstacle" {
  expect find(flat_row([0, 0], 0, 1)) == :stretched_at_start(0)
  expect find(flat_row([0, 0, 1], 1, 1, margin: 1)) == :stretched_at_target(1)
  expect find(flat_row([0, 0, 1], 2, 1, margin: 1)) is none
}

test "a stack can move, but can't be parted" {
  var row = flat_row([0, 0, 0], 2, 1)
  row.loops[2].start = front(0)
  expect find(row) == :parts_a_stack(LoopPair { first: 0, second: 2 })

  row.loops[0].target = front(2)
  expect find(row) is none
}

expect find(flat_row([], 0, 0)) is none
