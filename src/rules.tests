import ./samples { back, flat_row, front, to_back, to_front }

test "a back needle faces the front needle that's `shift` to its right" {
  row = flat_row([0, 0, 0], 1, 1)
  expect row.facing(back(0), 1) == front(1)
  expect row.facing(front(1), 1) == back(0)
  expect row.facing(front(0), 1) is none
  expect row.facing(back(2), 1) is none
}

test "a decrease is a plan only once its loop has arrived" {
  row = flat_row([1, 0, 0], 1, 1)
  expect check_safety_ignoring_plaits(row, [to_back(0, [0]), to_front(1, [0])])
  expect not check_safety_ignoring_plaits(row, [to_back(0, [0])])
  expect not check_safety_ignoring_plaits(row, [to_back(0, [0]), to_front(0, [0])])
  expect not check_safety_ignoring_plaits(row, [])
}

test "a plan that overstretches the yarn partway is refused, though it ends well" {
  passes = [to_back(0, [0, 1]), to_front(1, [0]), to_front(-1, [1])]
  expect check_safety_ignoring_plaits(flat_row([1, -1, 0], 2, 1), passes)

  var row = flat_row([0, 0], 1, 1)
  detour = [to_back(0, [1]), to_front(1, []), to_front(0, [1])]
  expect not check_safety_ignoring_plaits(row, detour)
  row.loops[0].slack = 2
  expect check_safety_ignoring_plaits(row, detour)
}

test "the yarn has to reach when the beds are lined up again" {
  var row = flat_row([0, 0, 0], 1, 1)
  row.loops.truncate(2)
  row.loops[1].target = back(2)
  expect not check_safety_ignoring_plaits(row, [to_back(-1, [1])])
  row.loops[0].slack = 2
  expect check_safety_ignoring_plaits(row, [to_back(-1, [1])])
}

test "a plan can't slide the bed too far, or use a needle that isn't there" {
  passes = [to_back(0, [2]), to_front(2, [2])]
  expect check_safety_ignoring_plaits(flat_row([2], 0, 2, margin: 2), passes)
  expect not check_safety_ignoring_plaits(flat_row([2], 0, 1, margin: 2), passes)
  expect not check_safety_ignoring_plaits(flat_row([0], 0, 1), [to_back(1, [0])])
  expect not check_safety_ignoring_plaits(flat_row([0], 0, 1), [to_back(1, [1])])
}

test "loops that meet can't be parted again" {
  row = flat_row([0, 0], 2, 1)
  passes = [to_back(0, [0]), to_front(1, [0]), to_back(1, [1]), to_front(0, [0])]
  expect not check_safety_ignoring_plaits(row, passes)
  expect check_safety_ignoring_plaits(flat_row([0, -1], 2, 1), passes)
}

expect tidy_needles([6, 2, 6, 0, 2]) == [0, 2, 6]
