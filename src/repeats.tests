import ./samples { back, flat_row, front, layered, to_back, to_front, two_cables }

test "a row repeats to the right or the left, and its last repeat may be cut short" {
  var row = two_cables()
  if each(false, true) { row.loops.reverse() }
  row.loops.truncate(each(7..13))
  expect size_of(row) == 6
}

test "a repeat may start on the very needles of the one before" {
  once = flat_row([1, 0], 2, 1)
  expect size_of(Row { ..once, loops: once.loops + once.loops, repeat: 2 }) == 2
}

test "a repeat that's 0, too long or the wrong length isn't real" {
  expect size_of(Row { ..two_cables(), repeat: each(0, 1, 5, 7, 12, 13, u64.max_value()) }) is none
}

test "a row doesn't repeat if one loop differs in any way but the last one's slack" {
  var row = two_cables()
  i = each(0..12)
  change = each(0..6)
  edit changed = row.loops[i]
  match change {
    0 => changed.slack += 1
    1 => changed.layer += 1
    2 => changed.start.index += 1
    3 => changed.target.index += 1
    4 => changed.start = back(changed.start.index)
    else => changed.target = back(changed.target.index)
  }

  // Loop 5 is only compared with the last.
  expect (size_of(row) == 6) == (change == 0 and i is (5 | 11))
}

test "every repeat has to be the same distance along" {
  var row = Row { ..flat_row([0, 0, 0], 2, 1, margin: 1), repeat: 1 }
  expect size_of(row) == 1
  row.loops[2] = Loop { start: front(4), target: front(4), slack: 2 }
  expect size_of(row) is none
}

fn copied(row: Row, passes: [Pass], first: Size = 0) -> List<Pass>? {
  var effort = Effort.new(100_000)
  copy_along(row, first, passes, edit effort)
}

const one_cable: List<Pass> = [to_back(0, [2, 3, 4, 5]), to_front(2, [2, 3]), to_front(-2, [4, 5])]

test "each repeat makes the same transfers on its own needles" {
  expect copied(two_cables(), one_cable) == [
    to_back(0, [2, 3, 4, 5, 8, 9, 10, 11]),
    to_front(2, [2, 3, 8, 9]),
    to_front(-2, [4, 5, 10, 11]),
  ]
}

test "a repeat that's cut short only transfers the loops that it has" {
  row = Row { ..flat_row([1, 1, 0, 1], 3, 1, margin: 1), repeat: 3 }
  expect copied(row, [to_back(0, [1, 2]), to_front(1, [1, 2])])
    == [to_back(0, [1, 2, 4]), to_front(1, [1, 2, 4])]
}

test "any repeat can be the one that's copied, and a pass that it has no part in is left out" {
  row = Row { ..flat_row([1, 0, 1, 0], 2, 1), repeat: 2 }
  passes = [to_back(0, [0]), to_back(0, [2]), to_front(1, [0, 2])]
  expect copied(row, passes, first: 2) == [to_back(0, [0, 2]), to_front(1, [0, 2])]
}

// Returns whether the passes are safe for the first repeat alone, and yet aren't copied.
fn clashes(row: Row, passes: [Pass]) -> Bool {
  rules.check_safety_ignoring_plaits(Row { ..row, loops: row.loops[..Size(row.repeat)] }, passes)
    and size_of(row) is not none
    and copied(row, passes) is none
}

test "copies mustn't overstretch the yarn between repeats" {
  var row = Row { ..flat_row([1, 0, 1, 0], 2, 1), repeat: 2 }
  passes = [to_back(0, [0]), to_front(1, [0])]
  expect not clashes(row, passes)
  row.loops[1].slack = 1
  expect clashes(row, passes)
}

test "copies mustn't land on another repeat's loops" {
  // Each repeat's second loop visits the needle to its right.
  visit = [to_back(0, [1]), to_front(1, [1]), to_back(1, [2]), to_front(0, [1])]
  var row = Row { ..flat_row([0, 0, 0, 0], 9, 1), needle_count: 9, repeat: 2 }
  expect clashes(row, visit)
  for i in 2..4 {
    row.loops[i] = Loop { start: front(i + 1), target: front(i + 1), slack: 9 }
  }

  expect not clashes(row, visit)
}

test "copies mustn't run off either end of the bed" {
  var row = Row { ..flat_row([0, 0], 9, 1), repeat: 1 }
  expect clashes(row, [to_back(-1, [0]), to_front(-1, [1])])
  row.loops.reverse()
  expect clashes(row, [to_back(1, [1]), to_front(1, [0])])
}

test "copies mustn't cross another repeat's loops on the wrong side" {
  // Each repeat's second loop goes behind the next one's first.
  row = Row { ..flat_row([0, 2, 0, 2], 9, 2, margin: 2), repeat: 2 }
  passes = [to_back(0, [3]), to_front(2, [3])]
  expect not clashes(layered(row, [1, 2, 1, 2]), passes)
  expect clashes(layered(row, [2, 1, 2, 1]), passes)
}

test "copying has to be paid for" {
  var effort = Effort.new(500)
  expect copy_along(two_cables(), 0, one_cable, edit effort) is none and effort.left == 0
}
