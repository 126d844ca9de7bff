import ./samples { back, flat_row, front, two_cables }

test "a row repeats to the right or the left, and its last repeat may be cut short" {
  var row = two_cables()
  if each(false, true) { row.loops.reverse() }
  row.loops.truncate(each(7..13))
  expect size_of(row) == 6
}

test "a repeat may start on the very needles of the one before" {
  once = flat_row([1, 0], 2, 1)
  expect size_of(Row { ..once, loops: once.loops + once.loops, repeat: 2 }) == 2
}

test "a repeat that's 0, too long or the wrong length isn't real" {
  expect size_of(Row { ..two_cables(), repeat: each(0, 1, 5, 7, 12, 13, u64.max_value()) }) is none
}

test "a row doesn't repeat if one loop differs in any way but the last one's slack" {
  var row = two_cables()
  i = each(0..12)
  change = each(0..6)
  edit changed = row.loops[i]
  match change {
    0 => changed.slack += 1
    1 => changed.layer += 1
    2 => changed.start.index += 1
    3 => changed.target.index += 1
    4 => changed.start = back(changed.start.index)
    else => changed.target = back(changed.target.index)
  }

  // Loop 5 is only compared with the last.
  expect (size_of(row) == 6) == (change == 0 and i is (5 | 11))
}

test "every repeat has to be the same distance along" {
  var row = Row { ..flat_row([0, 0, 0], 2, 1, margin: 1), repeat: 1 }
  expect size_of(row) == 1
  row.loops[2] = Loop { start: front(4), target: front(4), slack: 2 }
  expect size_of(row) is none
}
