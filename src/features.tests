import ./samples { flat_row }

test "a row is cut between its cables, and not through one" {
  expect cut(flat_row([1, -1, 0, 2, -1, -1], 3, 1)).map(each => (each.from, each.to))
    == [(0, 2), (2, 3), (3, 6)]
}

test "loops stay in one feature if the yarn wouldn't reach with only one side done" {
  var row = flat_row([1, 1], 2, 1, margin: 2)
  row.loops[1].start.index += 1
  row.loops[1].target.index += 1
  expect cut(row).size == 1
  row.loops[0].slack = 3
  expect cut(row).size == 2
}

test "loops stay in one feature if the left one would move out of the other's reach" {
  var row = flat_row([-1, -1], 2, 1, margin: 2)
  row.loops[1].start.index += 1
  row.loops[1].target.index += 1
  expect cut(row).size == 1
  row.loops[0].slack = 3
  expect cut(row).size == 2
}
