import ./samples { flat_row }

// A jammed bed has few schedules, and none of them moves a loop sideways.
test "the lower bound stops at 12 passes, though there's effort to spare" {
  row = flat_row([1, 0], 1, 0)
  var search = Search.new(row), effort = Effort.new(10_000_000)
  expect search.deepen(row, Int.max_value(), edit effort) is none
  expect search.min_passes == 12 and effort.left > 0
}
