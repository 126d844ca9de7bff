import ./samples { flat_row, to_back, to_front }

fn fitted(row: Row, schedule: [Stroke]) -> List<Pass>? {
  var suspects = List.filled_by(row.loops.size, i => Size(i)), effort = Effort.new(1_000_000)
  fit(row, schedule, edit suspects, edit effort)
}

const out_right_left: List<Stroke> = [
  Stroke { shift: 0, from: :front },
  Stroke { shift: 1, from: :back },
  Stroke { shift: -1, from: :back },
]

test "only the loops that have to move are transferred" {
  expect fitted(flat_row([1, 0, 0, 0, -1], 2, 1), out_right_left)
    == [to_back(0, [0, 4]), to_front(1, [0]), to_front(-1, [4])]
}

test "a schedule without the right shift doesn't fit" {
  expect fitted(flat_row([2, 0, 0], 3, 2), out_right_left) is none
}

test "a schedule doesn't fit if it would overstretch the yarn" {
  expect fitted(flat_row([0, 1, -1, 0], 2, 1), out_right_left) is not none
  expect fitted(flat_row([1, 0, 0, 0, -1], 1, 1), out_right_left) is none
}

test "the loop that spoiled a schedule is looked at first next time" {
  var suspects: List<Size> = [0, 1, 2], effort = Effort.new(1_000)
  expect fit(flat_row([0, 0, -2], 3, 2), out_right_left, edit suspects, edit effort) is none
  expect suspects == [2, 0, 1]
}

test "running out of effort isn't taken for a bad fit" {
  var suspects: List<Size> = [0, 1], effort = Effort.new(3)
  expect fit(flat_row([1, 0], 2, 1), out_right_left, edit suspects, edit effort) fails _
}
