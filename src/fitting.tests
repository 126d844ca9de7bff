import ./routes { Stroke }
import ./samples { back, flat_row, front, to_back, to_front }

fn fitted(row: Row, schedule: [Stroke]) -> List<Pass>? {
  var suspects = first_suspects(row), effort = Effort.new(1_000_000)
  fit(Job { row, schedule }, edit suspects, edit effort)
}

const out_right_left: List<Stroke> = [
  Stroke { shift: 0, from: :front },
  Stroke { shift: 1, from: :back },
  Stroke { shift: -1, from: :back },
]

test "only the loops that have to move are transferred" {
  expect fitted(flat_row([1, 0, 0, 0, -1], 2, 1), out_right_left)
    == [to_back(0, [0, 4]), to_front(1, [0]), to_front(-1, [4])]
}

test "a loop that's home isn't sent there and back, though the schedule has room for that" {
  with_room = out_right_left + [Stroke { shift: 0, from: :back }]
  expect fitted(flat_row([1, 0, 0, 0, -1], 9, 1), with_room)
    == [to_back(0, [0, 4]), to_front(1, [0]), to_front(-1, [4])]
}

test "a schedule without the right shift doesn't fit" {
  expect fitted(flat_row([2, 0, 0], 3, 2), out_right_left) is none
}

test "a schedule doesn't fit if it would overstretch the yarn" {
  expect fitted(flat_row([0, 1, -1, 0], 2, 1), out_right_left) is not none
  expect fitted(flat_row([1, 0, 0, 0, -1], 1, 1), out_right_left) is none
}

test "the loop that spoiled a schedule is looked at first next time" {
  var suspects: List<Size> = [0, 1, 2], effort = Effort.new(1_000)
  expect fit(
    Job { row: flat_row([0, 0, -2], 3, 2), schedule: out_right_left },
    edit suspects,
    edit effort,
  ) is none
  expect suspects == [2, 0, 1]
}

test "running out of effort isn't taken for a bad fit" {
  var suspects: List<Size> = [0, 1], effort = Effort.new(3)
  expect fit(
    Job { row: flat_row([1, 0], 2, 1), schedule: out_right_left },
    edit suspects,
    edit effort,
  ) fails _
}

// Chooses routes for loops that each have to come by way of one of their own back needles, and
// returns which. Any two can be placed, so only guessing can tell whether they all can.
fn stopovers(choices: [List<Int>]) -> List<u16>? {
  field = List.filled_by(choices.size, i => {
    found = choices[i].map(index => {
      var route: Route = [front(i); routes.max_strokes + 1]
      route[0] = back(index)
      route
    })

    Options { index: 2 * i, routes: Frozen.of(found), low: 0, high: 9 }
  })

  var effort = Effort.new(10_000)
  row = flat_row(List.filled(2 * choices.size, 0), 0, 0)
  chosen = try choose(Job { row, schedule: [Stroke { shift: 0, from: :back }] }, field, edit effort)
  chosen.map(route => route[0].index).sorted()
}

test "a wrong guess is taken back" { expect stopovers([[0, 1, 2], [0, 1], [0, 1]]) == [0, 1, 2] }

test "three loops can't share two needles, though any two can" {
  expect stopovers([[0, 1], [0, 1], [0, 1]]) is none
}
