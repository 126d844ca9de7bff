// Cables and stacks that have to lie as their layers ask.

import /knit { default_effort, plan }
import /src/obstacles { LoopPair }
import /src/rules { Row }
import /src/samples { back, cable, front, row_of_moves, to_back, to_front }
import ./verdicts { shortest_size }

test "a cable crosses either way in three passes" {
  expect shortest_size(cable([0, 1, 1, 2, 2, 0])) == 3
  expect shortest_size(cable([0, 2, 2, 1, 1, 0])) == 3
}

test "a cable on the back bed crosses as asked, in the last two layers" {
  moves = [(back(2), back(4)), (back(3), back(5)), (back(4), back(2)), (back(5), back(3))]
  (forward, left, right) = (to_front(0, [2, 3, 4, 5]), to_back(2, [4, 5]), to_back(-2, [2, 3]))
  expect plan(row_of_moves(moves, [65_534, 65_534, 65_535, 65_535]), default_effort)
    == :shortest([forward, left, right])
  expect plan(row_of_moves(moves, [65_535, 65_535, 65_534, 65_534]), default_effort)
    == :shortest([forward, right, left])
}

test "a decrease takes a pass more if the loop that moves goes in front" {
  single = [(front(2), front(3)), (front(3), front(3))]
  expect shortest_size(row_of_moves(single, [2, 1])) == 2
  expect shortest_size(row_of_moves(single, [1, 1])) == 2
  expect shortest_size(row_of_moves(single, [1, 2])) == 3

  double = single[..] + [(front(4), front(3))]
  expect shortest_size(row_of_moves(double, [2, 1, 3])) == 3
  expect shortest_size(row_of_moves(double, [1, 2, 3])) == 4
}

test "a tube's decreases lean either way, whatever it says of a repeat" {
  moves = [
    (front(2), front(4)),
    (front(4), front(4)),
    (front(6), front(6)),
    (back(7), back(7)),
    (back(5), back(5)),
    (back(3), back(5)),
    (front(2), front(4)),
  ]

  (layers, size) = each(([u16(2), 1, 0, 0, 2, 1, 2], 3), ([u16(1), 2, 0, 0, 1, 2, 1], 5))
  row = Row { ..row_of_moves(moves, layers), needle_count: 10 }
  expect shortest_size(row) == size

  answer = plan(row, default_effort)
  for repeat in u64(1)..=8 { expect plan(Row { ..row, repeat }, default_effort) == answer }
}

test "loops that start on one needle stay as they lie, whatever their layers" {
  moves = [(front(2), front(3)), (front(2), front(3))]
  expect shortest_size(row_of_moves(moves, [2, 1])) == 2
  expect shortest_size(row_of_moves(moves, [1, 2])) == 2
}

test "a knit and a purl change places, with either in front" {
  moves = [(front(3), front(4)), (back(4), back(3))]
  expect shortest_size(row_of_moves(moves, [1, 2])) == 3
  expect shortest_size(row_of_moves(moves, [2, 1])) == 4
}

test "facing loops are stacked, with either in front" {
  moves = [(front(3), front(3)), (back(3), front(3))]
  expect shortest_size(row_of_moves(moves, [1, 2])) == 1
  expect shortest_size(row_of_moves(moves, [2, 1])) == 3
}

test "on a bed that doesn't slide, facing loops can only be stacked as they lie" {
  moves = [(front(3), front(3)), (back(3), front(3))]
  expect shortest_size(Row { ..row_of_moves(moves, [1, 2]), max_shift: 0 }) == 1
  expect plan(Row { ..row_of_moves(moves, [2, 1]), max_shift: 0 }, default_effort)
    == :impossible(:stuck(LoopPair { first: 0, second: 1 }))
}

test "a loop can't go between two that share a needle, however it winds round them" {
  moves = [
    (front(0), front(0)),
    (front(2), front(3)),
    (front(2), front(3)),
    (front(3), each(front(2), front(3))),
  ]
  expect plan(row_of_moves(moves, [0, 1, 3, 2]), default_effort)
    == :impossible(:stuck(LoopPair { first: 1, second: 3 }))
}
