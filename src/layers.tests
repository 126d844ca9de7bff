import random
import ./model
import ./rules { check_safety }
import ./samples { back, cable, front, row_of_moves, to_back, to_front }
import ./scrambles { scramble }

// Returns whether the plan is safe, which the library and the slow machine have to agree on.
fn is_safe(row: Row, passes: [Pass]) -> Bool {
  if check_safety(row, passes) != model.replays_well(row, passes) { panic("they disagree") }
  check_safety(row, passes)
}

test "the half of a cable that comes back first goes in front" {
  left_first = [to_back(0, [2, 3, 4, 5]), to_front(2, [2, 3]), to_front(-2, [4, 5])]
  right_first = [left_first[0], left_first[2], left_first[1]]
  expect is_safe(cable([0, 1, 1, 2, 2, 0]), left_first)
  expect not is_safe(cable([0, 2, 2, 1, 1, 0]), left_first)
  expect not is_safe(cable([0, 1, 1, 2, 2, 0]), right_first)
  expect is_safe(cable([0, 2, 2, 1, 1, 0]), right_first)

  either = each(left_first, right_first)
  expect is_safe(cable([1, 1, 1, 1, 1, 1]), either) and is_safe(cable([0, 0, 0, 7, 7, 0]), either)
}

test "loops that aren't neighbors have to cross as their layers ask" {
  passes = [to_back(0, [2, 3, 4, 5]), to_front(2, [2, 3]), to_front(-2, [4, 5])]
  expect is_safe(cable([0, 65_534, 0, 0, 65_535, 0]), passes)
  expect not is_safe(cable([0, 65_535, 0, 0, 65_534, 0]), passes)
}

fn two_that_stay(layers: [u16]) -> Row {
  row_of_moves([(front(3), front(3)), (front(4), front(4))], layers)
}

test "a loop may go by on the wrong side if it comes back the same way" {
  passes = [to_back(0, [4]), to_front(-2, [4]), to_back(-2, [2]), to_front(0, [4])]
  expect is_safe(two_that_stay([u16(each(0..3)), u16(each(0..3))]), passes)
}

test "a whole turn is only safe if neither loop has a layer" {
  passes = [
    to_back(0, [4]),
    to_front(-2, [4]),
    to_back(2, [3]),
    to_front(0, [1]),
    to_back(-1, [1, 2]),
    to_front(1, [2, 3]),
  ]

  layers = [u16(each(0..3)), u16(each(0..3))]
  expect is_safe(two_that_stay(layers), passes) == (layers == [0, 0])
}

test "of two loops that are stacked, the one from the front bed is in front, wherever they go next" {
  passes = [to_front(0, [3]), to_back(0, [3])]
  moves = [(front(3), back(3)), (back(3), back(3))]
  expect is_safe(row_of_moves(moves, [1, 2]), passes)
    and not is_safe(row_of_moves(moves, [2, 1]), passes)
}

test "loops that start or end facing each other aren't a cable" {
  layers = each([u16(1), 2], [u16(2), 1])
  expect is_safe(row_of_moves([(front(3), front(3)), (front(4), back(3))], layers), [
    to_back(1, [4]),
  ])
  expect is_safe(row_of_moves([(front(3), front(3)), (back(3), front(4))], layers), [
    to_front(1, [3]),
  ])
}

test "a made-up plan keeps some layers just when it does on the slow machine" {
  set_time_limit(120s)
  var safe_count = 0
  for seed in 0..600 {
    var made = scramble(u64(seed), seed % 13), rng = random.new(u64(seed))

    // Only a few nearby loops have layers, or hardly any plan would keep them.
    first = rng.below(made.row.loops.size - 4)
    for _ in 0..3 {
      made.row.loops[first + rng.below(5)].layer = u16(rng.below(4))
    }

    safe_count += Int(is_safe(made.row, made.passes))
  }

  // Both answers have to come up often, for this to show much.
  expect 50 <= safe_count <= 550
}
