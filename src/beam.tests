import ./model
import ./samples { back, flat_row, front, layered }
import ./small_rows { small_layered_row, small_row }

fn found(row: Row) -> List<Pass>? {
  var effort = Effort.new(2_000_000)
  find_plan(row, 0, edit effort)
}

test "a long walk is made in as many shifts as it takes" {
  row = flat_row([9, 9, 9], 1, 1, margin: 10)
  expect found(row) is some(passes) and passes.size == 10 and model.replays_well(row, passes)
}

test "increases are spread across a row" {
  row = flat_row(List.filled_by(24, i => i / 2), 2, 2, margin: 12)

  // By hand, it's a pass for each of the 11 gaps, and one to pick up the loops before every four.
  expect found(row) is some(passes) and passes.size <= 14 and model.replays_well(row, passes)
}

test "it stops by itself on a row that can't be done" {
  var effort = Effort.new(1_000_000)
  expect find_plan(flat_row([1, 0], 1, 0), 0, edit effort) is none
  expect effort.left > 0
}

test "a stack isn't chosen for one loop's sake if another's yarn wouldn't reach" {
  var row = flat_row([0, 0, 0], 1, 1)
  row.loops[0].target = back(0)
  row.loops[1].target = back(0)
  layout = [front(0), front(0), front(1)]
  moved = [back(0), back(0), front(1)]
  expect choose_needles(row, layout, moved, 0, 0) == [0]
  expect choose_needles(row, layout, moved, -1, 0) == []
}

test "a plan that would break the layers is dropped" {
  expect found(layered(flat_row([1, 0], 2, 1), [2, 1]))?.size == 2
  expect found(layered(flat_row([1, 0], 2, 1), [1, 2]))?.size != 2
}

test "whatever it finds is safe" (seed: u64) {
  row = each(small_row(seed), small_layered_row(seed))
  expect if found(row) is some(passes) { model.replays_well(row, passes) } else { true }
}
