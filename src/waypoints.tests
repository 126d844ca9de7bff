import ./model
import ./samples { flat_row, layered }
import ./small_rows { small_layered_row }

fn found(row: Row, steps: u64 = 10_000_000) -> List<Pass>? {
  var effort = Effort.new(steps)
  find_plan(row, edit effort)
}

fn stops(row: Row) -> List<List<u16>> {
  var effort = Effort.new(100_000)
  waypoints(row, edit effort).map(layout => layout.map(needle => needle.index))
}

test "a cable is crossed by swapping neighbors" {
  expect stops(flat_row([2, 2, -2, -2], 3, 1)) == [[0, 2, 1, 3], [1, 3, 0, 2], [2, 3, 0, 1]]
}

test "loops close in on their targets a needle at a time" {
  expect stops(flat_row([0, -1, -2], 1, 1)) == [[0, 0, 1], [0, 0, 0]]
}

test "a loop isn't left to go into the middle of a stack" {
  row = flat_row([0, -1, -2], 2, 1)
  expect stops(layered(row, [3, 2, 1])) == stops(row)
  expect stops(layered(row, [1, 3, 2])) == [[0, 2, 1], [0, 1, 0], [0, 0, 0]]
}

test "a stop where the yarn wouldn't reach is left out" {
  var row = flat_row([2, 2, -2, -2], 1, 1)
  row.loops[1].slack = 3
  expect stops(row) == [[2, 3, 0, 1]]
}

test "two wide cables cross opposite ways on a bed that barely slides" {
  offsets = [3, 3, 3, -3, -3, -3, 0, 3, 3, 3, -3, -3, -3]
  row = layered(flat_row(offsets, 5, 1, margin: 2), [1, 1, 1, 2, 2, 2, 0, 2, 2, 2, 1, 1, 1])
  expect found(row) is some(passes) and model.replays_well(row, passes)
}

test "whatever it finds for a small row is safe" (seed: u64, effort: u16) {
  row = small_layered_row(seed)
  if found(row, 8 * u64(effort)) is some(passes) { expect model.replays_well(row, passes) }
}
