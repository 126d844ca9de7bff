import ./model
import ./samples { flat_row }

test "a row of several kinds of cable is planned in stages" {
  row = flat_row([1, -1, 0, 2, 2, -2, -2, 0, 3, -1, -1, -1, 0, 1, -1], 4, 2, margin: 3)
  var effort = Effort.new(1_000_000)
  expect find_plan(row, edit effort) is some(passes) and model.replays_well(row, passes)
}

test "a stage that's too long for the exact search is left to the beam" {
  row = flat_row([-14, 0, 1], 30, 1, margin: 15)
  var effort = Effort.new(2_000_000)
  expect find_plan(row, edit effort) is some(passes) and model.replays_well(row, passes)
}
