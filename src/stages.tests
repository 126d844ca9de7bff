import ./model
import ./samples { flat_row }
import ./scrambles { scramble }

test "a row of several kinds of cable is planned in stages" {
  row = flat_row([1, -1, 0, 2, 2, -2, -2, 0, 3, -1, -1, -1, 0, 1, -1], 4, 2, margin: 3)
  var effort = Effort.new(1_000_000)
  expect find_plan(row, edit effort) is some(passes) and model.replays_well(row, passes)
}

test "a stage that's too long for the exact search is left to the beam" {
  row = flat_row([-14, 0, 1], 30, 1, margin: 15)
  var effort = Effort.new(2_000_000)
  expect find_plan(row, edit effort) is some(passes) and model.replays_well(row, passes)
}

test "it finds safe plans for wide rows, on both beds and with stacks" {
  set_time_limit(120s)
  var found_count = 0
  for seed in 0..40 {
    row = scramble(u64(seed), 2 + seed % 4).row
    var effort = Effort.new(2_000_000)
    passes = find_plan(row, edit effort) else continue
    expect model.replays_well(row, passes)
    found_count += 1
  }

  // Of the rest, 13 can't be cut into stages, and 4 have a stage that gets no plan at this effort.
  expect found_count >= 23
}
