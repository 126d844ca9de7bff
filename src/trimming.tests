import ./model
import ./samples { flat_row, to_back, to_front }
import ./scrambles { scramble }

fn trimmed(row: Row, passes: [Pass], steps: u64) -> List<Pass> {
  var effort = Effort.new(steps)
  trim(row, passes, edit effort)
}

const one_edge_at_a_time: List<Pass> = [
  to_back(0, [0]),
  to_front(1, [0]),
  to_back(0, [4]),
  to_front(-1, [4]),
]

test "two decreases that were made one after the other share a pass" {
  row = flat_row([1, 0, 0, 0, -1], 2, 1)
  passes = trimmed(row, one_edge_at_a_time, 100_000)
  expect passes.size == 3 and model.replays_well(row, passes)
}

test "a detour is removed" {
  expect trimmed(flat_row([0, 0], 1, 1), [to_back(0, [0]), to_front(0, [0])], 100_000) == []
}

test "the plan is still safe wherever the effort runs out" {
  row = flat_row([1, 0, 0, 0, -1], 2, 1)
  expect model.replays_well(row, trimmed(row, one_edge_at_a_time, u64(each(0..40) * 25)))
}

// A stretch may begin or end with yarn that only reaches while the bed is slid.
test "a wide row's plan is still safe, on both beds and with stacks" (seed: u64) {
  set_time_limit(120s)
  made = scramble(seed, 2 + Int(seed % 11))
  expect model.replays_well(made.row, trimmed(made.row, made.passes, 300_000))
}
