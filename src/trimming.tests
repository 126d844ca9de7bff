import ./model
import ./samples { flat_row, layered, to_back, to_front }
import ./scrambles { scramble, tangle, with_layers }

fn trimmed(row: Row, passes: [Pass], steps: u64) -> List<Pass> {
  var effort = Effort.new(2 * steps)
  trim(row, passes, 2, edit effort)
}

const one_edge_at_a_time: List<Pass> = [
  to_back(0, [0]),
  to_front(1, [0]),
  to_back(0, [4]),
  to_front(-1, [4]),
]

test "two decreases that were made one after the other share a pass" {
  row = flat_row([1, 0, 0, 0, -1], 2, 1)
  passes = trimmed(row, one_edge_at_a_time, 100_000)
  expect passes.size == 3 and model.replays_well(row, passes)
}

test "a detour is removed" {
  expect trimmed(flat_row([0, 0], 1, 1), [to_back(0, [0]), to_front(0, [0])], 100_000) == []
}

test "the plan is still safe wherever the effort runs out" {
  row = flat_row([1, 0, 0, 0, -1], 2, 1)
  expect model.replays_well(row, trimmed(row, one_edge_at_a_time, u64(each(0..40) * 25)))
}

// A stretch may begin or end with yarn that only reaches while the bed is slid.
test "a wide row's plan is still safe, on both beds and with stacks" (seed: u64) {
  set_time_limit(120s)
  made = scramble(seed, 2 + Int(seed % 11))
  expect model.replays_well(made.row, trimmed(made.row, made.passes, 300_000))
}

test "a wide row's plan still keeps its layers" (seed: u64) {
  set_time_limit(120s)
  made = with_layers(scramble(seed, 2 + Int(seed % 11)))
  expect model.replays_well(made.row, trimmed(made.row, made.passes, 1_000_000))
}

test "a pass that's only there for the layers is kept" {
  row = flat_row([1, 0], 2, 1)
  passes = [to_back(0, [0, 1]), to_front(1, [0]), to_front(0, [1])]
  expect trimmed(layered(row, [1, 2]), passes, 100_000) == passes
  expect trimmed(layered(row, [1, 1]), passes, 100_000).size == 2
}

test "a whole turn isn't left out unless the one that undoes it is too" {
  // The fitter always compares neighbors, so the yarn goes by way of a third loop.
  var row = layered(flat_row([0, 0, 0], 9, 2, margin: 3), [1, 1, 0])
  row.loops.swap(1, 2)
  wind = [
    to_back(0, [4]),
    to_front(-2, [4]),
    to_back(0, [2, 3]),
    to_front(2, [2]),
    to_front(0, [3]),
  ]
  unwind = [
    to_back(0, [3, 4]),
    to_front(-2, [4]),
    to_front(0, [3]),
    to_back(0, [2]),
    to_front(2, [2]),
  ]
  both = wind[..] + unwind
  expect model.replays_well(row, both) and not model.replays_well(row, unwind)

  var ledger = Ledger.new(row), suspects: List<Size> = [0, 1, 2], effort = Effort.new(1_000_000)
  ledger.add(row, both, edit effort)
  expect shorten(row, wind, edit ledger, edit suspects, edit effort) is none
  expect trimmed(row, both, 1_000_000) == []
}

test "a plan isn't shortened into a plait" {
  set_time_limit(120s)
  var tempted_count = 0
  for seed in u64(0)..1_000 {
    made = tangle(seed)
    if not model.replays_well(made.row, made.passes) { continue }
    expect model.replays_well(made.row, trimmed(made.row, made.passes, 100_000))

    var effort = Effort.new(100_000)
    hasty = trim_all(made.row, made.passes, :allow_plaits, 1, edit effort)
    tempted_count += Int(not model.replays_well(made.row, hasty))
  }

  expect tempted_count >= 4
}
