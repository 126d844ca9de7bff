import ./model
import ./samples { flat_row, layered }
import ./small_rows { small_layered_row, small_row }

fn explored(row: Row, steps: u64 = 10_000_000) -> Finding {
  var effort = Effort.new(steps)
  explore(row, edit effort)
}

test "no loop can move sideways on a bed that doesn't slide" {
  expect explored(flat_row([0, 0, 1, 0], 2, 0)) == :stuck(LoopPair { first: 2, second: 2 })
}

test "two loops can swap on two needles" {
  row = flat_row([1, -1], 1, 1)
  expect explored(row) is :solved(passes) and model.replays_well(row, passes)
}

test "running out of effort isn't taken for a dead end" {
  expect explored(flat_row([1, -1], 1, 1), u64(each(0..5) * 100)) == :undecided
}

test "a list of layouts is only a dead end if nothing leads out of it" {
  row = flat_row([1, 0], 1, 1)
  var effort = Effort.new(1_000)
  expect not is_dead_end(row, Set.of([row.starts()]), edit effort)
  expect not is_dead_end(row, Set(), edit effort)
}

test "it decides a small row as the exhaustive planner does" (seed: u64) {
  row = small_row(seed)
  match explored(row, 1_000_000_000) {
    :solved(passes) => expect model.replays_well(row, passes)
    :stuck(_) => expect model.fewest_passes(row) is none
    :undecided => panic("undecided")
  }
}

test "it decides a small row that has layers as the exhaustive planner does" {
  set_time_limit(120s)
  row = small_layered_row(u64(each(0..1_000)))
  match explored(row, 1_000_000_000) {
    :solved(passes) => expect model.replays_well(row, passes)
    :stuck(_) => expect model.fewest_passes(row) is none
    :undecided => panic("undecided")
  }
}

test "a list of knots is only a dead end if nothing leads out of it" {
  row = layered(flat_row([1, 0], 1, 1), [1, 2])
  pairs = layered_pairs(row)
  var effort = Effort.new(1_000)
  expect not is_knotted(row, pairs, Set.of([first_knot(row, pairs)]), edit effort)
  expect not is_knotted(row, pairs, Set(), edit effort)
}
