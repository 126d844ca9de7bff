// Wide made-up rows, whose answers are compared with the plans that they were made from.

import /knit { default_effort, is_safe_plan, plan }
import /src/model
import /src/rules { Row }
import /src/scrambles { scramble, with_layers }
import ./verdicts { shortest_size }

test "a wide row that has a plan of a few passes gets a shortest one" {
  set_time_limit(120s)
  made = scramble(u64(each(0..40)), each(2..6))
  expect shortest_size(made.row) is some(count) and count <= made.passes.size
}

test "a wide row whose layers are kept by a plan of a few passes gets a shortest one" {
  set_time_limit(120s)
  made = with_layers(scramble(u64(each(0..20)), each(2..6)))
  expect shortest_size(made.row) is some(count) and count <= made.passes.size
}

test "a wide row with a plan of a few passes gets one as short, however far the bed can slide" {
  set_time_limit(120s)
  made = scramble(u64(each(0..5)), 5)
  row = Row { ..made.row, max_shift: each(20, 100, 65_535) }
  passes = match plan(row, default_effort) {
    :shortest(found) => found
    :unproven(best) => best.passes
    else => panic("expected a plan")
  }

  expect model.replays_well(row, passes) and passes.size <= made.passes.size
}

test "whatever the effort, a wide row's answer squares with a known plan" (seed: u64) {
  set_time_limit(120s)
  made = scramble(seed, 3 + Int(seed % 7))
  known = made.passes.size
  expect is_safe_plan(made.row, made.passes)
  expect match plan(made.row, each(10_000, 1_000_000)) {
    :shortest(passes) => model.replays_well(made.row, passes) and passes.size <= known
    :unproven(best) => model.replays_well(made.row, best.passes) and best.min_passes <= known
    :impossible(_) => false
    :gave_up(min_passes) => min_passes <= known
  }
}
