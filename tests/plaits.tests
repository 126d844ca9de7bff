// The check finds three loops that are plaited, and the planner never leaves any.

import /knit { default_effort, is_safe_plan, plan }
import /src/model
import /src/rules { Loop, Row }
import /src/samples {
  CenterCable, back, front, plaiting_plan, three_over_three_across_one, unplaited_plan,
}
import /src/scrambles { tangle }

test "a stored plan that plaits three loops is only safe if one of them has no layer" {
  var row = three_over_three_across_one()
  expect is_safe_plan(row, unplaited_plan)
  expect not is_safe_plan(row, plaiting_plan)
  expect is_safe_plan(row.without_layers(), plaiting_plan)
  row.loops[5].layer = 0
  expect is_safe_plan(row, plaiting_plan)
}

test "a plan that wanders is safe just when the slow machine finds no wrap or plait" {
  set_time_limit(120s)
  var safe_count = 0, plaited_count = 0
  for seed in u64(0)..10_000 {
    made = tangle(seed)
    is_safe = model.replays_well(made.row, made.passes)
    expect is_safe_plan(made.row, made.passes) == is_safe
    safe_count += Int(is_safe)
    plaited_count += Int(not is_safe and rules.check_safety_ignoring_plaits(made.row, made.passes))
  }

  // Both have to come up often, for this to show much.
  expect safe_count >= 5_000 and plaited_count >= 300
}

test "neither of two cables that are easy to plait is left that way" {
  set_time_limit(120s)
  row = each(
    three_over_three_across_one(),
    CenterCable { widths: [1, 2, 1], depths: [1, 2, 2] }.row(2, 1),
  )
  expect plan(row, default_effort).passes() is some(passes) and model.replays_well(row, passes)
}

test "a cable across a center isn't left plaited, whichever search has the last word" {
  set_time_limit(120s)
  widths = [each(2, 3), each(1, 2), each(1..=3)]
  row = CenterCable { widths }.row(each(2, 4), each(1, 2))
  if plan(row, each(1_000_000, 4_000_000)).passes() is some(passes) {
    expect model.replays_well(row, passes)
  }
}

test "if the plan of the fewest passes is plaited, a longer one is found and left unproven" {
  loops: List<Loop> = [
    Loop { start: back(3), target: back(4), slack: 2, layer: 1 },
    Loop { start: front(2), target: front(3), slack: 2, layer: 1 },
    Loop { start: back(4), target: front(4), slack: 5, layer: 2 },
    Loop { start: back(0), target: back(3), slack: 13 },
    Loop { start: front(4), target: back(2), slack: 2, layer: 1 },
  ]

  row = Row { needle_count: 5, max_shift: 3, loops }
  :unproven(best) = plan(row, default_effort) else panic("expected an unproven plan")
  expect best.min_passes == 5 and best.passes.size == 6 and model.replays_well(row, best.passes)
}
