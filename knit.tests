import random
import ./src/effort { Effort }
import ./src/model
import ./src/obstacles { LoopPair }
import ./src/repeats
import ./src/rules { Loop }
import ./src/samples {
  CenterCable, back, flat_row, from_other_end, front, mirrored_ropes, mixed_cables, plaiting_plan,
  repeated, snug_row, three_over_three_across_one, to_back, to_front, two_cables, unplaited_plan,
}
import ./src/scrambles { scramble, tangle, with_layers }
import ./src/small_rows { small_layered_row, small_row }
import ./tests/verdicts { blames_the_right_loops, shortest_size }

test "a row with nothing to move needs no passes" {
  expect plan(flat_row([], 0, 0), default_effort) == :shortest([])
  expect plan(flat_row([0, 0, 0], 1, 0), default_effort) == :shortest([])
}

test "a decrease takes two passes" {
  expect plan(flat_row([1, 0, 0], 2, 2), default_effort)
    == :shortest([to_back(0, [0]), to_front(1, [0])])
}

test "everyday shaping gets a shortest plan" {
  expect shortest_size(flat_row([1, 1, 1, 0, 0, 0, 0, -1, -1, -1], 2, 4, margin: 2)) == 3
  expect shortest_size(flat_row([0, 2, 2, -2, -2, 0], 3, 4, margin: 2)) == 3
  expect shortest_size(flat_row([0, 1, 0, -1, 0, 1, 0, -1, 0], 2, 4, margin: 2)) == 3
}

test "a tube's seam is kept if its first loop is listed again at the end" {
  loops: List<Loop> = [
    Loop { start: front(0), target: front(0), slack: 4 },
    Loop { start: front(2), target: front(4), slack: 4 },
    Loop { start: back(3), target: back(3), slack: 4 },
    Loop { start: back(1), target: back(1), slack: 1 },
  ]

  open = Row { needle_count: 6, max_shift: 2, loops }
  closed = Row { ..open, loops: loops + [loops[0]] }

  // This slides the last loop 3 needles away from the first.
  careless = [to_back(0, [2]), to_front(2, [2])]
  expect is_safe_plan(open, careless) and not is_safe_plan(closed, careless)
  expect shortest_size(closed) is some(count) and model.fewest_passes(closed) == count
}

test "a needle past the end of the bed is refused" {
  var row = flat_row([0, 0, 0], 9, 1)
  row.loops[2].target = front(3)
  expect plan(row, default_effort) fails NoSuchNeedle { loop_index: 2 }
  row.loops[1].start = front(3)
  expect plan(row, default_effort) fails NoSuchNeedle { loop_index: 1 }
}

test "no plan is safe for a loop that's past the end of the bed, even one that leaves it alone" {
  var row = flat_row([1, 0, 0], 2, 1)
  passes = [to_back(0, [0]), to_front(1, [0])]
  expect is_safe_plan(row, passes)
  row.needle_count = 2
  expect not is_safe_plan(row, passes)
}

test "with no effort, the search says that it gave up" {
  // It costs nothing to see that the row isn't done already.
  expect plan(flat_row([1, 0], 2, 2), 0) == :gave_up(1)
}

test "a plan that's too long to prove shortest says so" {
  row = flat_row([20, 20], 1, 1, margin: 21)
  :unproven(best) = plan(row, 100_000) else panic("expected an unproven plan")
  expect model.replays_well(row, best.passes)
  expect best.passes.size == 20 and best.min_passes < 20
}

test "an impossible row says why" {
  expect plan(flat_row([0, 2, 2, -2, -2, 0], 2, 4), default_effort)
    == :impossible(:stretched_at_target(0))
  expect plan(flat_row([0, 1, 0], 2, 0), 1_000_000) is :impossible(:stuck(loops))
    and loops.first == 1
}

// The proofs are all in terms of `is_safe`, so this checks that it means what the spec does.
test "a damaged plan is safe just when it does no harm on the slow machine" {
  seed = u64(each(0..200))
  var row = each(small_row(seed), small_layered_row(seed)), rng = random.new(seed)
  :shortest(passes) = plan(row, 100_000) else return
  expect is_safe_plan(row, passes)
  if passes.is_empty() { return }

  for _ in 0..24 {
    var damaged = copy passes, tighter = copy row
    k = rng.below(passes.size)
    match rng.below(7) {
      0 => damaged[k].shift = rng.below(7) - 3
      1 => damaged[k].needles.push(u16(rng.below(6)))
      2 => damaged.insert(k, to_back(rng.below(7) - 3, []))
      3 => damaged.swap(k, rng.below(passes.size))
      4 => tighter.loops[rng.below(row.loops.size)].slack = u16(rng.below(4))
      5 => tighter.needle_count = u16(rng.below(row.needle_count))
      else => tighter.max_shift = u16(rng.below(2))
    }

    expect is_safe_plan(tighter, damaged) == model.replays_well(tighter, damaged)
  }
}

test "a stored plan that plaits three loops is only safe if one of them has no layer" {
  var row = three_over_three_across_one()
  expect is_safe_plan(row, unplaited_plan)
  expect not is_safe_plan(row, plaiting_plan)
  expect is_safe_plan(row.without_layers(), plaiting_plan)
  row.loops[5].layer = 0
  expect is_safe_plan(row, plaiting_plan)
}

test "a plan that wanders is safe just when the slow machine finds no wrap or plait" {
  set_time_limit(120s)
  var safe_count = 0, plaited_count = 0
  for seed in u64(0)..10_000 {
    made = tangle(seed)
    is_safe = model.replays_well(made.row, made.passes)
    expect is_safe_plan(made.row, made.passes) == is_safe
    safe_count += Int(is_safe)
    plaited_count += Int(not is_safe and rules.check_safety_ignoring_plaits(made.row, made.passes))
  }

  // Both have to come up often, for this to show much.
  expect safe_count >= 5_000 and plaited_count >= 300
}

test "neither of two cables that are easy to plait is left that way" {
  set_time_limit(120s)
  row = each(
    three_over_three_across_one(),
    CenterCable { widths: [1, 2, 1], depths: [1, 2, 2] }.row(2, 1),
  )
  expect plan(row, default_effort).passes() is some(passes) and model.replays_well(row, passes)
}

test "a cable across a center isn't left plaited, whichever search has the last word" {
  set_time_limit(120s)
  widths = [each(2, 3), each(1, 2), each(1..=3)]
  row = CenterCable { widths }.row(each(2, 4), each(1, 2))
  if plan(row, each(1_000_000, 4_000_000)).passes() is some(passes) {
    expect model.replays_well(row, passes)
  }
}

test "if the plan of the fewest passes is plaited, a longer one is found and left unproven" {
  loops: List<Loop> = [
    Loop { start: back(3), target: back(4), slack: 2, layer: 1 },
    Loop { start: front(2), target: front(3), slack: 2, layer: 1 },
    Loop { start: back(4), target: front(4), slack: 5, layer: 2 },
    Loop { start: back(0), target: back(3), slack: 13 },
    Loop { start: front(4), target: back(2), slack: 2, layer: 1 },
  ]

  row = Row { needle_count: 5, max_shift: 3, loops }
  :unproven(best) = plan(row, default_effort) else panic("expected an unproven plan")
  expect best.min_passes == 5 and best.passes.size == 6 and model.replays_well(row, best.passes)
}

test "the check of a stored plan ignores the repeat" {
  row = Row { ..two_cables(), repeat: each(0, 5, 6) }
  expect is_safe_plan(row, [
    to_back(0, [2, 3, 4, 5, 8, 9, 10, 11]),
    to_front(2, [2, 3, 8, 9]),
    to_front(-2, [4, 5, 10, 11]),
  ])
  expect not is_safe_plan(row, [
    to_back(0, [2, 3, 4, 5]),
    to_front(2, [2, 3]),
    to_front(-2, [4, 5]),
  ])
}

test "two cables are crossed in step, in three passes" {
  var row = two_cables()
  if each(false, true) { row.loops.reverse() }
  row.loops[11].slack = each(3, 0)
  :shortest(passes) = plan(row, default_effort) else panic("expected a shortest plan")
  expect passes.size == 3 and model.replays_well(row, passes) and model.repeats_in_step(row, passes)
}

test "on a jammed bed, the same loop is named with a repeat as without" {
  expect plan(Row { ..two_cables(), max_shift: 0, repeat: each(0, 6) }, default_effort)
    == :impossible(:stuck(LoopPair { first: 1, second: 1 }))
}

test "a repeat gets mixed cables a plan, with too little effort for the whole row" {
  whole = mixed_cables()
  expect whole.loops.size == 146 and plan(whole, 500_000) is :gave_up(_)

  row = Row { ..whole, repeat: 18 }
  :unproven(best) = plan(row, 500_000) else panic("expected an unproven plan")
  expect best.passes.size <= 8 and is_safe_plan(row, best.passes)
  expect model.repeats_in_step(row, best.passes)
}

test "mirrored ropes take four passes, with a repeat of two ropes or of four" {
  row = Row { ..mirrored_ropes(16), repeat: each(16, 32) }
  :shortest(passes) = plan(row, default_effort) else panic("expected a shortest plan")
  expect passes.size == 4 and model.replays_well(row, passes) and model.repeats_in_step(row, passes)
}

test "500 mirrored ropes take four passes, with a repeat" {
  row = Row { ..mirrored_ropes(500), repeat: 16 }
  expect row.loops.size == 4_002
  expect plan(row, default_effort) is :shortest(passes) and passes.size == 4
}

test "a wrong repeat changes nothing" {
  row = mirrored_ropes(16)
  effort = each(10_000, default_effort)
  answer = plan(row, effort)
  for repeat in [u64(7), 8, 130, 500] { expect plan(Row { ..row, repeat }, effort) == answer }
}

// Returns the size of the first repeat's own shortest plan, if copies of that would be unsafe.
fn clashing_size(row: Row) -> Int? {
  first = Row { ..row, loops: row.loops[..Size(row.repeat)] }
  :shortest(passes) = plan(first, default_effort) else return none
  var effort = Effort.new(default_effort)
  if repeats.copy_along(row, 0, passes, edit effort) is none { passes.size } else { none }
}

test "if the first repeat's plan clashes with its copies, another may keep them in step" {
  row = repeated([1, 2, -1], 6)
  expect clashing_size(row) == 4
  :shortest(passes) = plan(row, default_effort) else panic("expected a shortest plan")
  expect passes.size == 4 and model.replays_well(row, passes) and model.repeats_in_step(row, passes)
}

test "a row takes more passes than its first repeat, if no fewer are safe" {
  row = repeated([-2, 2, 0], each(2, 3, 4, 6))
  expect clashing_size(row) == 3
  expect shortest_size(row) == 4 and shortest_size(Row { ..row, repeat: 0 }) == 4
}

test "many repeats that clash are still planned with little effort" {
  row = repeated([-2, 2, 0], 1_000)
  expect plan(Row { ..row, repeat: 0 }, 1_000_000) is :gave_up(_)
  expect plan(row, 1_000_000) is :shortest(passes) and passes.size == 4
}

test "the fewest loops that are stuck are named, though the first repeat is stuck too" {
  // Loops 1 and 3 face each other and can't change places. Nor can loop 4 and the next repeat's
  // first.
  loops = List.filled_by(20, i => {
    at = 3 * (i / 5) + [0, 1, 2, 1, 3][i % 5]
    layer: u16 = [u16(1), 2, 0, 1, 2][i % 5]
    Loop {
      start: if layer == 1 { back(at) } else { front(at) },
      target: front(at),
      slack: 2,
      layer,
    }
  })

  row = Row { needle_count: 13, max_shift: 0, loops, repeat: 5 }
  expect plan(Row { ..row, loops: loops[..5] }, default_effort)
    == :impossible(:stuck(LoopPair { first: 1, second: 3 }))
  expect plan(row, default_effort) == :impossible(:stuck(LoopPair { first: 4, second: 5 }))
}

test "whatever the effort, a wrong repeat changes nothing" (seed: u64, effort: u16, repeat: u8) {
  row = each(small_row(seed), small_layered_row(seed))
  hinted = Row { ..row, repeat: u64(repeat % 6) }
  if repeats.size_of(hinted) is none { expect plan(hinted, u64(effort)) == plan(row, u64(effort)) }
}

// Returns whether a row gets as good an answer from its other end, and a true one.
fn is_alike_from_other_end(row: Row, effort: u64) -> Bool {
  other = from_other_end(row)
  match (plan(row, effort), plan(other, effort)) {
    (:shortest(ours), :shortest(theirs)) =>
      ours.size == theirs.size and model.replays_well(other, theirs)
    (:unproven(ours), :unproven(theirs)) =>
      ours.passes.size == theirs.passes.size and model.replays_well(other, theirs.passes)
    (:impossible(_), :impossible(obstacle)) => blames_the_right_loops(other, obstacle)
    (:gave_up(_), :gave_up(_)) => true
    else => false
  }
}

test "a small row gets as good an answer from either end" (seed: u64, effort: u16) {
  set_time_limit(120s)
  row = each(small_row(seed), small_layered_row(seed))
  expect is_alike_from_other_end(row, 4 * u64(effort))
}

test "a wide row gets as good an answer from either end, on both beds and with stacks" {
  set_time_limit(120s)
  made = scramble(u64(each(0..20)), 6)
  expect is_alike_from_other_end(each(made, with_layers(made)).row, each(100_000, 2_000_000))
}

test "lace gets its first repeat's plan, at each effort that's enough for that" {
  offsets = [0, -1, 0, 1, 0, 1, 2, 3, 4, 4, 4, 3]
  row = Row { ..snug_row(List.filled_by(132, i => offsets[i % 12]), 2, 3), repeat: 12 }
  :shortest(passes) = plan(row, u64(each(4..=12)) * 50_000) else panic("expected a shortest plan")
  expect passes.size == 5 and model.replays_well(row, passes) and model.repeats_in_step(row, passes)
}

test "of two stuck cables, the same loops are named from either end" {
  offsets = [0, 0, 2, 2, -2, -2, 0, 0]
  row = snug_row(offsets[..] + offsets, 1, 1)
  expect plan(row, default_effort) == :impossible(:stuck(LoopPair { first: 2, second: 4 }))
  expect plan(from_other_end(row), default_effort)
    == :impossible(:stuck(LoopPair { first: 11, second: 13 }))
}

test "a stored plan may be untidy, but the machine has to be able to make each pass" {
  row = Row { ..flat_row([1, 0], 2, 2, margin: 2), needle_count: 8 }
  expect is_safe_plan(row, [to_back(0, [6, 2, 2]), to_back(2, []), to_front(1, [2])])
  expect not is_safe_plan(row, [to_back(0, [6, 2, 2]), to_back(3, []), to_front(1, [2])])
  expect not is_safe_plan(row, [to_back(0, [2]), to_front(1, [2, 7])])
}

test "a row whose yarn is too short is impossible, though nothing has to move" {
  loops = [1, 2, 5].map(index => Loop { start: front(index), target: front(index), slack: 2 })
  var row = Row { needle_count: 8, max_shift: 2, loops }
  effort = each(0, default_effort)
  expect plan(row, effort) == :impossible(:stretched_at_start(1))
  expect plan(from_other_end(row), effort) == :impossible(:stretched_at_start(0))

  for edit each in row.loops { each.slack = 3 }
  expect plan(row, effort) == :shortest([])
}
