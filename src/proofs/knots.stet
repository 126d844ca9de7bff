// Why a dead end among the knots means that there's no plan. It goes as it does for layouts, and a
// pass's turn is the sum of its moves' turns.

part of maze

spec fn modulo(turn: Int) -> Int { (turn + 8).floor_mod(16) - 8 }

spec fn are_pairs(row: Row, pairs: [Pair]) -> Bool {
  every pair in pairs { pair.0 < row.loops.size and pair.1 < row.loops.size }
}

// `next` has the turns that the knot's loops make in getting to its layout, at this shift.
spec fn has_turned(pairs: [Pair], knot: Knot, shift: Shift, next: Knot) -> Bool {
  knot.turns.size == pairs.size and next.turns.size == pairs.size and every at, (i, j) in pairs {
    max(i, j) < min(knot.layout.size, next.layout.size)
      and next.turns[at] == modulo(
        knot.turns[at]
          + pass_turn(knot.layout[i], knot.layout[j], shift, next.layout[i], next.layout[j])
      )
  }
}

// Each move from this knot leads to one of `all`.
spec fn is_tied_in(row: Row, pairs: [Pair], knot: Knot, all: [Knot]) -> Bool {
  every shift in -Int(row.max_shift)..Int(row.max_shift) + 1 {
    every i in 0..knot.layout.size {
      if can_move(row, knot.layout, shift, i) {
        any next in all {
          is_move(row, knot.layout, shift, i, next.layout) and has_turned(pairs, knot, shift, next)
        }
      }
    }
  }
}

// This is the knot after `done` passes.
spec fn is_knot_at(row: Row, pairs: [Pair], passes: [Pass], done: Int, knot: Knot) -> Bool {
  is_at(row, passes, done, knot.layout)
    and are_pairs(row, pairs)
    and knot.turns.size == pairs.size
    and every at, (i, j) in pairs {
      knot.turns[at] == modulo(net_turn(row, passes, row.loops[i].start, row.loops[j].start, done))
    }
}

// Two loops' net turn once the first `count` needles of pass `k` have been transferred.
spec fn turn_midway(row: Row, passes: [Pass], k: Int, count: Int, a: Needle, b: Needle) -> Int {
  pass = passes.get(k) else return 0
  shift = Shift.of(pass.shift) else return 0
  net_turn(row, passes, a, b, k) + pass_turn(
    place(row, passes, a, k),
    place(row, passes, b, k),
    shift,
    midway(row, passes, k, count, a),
    midway(row, passes, k, count, b),
  )
}

spec fn is_knot_midway(
  row: Row,
  pairs: [Pair],
  passes: [Pass],
  k: Int,
  count: Int,
  knot: Knot,
) -> Bool {
  is_midway(row, passes, k, count, knot.layout)
    and are_pairs(row, pairs)
    and knot.turns.size == pairs.size
    and every at, (i, j) in pairs {
      knot.turns[at]
        == modulo(turn_midway(row, passes, k, count, row.loops[i].start, row.loops[j].start))
    }
}

proof fn next_knot_is_midway(
  row: Row,
  pairs: [Pair],
  passes: [Pass],
  k: Int,
  count: Int,
  knot: Knot,
  next: Knot,
) {
  require 0 <= k < passes.size, passes[k].shift.abs() <= row.max_shift
  require is_knot_midway(row, pairs, passes, k, count, knot),
    is_midway(row, passes, k, count + 1, next.layout)
  require has_turned(pairs, knot, passes[k].shift, next)

  claim is_knot_midway(row, pairs, passes, k, count + 1, next)
}

proof fn one_needle_stays_tied(
  row: Row,
  pairs: [Pair],
  all: [Knot],
  passes: [Pass],
  k: Int,
  count: Int,
  knot: Knot,
) {
  require is_safe_ignoring_plaits(row, passes),
    0 <= k < passes.size,
    0 <= count < passes[k].needles.size
  require is_knot_midway(row, pairs, passes, k, count, knot), is_tied_in(row, pairs, knot, all)

  claim is_knot_midway(row, pairs, passes, k, count + 1, knot)
    or any next in all { is_knot_midway(row, pairs, passes, k, count + 1, next) }

  spec shift = passes[k].shift
  one_needle_is_a_move(row, passes, k, count, knot.layout)

  prove every i in 0..knot.layout.size {
    if is_next_move(row, passes, k, count, knot.layout, i) {
      any next in all { is_knot_midway(row, pairs, passes, k, count + 1, next) }
    }
  } by {
    if all.first_where(
      next => is_move(row, knot.layout, shift, i, next.layout)
        and has_turned(pairs, knot, shift, next)
    ) is some(next) {
      next_knot_is_midway(row, pairs, passes, k, count, knot, next)
    }
  }
}

proof fn one_pass_stays_tied(
  row: Row,
  pairs: [Pair],
  all: [Knot],
  passes: [Pass],
  k: Int,
  count: Int,
) {
  require is_safe_ignoring_plaits(row, passes),
    0 <= k < passes.size,
    0 <= count <= passes[k].needles.size
  require every knot in all { is_tied_in(row, pairs, knot, all) }
  require any knot in all { is_knot_at(row, pairs, passes, k, knot) }

  claim any knot in all { is_knot_midway(row, pairs, passes, k, count, knot) }

  if count > 0 {
    one_pass_stays_tied(row, pairs, all, passes, k, count - 1)
    if all.first_where(each => is_knot_midway(row, pairs, passes, k, count - 1, each))
        is some(knot) {
      one_needle_stays_tied(row, pairs, all, passes, k, count - 1, knot)
    }
  }
}

proof fn pass_ends(row: Row, pairs: [Pair], passes: [Pass], k: Int, knot: Knot) {
  require 0 <= k < passes.size, passes[k].shift.abs() <= row.max_shift
  require is_knot_midway(row, pairs, passes, k, passes[k].needles.size, knot)

  claim is_knot_at(row, pairs, passes, k + 1, knot)
}

proof fn stays_tied(row: Row, pairs: [Pair], all: [Knot], passes: [Pass], done: Int) {
  require is_safe_ignoring_plaits(row, passes), 0 <= done <= passes.size
  require every knot in all { is_tied_in(row, pairs, knot, all) }
  require any knot in all { is_knot_at(row, pairs, passes, 0, knot) }

  claim any knot in all { is_knot_at(row, pairs, passes, done, knot) }

  if done > 0 {
    spec count = passes[done - 1].needles.size
    stays_tied(row, pairs, all, passes, done - 1)
    one_pass_stays_tied(row, pairs, all, passes, done - 1, count)
    if all.first_where(each => is_knot_midway(row, pairs, passes, done - 1, count, each))
        is some(knot) {
      pass_ends(row, pairs, passes, done - 1, knot)
    }
  }
}

// The loops are on their targets, with turns that their layers allow.
spec fn is_goal(row: Row, pairs: [Pair], knot: Knot) -> Bool {
  knot.layout == row.targets()
    and are_pairs(row, pairs)
    and knot.turns.size == pairs.size
    and every at, (i, j) in pairs { is_allowed(row.loops[i], row.loops[j], knot.turns[at]) }
}

// A plan's turns are small wherever the layers care, so they're the same modulo 16.
proof fn plan_ends_at_goal(row: Row, pairs: [Pair], passes: [Pass], knot: Knot) {
  require is_safe_ignoring_plaits(row, passes), is_knot_at(row, pairs, passes, passes.size, knot)

  claim is_goal(row, pairs, knot)
}

proof fn no_way_out(row: Row, pairs: [Pair], all: [Knot], first: Knot) {
  require are_pairs(row, pairs), all.has(first), first.layout == row.starts()
  require first.turns.size == pairs.size, every turn in first.turns { turn == 0 }
  require every knot in all {
    is_tied_in(row, pairs, knot, all) and not is_goal(row, pairs, knot)
  }

  claim is_impossible(row)

  prove every passes: List<Pass> { not is_safe_ignoring_plaits(row, passes) } by {
    if is_safe_ignoring_plaits(row, passes) {
      stays_tied(row, pairs, all, passes, passes.size)
      if all.first_where(each => is_knot_at(row, pairs, passes, passes.size, each)) is some(last) {
        plan_ends_at_goal(row, pairs, passes, last)
      }
    }
  }
}
