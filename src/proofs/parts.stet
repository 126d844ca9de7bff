// Why a row is impossible if some of its loops are, even with their layers left out.

part of maze

// `part` has the same machine as the row, and its loops from `first` on, with or without layers.
spec fn is_part(row: Row, part: Row, first: Int) -> Bool {
  part.needle_count == row.needle_count
    and part.max_shift == row.max_shift
    and 0 <= first <= row.loops.size - part.loops.size
    and every i, each in part.loops {
      each == row.loops[first + i] or each == Loop { ..row.loops[first + i], layer: 0 }
    }
}

// Loops and layers only get in each other's way, so a row is impossible if a part of it is.
proof fn part_needs_a_plan(row: Row, part: Row, first: Int) {
  require is_part(row, part, first)

  claim if is_impossible(part) { is_impossible(row) }

  prove every passes: List<Pass> {
    if is_plan(row, passes) { is_plan(part, passes) }
  } by {
    part_has_the_plan(row, part, first, passes)
  }
}

proof fn part_has_the_plan(row: Row, part: Row, first: Int, passes: [Pass]) {
  require is_part(row, part, first), is_plan(row, passes)

  claim is_plan(part, passes)

  prove every done in 0..=passes.size {
    every each in part.loops {
      place(part, passes, each.start, done) == place(row, passes, each.start, done)
    }
  } by {
    same_machine(row, part, passes, each.start, each.start, done)
  }

  prove shapes(part, passes)
  prove every i, a in part.loops {
    every j, b in part.loops {
      is_allowed(a, b, net_turn(part, passes, a.start, b.start, passes.size))
    }
  } by {
    same_machine(row, part, passes, a.start, b.start, passes.size)
    prove is_allowed(
      row.loops[first + i],
      row.loops[first + j],
      net_turn(row, passes, a.start, b.start, passes.size),
    )
  }
}

proof fn same_machine(row: Row, part: Row, passes: [Pass], a: Needle, b: Needle, done: Int) {
  require part.needle_count == row.needle_count, 0 <= done <= passes.size

  claim place(part, passes, a, done) == place(row, passes, a, done)
  claim place(part, passes, b, done) == place(row, passes, b, done)
  claim net_turn(part, passes, a, b, done) == net_turn(row, passes, a, b, done)

  if done > 0 { same_machine(row, part, passes, a, b, done - 1) }
}
