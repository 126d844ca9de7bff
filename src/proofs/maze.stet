// Why a dead end means that there's no plan: each pass of a plan can be made a needle at a time,
// and each of those is a move, so the plan never leaves the dead end's layouts.

part of maze

// Loop `i`'s needle can be transferred at this shift.
spec fn can_move(row: Row, layout: [Needle], shift: Int, i: Int) -> Bool {
  layout.size == row.loops.size
    and 0 <= i < layout.size
    and shift.abs() <= row.max_shift
    and (every j in 1..layout.size {
      reaches(layout[j - 1], layout[j], shift, row.loops[j - 1].slack)
    })
    and row.facing(layout[i], shift) is some(across)
    and every j in 0..layout.size {
      if layout[j] == across { row.loops[j].target == row.loops[i].target }
    }
}

// `next` is the layout after that transfer.
spec fn is_move(row: Row, layout: [Needle], shift: Int, i: Int, next: [Needle]) -> Bool {
  next.size == layout.size
    and 0 <= i < layout.size
    and shift.abs() <= row.max_shift
    and row.facing(layout[i], shift) is some(across)
    and every j in 0..layout.size {
      next[j] == if layout[j] == layout[i] { across } else { layout[j] }
    }
}

spec fn lists_move(row: Row, layout: [Needle], shift: Int, i: Int, found: [Move]) -> Bool {
  not can_move(row, layout, shift, i) or any move in found {
    move.shift == shift and is_move(row, layout, shift, i, move.layout)
  }
}

// Each move from this layout leads to one of `all`.
spec fn is_enclosed(row: Row, layout: [Needle], all: [List<Needle>]) -> Bool {
  every shift in -Int(row.max_shift)..Int(row.max_shift) + 1 {
    every i in 0..layout.size {
      if can_move(row, layout, shift, i) {
        any next in all { is_move(row, layout, shift, i, next) }
      }
    }
  }
}

// This is the layout after `done` passes.
spec fn is_at(row: Row, passes: [Pass], done: Int, layout: [Needle]) -> Bool {
  layout.size == row.loops.size
    and every i in 0..layout.size { layout[i] == place(row, passes, row.loops[i].start, done) }
}

// Where a loop is once the first `count` needles of pass `k` have been transferred.
spec fn midway(row: Row, passes: [Pass], k: Int, count: Int, start: Needle) -> Needle {
  before = place(row, passes, start, k)
  is_done = 0 <= k < passes.size
    and any n, index in passes[k].needles { n < count and index == before.index }
  if is_done { place(row, passes, start, k + 1) } else { before }
}

spec fn is_midway(row: Row, passes: [Pass], k: Int, count: Int, layout: [Needle]) -> Bool {
  layout.size == row.loops.size and every i in 0..layout.size {
    layout[i] == midway(row, passes, k, count, row.loops[i].start)
  }
}

// Loop `i` can move, and that takes the layout one needle further through pass `k`.
spec fn is_next_move(
  row: Row,
  passes: [Pass],
  k: Int,
  count: Int,
  layout: [Needle],
  i: Int,
) -> Bool {
  0 <= k < passes.size
    and can_move(row, layout, passes[k].shift, i)
    and row.facing(layout[i], passes[k].shift) is some(across)
    and every j in 0..layout.size {
      midway(row, passes, k, count + 1, row.loops[j].start)
        == if layout[j] == layout[i] { across } else { layout[j] }
    }
}

// Transferring a pass's next needle either changes nothing, or is a move.
proof fn one_needle_is_a_move(row: Row, passes: [Pass], k: Int, count: Int, layout: [Needle]) {
  require is_safe_ignoring_plaits(row, passes),
    0 <= k < passes.size,
    0 <= count < passes[k].needles.size
  require is_midway(row, passes, k, count, layout)

  claim is_midway(row, passes, k, count + 1, layout)
    or any i in 0..layout.size { is_next_move(row, passes, k, count, layout, i) }

  spec shift = passes[k].shift
  spec needle = Needle { bed: passes[k].from, index: passes[k].needles[count] }
  spec across = row.facing(needle, shift) else needle
  prove every j in 0..layout.size {
    midway(row, passes, k, count + 1, row.loops[j].start)
      == if layout[j] == needle { across } else { layout[j] }
  }

  if layout.find_where(each => each == needle) is some(i) {
    prove every j in 0..layout.size {
      layout[j].position(shift) == place(row, passes, row.loops[j].start, k).position(shift)
    }

    prove every j in 0..layout.size {
      if layout[j] == across { row.loops[j].target == row.loops[i].target }
    } by {
      rules.stay_together(row, passes, row.loops[i].start, row.loops[j].start, k + 1)
    }

    prove can_move(row, layout, shift, i)
  }
}

proof fn one_needle_stays_inside(
  row: Row,
  all: [List<Needle>],
  passes: [Pass],
  k: Int,
  count: Int,
  layout: [Needle],
) {
  require is_safe_ignoring_plaits(row, passes),
    0 <= k < passes.size,
    0 <= count < passes[k].needles.size
  require is_midway(row, passes, k, count, layout), is_enclosed(row, layout, all)

  claim is_midway(row, passes, k, count + 1, layout)
    or any next in all { is_midway(row, passes, k, count + 1, next) }

  one_needle_is_a_move(row, passes, k, count, layout)
}

proof fn one_pass_stays_inside(row: Row, all: [List<Needle>], passes: [Pass], k: Int, count: Int) {
  require is_safe_ignoring_plaits(row, passes),
    0 <= k < passes.size,
    0 <= count <= passes[k].needles.size
  require every layout in all { is_enclosed(row, layout, all) }
  require any layout in all { is_at(row, passes, k, layout) }

  claim any layout in all { is_midway(row, passes, k, count, layout) }

  if count > 0 {
    one_pass_stays_inside(row, all, passes, k, count - 1)
    if all.first_where(each => is_midway(row, passes, k, count - 1, each)) is some(layout) {
      one_needle_stays_inside(row, all, passes, k, count - 1, layout)
    }
  }
}

proof fn stays_inside(row: Row, all: [List<Needle>], passes: [Pass], done: Int) {
  require is_safe_ignoring_plaits(row, passes), 0 <= done <= passes.size
  require every layout in all { is_enclosed(row, layout, all) }
  require any layout in all { is_at(row, passes, 0, layout) }

  claim any layout in all { is_at(row, passes, done, layout) }

  if done > 0 {
    spec count = passes[done - 1].needles.size
    stays_inside(row, all, passes, done - 1)
    one_pass_stays_inside(row, all, passes, done - 1, count)
  }
}
