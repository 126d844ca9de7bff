// What a knitter can count on from any plan. `is_plan` only looks at the moments when the bed
// stops, and says nothing of stacks, so these show that no harm is done in between.

import ./src/rules { Needle, Pass, Row, Shift, is_plan, place }

// How many needles apart two loops are. This doesn't use the library's own geometry, so that a slip
// there can't change what's claimed here.
spec fn gap(a: Needle, b: Needle, shift: Int) -> Int {
  slid = (Int(a.bed is :back) - Int(b.bed is :back)) * shift
  (Int(a.index) - Int(b.index) + slid).abs()
}

// The bed's shift for pass `k`. It's 0 before the first pass and after the last.
spec fn shift_of(passes: [Pass], k: Int) -> Shift {
  if 0 <= k < passes.size { passes[k].shift } else { 0 }
}

// The yarn reaches at every point of every slide, including the first and the one back to 0.
pub proof fn yarn_holds_while_sliding(row: Row, passes: [Pass], done: Int, shift: Shift) {
  require is_plan(row, passes), 0 <= done <= passes.size
  require min(shift_of(passes, done - 1), shift_of(passes, done)) <= shift
  require shift <= max(shift_of(passes, done - 1), shift_of(passes, done))

  claim every i in 1..row.loops.size {
    gap(
      place(row, passes, row.loops[i - 1].start, done),
      place(row, passes, row.loops[i].start, done),
      shift,
    ) <= row.loops[i - 1].slack
  }
}

// The yarn reaches partway through pass `k`, whichever of two neighbors the carriage has got to.
pub proof fn yarn_holds_during_a_pass(row: Row, passes: [Pass], k: Int, i: Int) {
  require is_plan(row, passes), 0 <= k < passes.size, 0 < i < row.loops.size

  claim every left in k..=k + 1 {
    every right in k..=k + 1 {
      gap(
        place(row, passes, row.loops[i - 1].start, left),
        place(row, passes, row.loops[i].start, right),
        passes[k].shift,
      ) <= row.loops[i - 1].slack
    }
  }
}

// Two loops only ever share a needle if they have the same target. That holds between passes, and
// partway through one, when the carriage has got to loop `i` and not yet to loop `j`.
pub proof fn only_wanted_stacks(row: Row, passes: [Pass], done: Int, i: Int, j: Int) {
  require is_plan(row, passes), 0 <= done <= passes.size
  require 0 <= i < row.loops.size, 0 <= j < row.loops.size
  require row.loops[i].target != row.loops[j].target

  spec other = place(row, passes, row.loops[j].start, done)
  claim place(row, passes, row.loops[i].start, done) != other
  claim if done < passes.size { place(row, passes, row.loops[i].start, done + 1) != other }

  if done < passes.size {
    rules.stay_together(row, passes, row.loops[i].start, row.loops[j].start, done + 1)
  }
}

// The bed stays within its travel, and each loop is always on a real needle.
pub proof fn stays_on_the_machine(row: Row, passes: [Pass], done: Int, i: Int) {
  require is_plan(row, passes), 0 <= done <= passes.size, 0 <= i < row.loops.size

  claim shift_of(passes, done).abs() <= row.max_shift
  claim place(row, passes, row.loops[i].start, done).index < row.needle_count

  if done > 0 { stays_on_the_machine(row, passes, done - 1, i) }
}

// A loop that pass `k` transfers lands on the real needle that's straight across, and any other
// stays where it is. `place` leaves a loop alone if no needle faces it, where a machine would drop
// it, so this shows that a plan never counts on that.
pub proof fn no_loop_is_dropped(row: Row, passes: [Pass], k: Int, start: Needle) {
  require is_plan(row, passes), 0 <= k < passes.size

  spec before = place(row, passes, start, k)
  spec after = place(row, passes, start, k + 1)
  claim if before.bed == passes[k].from and passes[k].needles.has(before.index) {
    after.bed != before.bed
      and after.index < row.needle_count
      and gap(before, after, passes[k].shift) == 0
  } else {
    after == before
  }
}

// Each loop ends on its target.
pub proof fn every_loop_arrives(row: Row, passes: [Pass]) {
  require is_plan(row, passes)

  claim every each in row.loops { place(row, passes, each.start, passes.size) == each.target }
}
