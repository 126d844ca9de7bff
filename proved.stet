// What a knitter can count on from any plan. The rules only look at the moments when the bed stops,
// and say nothing of stacks, so these show that no harm is done in between.

import ./knit { Answer, default_effort, plan }
import ./src/layers { net_turn }
import ./src/listing
import ./src/obstacles
import ./src/repeats
import ./src/rules { Loop, Needle, Pass, Row, Shift, is_safe_ignoring_plaits, is_safe, place }

// How many needles apart two loops are. This doesn't use the library's own geometry, so that a slip
// there can't change what's claimed here.
spec fn gap(a: Needle, b: Needle, shift: Int) -> Int {
  slid = (Int(a.bed is :back) - Int(b.bed is :back)) * shift
  (Int(a.index) - Int(b.index) + slid).abs()
}

// The bed's shift for pass `k`. It's 0 before the first pass and after the last.
spec fn shift_of(passes: [Pass], k: Int) -> Shift {
  if 0 <= k < passes.size { passes[k].shift } else { 0 }
}

// The yarn reaches at every point of every slide, including the first and the one back to 0.
pub proof fn yarn_holds_while_sliding(row: Row, passes: [Pass], done: Int, shift: Shift) {
  require is_safe_ignoring_plaits(row, passes), 0 <= done <= passes.size
  require min(shift_of(passes, done - 1), shift_of(passes, done)) <= shift
  require shift <= max(shift_of(passes, done - 1), shift_of(passes, done))

  claim every i in 1..row.loops.size {
    gap(
      place(row, passes, row.loops[i - 1].start, done),
      place(row, passes, row.loops[i].start, done),
      shift,
    ) <= row.loops[i - 1].slack
  }
}

// The yarn reaches partway through pass `k`, whichever of two neighbors the carriage has got to.
pub proof fn yarn_holds_during_a_pass(row: Row, passes: [Pass], k: Int, i: Int) {
  require is_safe_ignoring_plaits(row, passes), 0 <= k < passes.size, 0 < i < row.loops.size

  claim every left in k..=k + 1 {
    every right in k..=k + 1 {
      gap(
        place(row, passes, row.loops[i - 1].start, left),
        place(row, passes, row.loops[i].start, right),
        passes[k].shift,
      ) <= row.loops[i - 1].slack
    }
  }
}

// Two loops only ever share a needle if they have the same target. That holds between passes, and
// partway through one, when the carriage has got to loop `i` and not yet to loop `j`.
pub proof fn only_wanted_stacks(row: Row, passes: [Pass], done: Int, i: Int, j: Int) {
  require is_safe_ignoring_plaits(row, passes), 0 <= done <= passes.size
  require 0 <= i < row.loops.size, 0 <= j < row.loops.size
  require row.loops[i].target != row.loops[j].target

  spec other = place(row, passes, row.loops[j].start, done)
  claim place(row, passes, row.loops[i].start, done) != other
  claim if done < passes.size { place(row, passes, row.loops[i].start, done + 1) != other }

  if done < passes.size {
    rules.stay_together(row, passes, row.loops[i].start, row.loops[j].start, done + 1)
  }
}

// The bed stays within its travel, and each loop is always on a real needle.
pub proof fn stays_on_the_machine(row: Row, passes: [Pass], done: Int, i: Int) {
  require is_safe_ignoring_plaits(row, passes), 0 <= done <= passes.size, 0 <= i < row.loops.size

  claim shift_of(passes, done).abs() <= row.max_shift
  claim place(row, passes, row.loops[i].start, done).index < row.needle_count

  if done > 0 { stays_on_the_machine(row, passes, done - 1, i) }
}

// A loop that pass `k` transfers lands on the real needle that's straight across, and any other
// stays where it is. `place` leaves a loop alone if no needle faces it, where a machine would drop
// it, so this shows that a plan never counts on that.
pub proof fn no_loop_is_dropped(row: Row, passes: [Pass], k: Int, start: Needle) {
  require is_safe_ignoring_plaits(row, passes), 0 <= k < passes.size

  spec before = place(row, passes, start, k)
  spec after = place(row, passes, start, k + 1)
  claim if before.bed == passes[k].from and passes[k].needles.has(before.index) {
    after.bed != before.bed
      and after.index < row.needle_count
      and gap(before, after, passes[k].shift) == 0
  } else {
    after == before
  }
}

// Each loop ends on its target.
pub proof fn every_loop_arrives(row: Row, passes: [Pass]) {
  require is_safe_ignoring_plaits(row, passes)

  claim every each in row.loops { place(row, passes, each.start, passes.size) == each.target }
}

// Whether a plan is safe doesn't depend on the repeat, so a wrong one can't let a bad plan through.
pub proof fn the_repeat_is_only_a_hint(row: Row, passes: [Pass], repeat: u64) {
  claim is_safe(Row { ..row, repeat }, passes) == is_safe(row, passes)
}

// `ours` has no more passes than `theirs` and a lower bound that's no lower, or is a refusal too.
spec fn is_as_good(ours: Answer, theirs: Answer) -> Bool {
  match (ours, theirs) {
    (:shortest(a), :shortest(b)) => a.size == b.size
    (:shortest(a), :unproven(b)) => b.min_passes <= a.size <= b.passes.size
    (:unproven(a), :unproven(b)) => a.passes.size <= b.passes.size and a.min_passes >= b.min_passes
    (:shortest(a), :gave_up(min_passes)) => a.size >= min_passes
    (:unproven(a), :gave_up(min_passes)) => a.min_passes >= min_passes
    (:gave_up(a), :gave_up(b)) => a >= b
    (:impossible(_), :gave_up(_) | :impossible(_)) => true
    else => false
  }
}

// Saying that a row repeats never costs a plan, a pass or a proof.
pub proof fn a_repeat_costs_nothing(row: Row, effort: u64) {
  spec plain = Row { ..row, repeat: 0 }
  claim if plan(row, effort) returns ours and plan(plain, effort) returns theirs {
    is_as_good(ours, theirs)
  }

  // No true answer can beat one that's proven.
  listing.plans_are_shared(row, plain, false)
  prove if plan(row, effort) returns ours and plan(plain, effort) returns theirs {
    if ours is (:shortest(_) | :impossible(_)) { is_as_good(ours, theirs) }
  }

  // Any other has been compared with the very answer that the row gets with no repeat.
  prove listing.standard(row) == listing.standard(plain)
  prove repeats.size_of(plain) is none
  if repeats.size_of(row) is none {
    a_wrong_repeat_is_ignored(row, effort)
  } else {
    prove if plan(row, effort) returns ours and plan(plain, effort) returns theirs {
      if ours is (:unproven(_) | :gave_up(_)) { is_as_good(ours, theirs) }
    } by {
      cases effort > default_effort
    }
  }
}

// A wrong repeat changes nothing.
pub proof fn a_wrong_repeat_is_ignored(row: Row, effort: u64) {
  require repeats.size_of(row) is none

  spec plain = Row { ..row, repeat: 0 }
  claim if plan(row, effort) returns ours and plan(plain, effort) returns theirs { ours == theirs }

  prove listing.standard(row) == listing.standard(plain)
  prove repeats.size_of(plain) is none
}

// The two rows have the same machine, loops and yarn, listed from opposite ends.
spec fn are_opposites(row: Row, other: Row) -> Bool {
  last = row.loops.size - 1
  (row.needle_count, row.max_shift, row.loops.size)
      == (other.needle_count, other.max_shift, other.loops.size)
    and (every i, each in row.loops {
      other.loops[last - i] == Loop { ..each, slack: other.loops[last - i].slack }
    })
    and every i in 0..last { other.loops[last - 1 - i].slack == row.loops[i].slack }
}

spec fn are_alike(a: Answer, b: Answer) -> Bool {
  if a is :impossible(_) { b is :impossible(_) } else { a == b }
}

// With no repeat, the end that a row is listed from never costs a pass or a plan.
pub proof fn either_end_will_do(row: Row, other: Row, effort: u64) {
  require are_opposites(row, other), row.repeat == 0, other.repeat == 0

  claim if plan(row, effort) returns ours and plan(other, effort) returns theirs {
    are_alike(ours, theirs)
  }

  listing.standard_is_shared(row, other)
  prove repeats.size_of(row) is none and repeats.size_of(other) is none
  prove obstacles.has_no_obstacle(row) == obstacles.has_no_obstacle(other)
}

// How `a` is seen from `b`: 0 to its left, 1 in front, 2 to its right or 3 behind. Like `gap`, this
// and what follows don't use the library's own geometry.
spec fn view(a: Needle, b: Needle, shift: Int) -> Int {
  ahead = Int(a.index) - Int(b.index) + (Int(a.bed is :back) - Int(b.bed is :back)) * shift
  if ahead < 0 { 0 } else if ahead > 0 { 2 } else if a.bed is :front { 1 } else { 3 }
}

// The quarter turns that two loops make as the bed slides a needle at a time. A step to the next
// view is one, and a step back undoes it.
spec fn quarters(a: Needle, b: Needle, from: Int, to: Int) -> Int {
  decreases (to - from).abs()

  if from == to { return 0 }
  last = if to > from { to - 1 } else { to + 1 }
  step = view(a, b, to) - view(a, b, last)
  quarters(a, b, from, last) + if step == 1 or step == -3 { 1 } else if step == 0 { 0 } else { -1 }
}

// The quarter turns that the loops from `a` and `b` make in a plan's first few slides. There's one
// before each pass, and one that lines the beds up.
spec fn turned(row: Row, passes: [Pass], a: Needle, b: Needle, slides: Int) -> Int {
  if not 0 < slides <= passes.size + 1 { return 0 }
  k = slides - 1
  from = if k > 0 { passes[k - 1].shift } else { 0 }
  to = if k < passes.size { passes[k].shift } else { 0 }
  turned(row, passes, a, b, k)
    + quarters(place(row, passes, a, k), place(row, passes, b, k), from, to)
}

// No loop that has a layer is left wrapped round another.
pub proof fn no_loop_is_left_wrapped(row: Row, passes: [Pass], a: Loop, b: Loop) {
  require is_safe_ignoring_plaits(row, passes),
    row.loops.has(a),
    row.loops.has(b),
    a.layer > 0 or b.layer > 0

  claim turned(row, passes, a.start, b.start, passes.size + 1).abs() <= 2

  turns_match(row, passes, a.start, b.start, passes.size)
}

// If two loops change sides, the lower layer goes from the left by the front to the right, or back
// that way.
pub proof fn cables_cross_as_asked(row: Row, passes: [Pass], near: Loop, far: Loop) {
  require is_safe_ignoring_plaits(row, passes),
    row.loops.has(near),
    row.loops.has(far),
    0 < near.layer < far.layer

  spec ends = (view(near.start, far.start, 0), view(near.target, far.target, 0))
  claim if ends == (0, 2) {
    turned(row, passes, near.start, far.start, passes.size + 1) == 2
  }

  claim if ends == (2, 0) {
    turned(row, passes, near.start, far.start, passes.size + 1) == -2
  }

  turns_match(row, passes, near.start, far.start, passes.size)
}

// When pass `k` stacks two loops, the lower layer is the one that was on the front bed. This
// doesn't speak of turns at all.
pub proof fn stacks_lie_as_asked(row: Row, passes: [Pass], near: Loop, far: Loop, k: Int) {
  require is_safe_ignoring_plaits(row, passes),
    row.loops.has(near),
    row.loops.has(far),
    0 < near.layer < far.layer
  require 0 <= k < passes.size
  require place(row, passes, near.start, k) != place(row, passes, far.start, k)
  require place(row, passes, near.start, k + 1) == place(row, passes, far.start, k + 1)

  claim place(row, passes, near.start, k).bed is :front
  claim place(row, passes, far.start, k).bed is :back

  turn_gives_the_view(row, passes, near.start, far.start, k)
  stack_makes_no_turn(row, passes, near.start, far.start, k + 1, passes.size)
  prove (
    view(near.start, far.start, 0) + net_turn(row, passes, near.start, far.start, k + 1)
  ).floor_mod(4) == 1
}

proof fn slide_matches(a: Needle, b: Needle, from: Shift, to: Shift) {
  decreases (to - from).abs()

  claim quarters(a, b, from, to) == layers.slide_turn(a, b, to) - layers.slide_turn(a, b, from)

  if from != to {
    slide_matches(a, b, from, if to > from { to - 1 } else { to + 1 })
  }
}

// The library's way of counting, a pass at a time, comes to the same.
proof fn turns_match(row: Row, passes: [Pass], a: Needle, b: Needle, done: Int) {
  require is_safe_ignoring_plaits(row, passes), 0 <= done <= passes.size

  spec here = (place(row, passes, a, done), place(row, passes, b, done))
  claim turned(row, passes, a, b, done + 1)
    == net_turn(row, passes, a, b, done) + layers.slide_turn(here.0, here.1, shift_of(passes, done))

  slide_matches(here.0, here.1, shift_of(passes, done - 1), shift_of(passes, done))
  if done > 0 { turns_match(row, passes, a, b, done - 1) }
}

proof fn turn_gives_the_view(row: Row, passes: [Pass], a: Needle, b: Needle, done: Int) {
  require is_safe_ignoring_plaits(row, passes), 0 <= done <= passes.size
  require place(row, passes, a, done) != place(row, passes, b, done)

  claim (view(a, b, 0) + net_turn(row, passes, a, b, done)).floor_mod(4)
    == view(place(row, passes, a, done), place(row, passes, b, done), 0)

  if done > 0 { turn_gives_the_view(row, passes, a, b, done - 1) }
}

proof fn stack_makes_no_turn(row: Row, passes: [Pass], a: Needle, b: Needle, from: Int, to: Int) {
  require 0 <= from <= to <= passes.size, place(row, passes, a, from) == place(row, passes, b, from)

  claim place(row, passes, a, to) == place(row, passes, b, to)
  claim net_turn(row, passes, a, b, to) == net_turn(row, passes, a, b, from)

  if to > from { stack_makes_no_turn(row, passes, a, b, from, to - 1) }
}
