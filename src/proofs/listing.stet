// Why all that's shown of one listing of a row holds for the other.

part of listing

// `other` has the row's machine, loops and yarn, in the same order or turned round.
pub spec fn is_listing(row: Row, other: Row, is_turned: Bool) -> Bool {
  last = row.loops.size - 1
  other.needle_count == row.needle_count
    and other.max_shift == row.max_shift
    and other.loops.size == row.loops.size
    and (every i, each in other.loops {
      each == Loop { ..row.loops[if is_turned { last - i } else { i }], slack: each.slack }
    })
    and every i in 0..last {
      other.loops[i].slack == row.loops[if is_turned { last - 1 - i } else { i }].slack
    }
}

proof fn plan_carries_over(row: Row, other: Row, is_turned: Bool, passes: [Pass]) {
  require is_listing(row, other, is_turned), is_safe_ignoring_plaits(row, passes)

  claim is_safe_ignoring_plaits(other, passes)
}

pub proof fn plans_are_shared(row: Row, other: Row, is_turned: Bool) {
  require is_listing(row, other, is_turned)

  claim every passes: List<Pass> {
    is_safe_ignoring_plaits(row, passes) == is_safe_ignoring_plaits(other, passes)
  } by {
    // Each is a listing of the other, so plans carry over both ways.
    if is_safe_ignoring_plaits(row, passes) { plan_carries_over(row, other, is_turned, passes) }
    if is_safe_ignoring_plaits(other, passes) { plan_carries_over(other, row, is_turned, passes) }
  }
}

// The `count` loops from `first` in one listing are stuck just if they are in the other.
proof fn runs_are_shared(row: Row, other: Row, is_turned: Bool, first: Int, count: Int) {
  require is_listing(row, other, is_turned), 0 <= first, 0 <= count <= row.loops.size - first

  spec at = if is_turned { row.loops.size - first - count } else { first }
  spec ours = Row { ..row, loops: row.loops[first..first + count] }
  spec theirs = Row { ..other, loops: other.loops[at..at + count] }
  claim is_impossible(ours) == is_impossible(theirs)

  plans_are_shared(ours, theirs, is_turned)
}

proof fn free_runs_are_shared(row: Row, other: Row, is_turned: Bool, size: Int) {
  require is_listing(row, other, is_turned)

  claim if has_no_stuck_run_below(other, size) { has_no_stuck_run_below(row, size) }

  prove every count in 1..size {
    every first in 0..row.loops.size - count + 1 {
      if has_no_stuck_run_below(other, size) {
        not is_impossible(Row { ..row, loops: row.loops[first..first + count] })
      }
    }
  } by {
    runs_are_shared(row, other, is_turned, first, count)
  }
}

// What the maze shows of a run in `other` holds of the same loops in the row, with or without
// layers.
pub proof fn stuck_run_is_shared(row: Row, other: Row, run: LoopPair) {
  require is_listing(row, other, is_backward(row)), is_at_fault(other, :stuck(run))

  spec size = run.second - run.first + 1
  spec (bare, other_bare) = (row.without_layers(), other.without_layers())
  claim if rules.has_sound_ends(row) { rules.has_sound_ends(other) }
  claim is_at_fault(row, :stuck(as_listed(row, run)))
  claim if has_no_stuck_run_below(other, size) { has_no_stuck_run_below(row, size) }
  claim if is_at_fault(other_bare, :stuck(run)) { is_at_fault(bare, :stuck(as_listed(row, run))) }
  claim if has_no_stuck_run_below(other_bare, size) { has_no_stuck_run_below(bare, size) }

  runs_are_shared(row, other, is_backward(row), as_listed(row, run).first, size)
  free_runs_are_shared(row, other, is_backward(row), size)

  // The same goes with the layers left out.
  prove is_listing(bare, other_bare, is_backward(row))
}

// A row's two listings have the same standard one.
pub proof fn standard_is_shared(row: Row, other: Row) {
  require is_listing(row, other, true)

  claim standard(row) == standard(other)

  prove every i in 0..row.loops.size {
    loop_from(row, false, i) == loop_from(other, true, i)
      and loop_from(row, true, i) == loop_from(other, false, i)
  }
}
