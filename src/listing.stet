// A row can be listed from either end of its yarn. That changes nothing on the machine, but the
// searches go by the list, so they're only ever given it one way round.

part proofs/listing

import ./obstacles { LoopPair, has_no_stuck_run_below, is_at_fault }
import ./rules { Loop, Pass, Row, is_impossible, is_safe_ignoring_plaits }

// Returns the row as the searches should see it, which is the same for both of its listings. It has
// no repeat, and its last slack is 0.
pub fn standard(row: Row) -> Row {
  claim is_listing(row, result, is_backward(row))

  Row {
    needle_count: row.needle_count,
    max_shift: row.max_shift,
    loops: loops_from(row, is_backward(row)),
  }
}

// Returns where a run of the standard listing's loops is in the row's own list.
pub fn as_listed(row: Row, run: LoopPair) -> LoopPair {
  require run.first <= run.second < row.loops.size

  if not is_backward(row) { return run }
  LoopPair { first: row.loops.size - 1 - run.second, second: row.loops.size - 1 - run.first }
}

// Returns whether the standard listing begins with the row's last loop. It goes from left to right
// where it can, since that's how the stages cut a row up.
pub fn is_backward(row: Row) -> Bool {
  for i in 0..row.loops.size {
    (forward, backward) = (rank(loop_from(row, false, i)), rank(loop_from(row, true, i)))
    if forward != backward { return backward < forward }
  }

  false
}

// Only equal loops have the same rank.
fn rank(each: Loop) -> (u16, Bool, u16, Bool, u16, u16) {
  (
    each.start.index,
    each.start.bed is :back,
    each.target.index,
    each.target.bed is :back,
    each.layer,
    each.slack,
  )
}

fn loops_from(row: Row, is_turned: Bool) -> List<Loop> {
  List.filled_by(row.loops.size, i => loop_from(row, is_turned, i))
}

// Returns loop `i`, counting from the first loop or the last, with the slack that leads to the
// next.
fn loop_from(row: Row, is_turned: Bool, i: Int) -> Loop {
  last = row.loops.size - 1
  slack = if i == last {
    0
  } else {
    row.loops[if is_turned { last - 1 - i } else { i }].slack
  }

  Loop { ..row.loops[if is_turned { last - i } else { i }], slack }
}
