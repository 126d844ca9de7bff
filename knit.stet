// Plans the bed shifts and loop transfers that shape one row on a flatbed knitting machine.

import ./src/effort { Effort, OutOfEffort }
import ./src/obstacles { Obstacle }
import ./src/rules { Pass, Row }
import ./src/schedules { Search }

// Enough effort for most rows.
export const default_effort: u64 = 100_000_000

pub type Answer =
  // A safe plan. No plan has fewer passes.
  | shortest(List<Pass>)
  // The row has no safe plan.
  | impossible(Obstacle)
  // The effort ran out before a plan was found. If there is one, it has at least this many passes.
  | gave_up(Size)

// This loop's start or target is past the end of the bed.
pub data NoSuchNeedle { loop_index: Size }

// Looks for a safe plan with as few passes as it can. `effort` limits the time and memory that it
// takes, and the same arguments always give the same answer.
//
// The beds have to be lined up before the first pass. Line them up again after the last.
export fn plan(row: Row, effort: u64) -> Answer fails NoSuchNeedle {
  claim fails == row.loops.any(each => max(each.start.index, each.target.index) >= row.needle_count)
  claim if succeeds and result is :shortest(passes) { rules.is_plan(row, passes) }

  if row.loops.find_where(each => max(each.start.index, each.target.index) >= row.needle_count)
      is some(loop_index) {
    fail NoSuchNeedle { loop_index }
  }

  if obstacles.find(row) is some(obstacle) { return :impossible(obstacle) }

  var search = Search.new(row), budget = Effort.new(effort)
  found = search.deepen(row, Int.max_value(), edit budget) catch OutOfEffort(_) { none }
  passes = found else return :gave_up(search.min_passes)
  if not rules.check_plan(row, passes) { panic("the search made an unsafe plan") }
  :shortest(passes)
}

// Returns whether these passes do the row safely. Use it on a plan that was stored or written by
// hand.
export fn is_safe_plan(row: Row, passes: [Pass]) -> Bool {
  claim result == rules.is_plan(row, passes)

  rules.check_plan(row, passes)
}
