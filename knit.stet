// Plans the bed shifts and loop transfers that shape one row on a flatbed knitting machine.
// This is the public interface, and the work begins in src/tries.stet.

import ./src/answers
import ./src/obstacles { has_fewest_stuck, is_at_fault }
import ./src/routes
import ./src/rules { Pass, Row, is_impossible, is_safe, needs_at_least }
import ./src/tries

// Enough effort for most rows.
export const default_effort: u64 = 100_000_000

// However much effort it's given, the search never proves that a row needs more passes than this.
export const max_lower_bound: Size = routes.max_strokes + 1

pub type Answer = answers.Answer
pub type BestFound = answers.BestFound

// This loop's start or target is past the end of the bed.
pub data NoSuchNeedle { loop_index: Size }

// Looks for a safe plan with as few passes as it can. `effort` limits the time and memory that it
// takes, and the same arguments always give the same answer. A row that really repeats may take
// twice as many steps, and gets at least as good an answer as it would with no repeat.
//
// The beds have to be lined up before the first pass. Line them up again after the last.
export fn plan(row: Row, effort: u64) -> Answer fails NoSuchNeedle {
  claim fails == row.loops.any(each => max(each.start.index, each.target.index) >= row.needle_count)
  claim if fails NoSuchNeedle { loop_index } {
    row.loops.get(loop_index) is some(each)
      and max(each.start.index, each.target.index) >= row.needle_count
  }

  claim if succeeds and result is :shortest(passes) {
    is_safe(row, passes) and needs_at_least(row, passes.size)
  }

  claim if succeeds and result is :unproven(best) {
    is_safe(row, best.passes)
      and needs_at_least(row, best.min_passes)
      and best.min_passes < best.passes.size
      and best.min_passes <= max_lower_bound
  }

  claim if succeeds and result is :impossible(obstacle) {
    is_impossible(row) and is_at_fault(row, obstacle)
  }

  claim if succeeds and result is :impossible(:stuck(run)) { has_fewest_stuck(row, run) }

  claim if succeeds and result is :gave_up(min_passes) { needs_at_least(row, min_passes) }

  if row.loops.find_where(each => max(each.start.index, each.target.index) >= row.needle_count)
      is some(loop_index) {
    fail NoSuchNeedle { loop_index }
  }

  tries.plan_both_ways(row, effort).answer
}

// Returns whether these passes do the row safely. Use it on a plan that was stored or written by
// hand.
export fn is_safe_plan(row: Row, passes: [Pass]) -> Bool {
  claim result == is_safe(row, passes)
  claim never panics

  rules.check_safety(row, passes)
}
