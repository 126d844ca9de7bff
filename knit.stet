// Plans the bed shifts and loop transfers that shape one row on a flatbed knitting machine.

import ./src/answers { better_of }
import ./src/effort { Effort }
import ./src/listing
import ./src/obstacles { Obstacle, has_fewest_stuck, is_at_fault }
import ./src/repeats
import ./src/routes
import ./src/rules { Pass, Row, is_impossible, is_safe, needs_at_least }
import ./src/sampling
import ./src/searches { Progress }

// Enough effort for most rows.
export const default_effort: u64 = 100_000_000

// However much effort it's given, the search never proves that a row needs more passes than this.
export const max_lower_bound: Size = routes.max_strokes + 1

pub type Answer = answers.Answer
pub type BestFound = answers.BestFound

// This loop's start or target is past the end of the bed.
pub data NoSuchNeedle { loop_index: Size }

// Looks for a safe plan with as few passes as it can. `effort` limits the time and memory that it
// takes, and the same arguments always give the same answer. A row that really repeats may take
// twice as many steps, and gets at least as good an answer as it would with no repeat.
//
// The beds have to be lined up before the first pass. Line them up again after the last.
export fn plan(row: Row, effort: u64) -> Answer fails NoSuchNeedle {
  claim fails == row.loops.any(each => max(each.start.index, each.target.index) >= row.needle_count)
  claim if fails NoSuchNeedle { loop_index } {
    row.loops.get(loop_index) is some(each)
      and max(each.start.index, each.target.index) >= row.needle_count
  }

  claim if succeeds and result is :shortest(passes) {
    is_safe(row, passes) and needs_at_least(row, passes.size)
  }

  claim if succeeds and result is :unproven(best) {
    is_safe(row, best.passes)
      and needs_at_least(row, best.min_passes)
      and best.min_passes < best.passes.size
      and best.min_passes <= max_lower_bound
  }

  claim if succeeds and result is :impossible(obstacle) {
    is_impossible(row) and is_at_fault(row, obstacle)
  }

  claim if succeeds and result is :impossible(:stuck(run)) { has_fewest_stuck(row, run) }

  claim if succeeds and result is :gave_up(min_passes) { needs_at_least(row, min_passes) }

  if row.loops.find_where(each => max(each.start.index, each.target.index) >= row.needle_count)
      is some(loop_index) {
    fail NoSuchNeedle { loop_index }
  }

  var budget = Effort.new(effort), repeat_budget = Effort.new(effort)
  solve(row, edit budget, edit repeat_budget)
}

// No effort could raise this lower bound. It's the highest that's ever proved, or else there's a
// plan of just this many passes, though it may be plaited.
spec fn cannot_rise(row: Row, min_passes: Int) -> Bool {
  min_passes == max_lower_bound or not needs_at_least(row, min_passes + 1)
}

// Does the work of `plan`, for a row whose needles all exist. If it really repeats, it's planned
// both ways, and each way has its own budget so that neither can starve the other.
fn solve(row: Row, edit budget: Effort, edit repeat_budget: Effort) -> Answer {
  require repeat_budget.left == budget.left

  // The search doesn't stop short of a proof while it has both the effort and the reach for one.
  claim if result is (:unproven(_) | :gave_up(_)) and not cannot_rise(row, result.min_passes()) {
    budget.left == 0 and (repeat_budget.left == 0 or repeats.size_of(row) is none)
  }

  if obstacles.find(row) is some(obstacle) { return :impossible(obstacle) }

  has_spare = budget.left > default_effort
  repeat = repeats.size_of(row)
  if repeat is none {
    return finish(row, none, begin(row, none, edit budget), has_spare, edit budget)
  }

  // With no plan yet, the row may be stuck, and more effort mustn't put off that refusal. Otherwise
  // the repeat goes on first, since it may settle the row by itself.
  begun = begin(row, repeat, edit repeat_budget)
  begun_whole = if begun is :gave_up(_) { begin(row, none, edit budget) } else { none }
  if begun_whole is some(:impossible(obstacle)) { return :impossible(obstacle) }

  by_repeats = finish(row, repeat, begun, has_spare, edit repeat_budget)
  if by_repeats.is_settled() { return by_repeats }

  first_whole = begun_whole else begin(row, none, edit budget)
  better_of(by_repeats, finish(row, none, first_whole, has_spare, edit budget))
}

// The searches for a plan each use up a share of the effort before stuck loops are looked for. So
// they begin with no more than the default, or more effort would only put off a refusal.
fn begin(row: Row, repeat: Size?, edit budget: Effort) -> Answer {
  spare = budget.split_beyond(default_effort)
  first = attempt(row, repeat, edit budget)
  budget.reclaim(spare)
  first
}

// Tries to do better than the first attempt, if there was more effort than that could have.
fn finish(
  row: Row,
  repeat: Size?,
  take first: Answer,
  has_spare: Bool,
  edit budget: Effort,
) -> Answer {
  if not has_spare or first.is_settled() { return first }
  better_of(attempt(row, repeat, edit budget), first)
}

// Gives each search its turn, on a row that has no obstacle. `repeat` is how many loops its real
// repeat has, or none to plan it whole.
fn attempt(row: Row, repeat: Size?, edit budget: Effort) -> Answer {
  progress = if repeat is some(size) {
    sampling.plan_by_repeats(row, size, edit budget)
  } else {
    Progress {}
  }

  // If that settled the row or used up the effort, there's nothing left for this to do.
  whole = listing.standard(row)
  proof listing.plans_are_shared(row, whole, listing.is_backward(row))
  answer = searches.plan_whole(whole, progress, edit budget)
  if answer is :impossible(:stuck(loops)) {
    proof listing.stuck_run_is_shared(row, whole, loops)
    return :impossible(:stuck(listing.as_listed(row, loops)))
  }

  if answer is (:shortest(passes) | :unproven(BestFound { passes, .. }))
      and not rules.check_safety(row, passes) {
    panic("the search made an unsafe plan")
  }

  answer
}

// Returns whether these passes do the row safely. Use it on a plan that was stored or written by
// hand.
export fn is_safe_plan(row: Row, passes: [Pass]) -> Bool {
  claim result == is_safe(row, passes)
  claim never panics

  rules.check_safety(row, passes)
}
