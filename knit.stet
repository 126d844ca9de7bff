// Plans the bed shifts and loop transfers that shape one row on a flatbed knitting machine.

import ./src/answers { better_of, conclude }
import ./src/beam
import ./src/cables
import ./src/effort { Effort, OutOfEffort }
import ./src/layers
import ./src/listing
import ./src/maze { Finding, start_needs }
import ./src/obstacles { Obstacle, has_fewest_stuck, is_at_fault }
import ./src/repeats
import ./src/routes
import ./src/rules { Pass, Row, is_impossible, is_safe, needs_at_least }
import ./src/schedules { Search, plan_exactly }
import ./src/stages
import ./src/trimming
import ./src/waypoints

// Enough effort for most rows.
export const default_effort: u64 = 100_000_000

// However much effort it's given, the search never proves that a row needs more passes than this.
export const max_lower_bound: Size = routes.max_strokes + 1

// Most rows need the bed to slide no further than this.
const short_travel: u16 = 4

// If a first repeat's copies clash, the search for a shorter plan gets this much effort, and half
// of any more. It seldom ends by itself, so with no limit, no effort would be enough to try more of
// the row.
const first_repeat_effort: u64 = default_effort / 4

pub type Answer = answers.Answer
pub type BestFound = answers.BestFound

// This loop's start or target is past the end of the bed.
pub data NoSuchNeedle { loop_index: Size }

// Looks for a safe plan with as few passes as it can. `effort` limits the time and memory that it
// takes, and the same arguments always give the same answer. A row that really repeats may take
// twice as many steps, and gets at least as good an answer as it would with no repeat.
//
// The beds have to be lined up before the first pass. Line them up again after the last.
export fn plan(row: Row, effort: u64) -> Answer fails NoSuchNeedle {
  claim fails == row.loops.any(each => max(each.start.index, each.target.index) >= row.needle_count)
  claim if fails NoSuchNeedle { loop_index } {
    row.loops.get(loop_index) is some(each)
      and max(each.start.index, each.target.index) >= row.needle_count
  }

  claim if succeeds and result is :shortest(passes) {
    is_safe(row, passes) and needs_at_least(row, passes.size)
  }

  claim if succeeds and result is :unproven(best) {
    is_safe(row, best.passes)
      and needs_at_least(row, best.min_passes)
      and best.min_passes < best.passes.size
      and best.min_passes <= max_lower_bound
  }

  claim if succeeds and result is :impossible(obstacle) {
    is_impossible(row) and is_at_fault(row, obstacle)
  }

  claim if succeeds and result is :impossible(:stuck(run)) { has_fewest_stuck(row, run) }

  claim if succeeds and result is :gave_up(min_passes) { needs_at_least(row, min_passes) }

  if row.loops.find_where(each => max(each.start.index, each.target.index) >= row.needle_count)
      is some(loop_index) {
    fail NoSuchNeedle { loop_index }
  }

  var budget = Effort.new(effort), repeat_budget = Effort.new(effort)
  solve(row, edit budget, edit repeat_budget)
}

// No effort could raise this lower bound. It's the highest that's ever proved, or else there's a
// plan of just this many passes, though it may be plaited.
spec fn cannot_rise(row: Row, min_passes: Int) -> Bool {
  min_passes == max_lower_bound or not needs_at_least(row, min_passes + 1)
}

// Does the work of `plan`, for a row whose needles all exist. If it really repeats, it's planned
// both ways, and each way has its own budget so that neither can starve the other.
fn solve(row: Row, edit budget: Effort, edit repeat_budget: Effort) -> Answer {
  require repeat_budget.left == budget.left

  // The search doesn't stop short of a proof while it has both the effort and the reach for one.
  claim if result is (:unproven(_) | :gave_up(_)) and not cannot_rise(row, result.min_passes()) {
    budget.left == 0 and (repeat_budget.left == 0 or repeats.size_of(row) is none)
  }

  if obstacles.find(row) is some(obstacle) { return :impossible(obstacle) }

  has_spare = budget.left > default_effort
  repeat = repeats.size_of(row)
  if repeat is none {
    return finish(row, none, begin(row, none, edit budget), has_spare, edit budget)
  }

  // With no plan yet, the row may be stuck, and more effort mustn't put off that refusal. Otherwise
  // the repeat goes on first, since it may settle the row by itself.
  begun = begin(row, repeat, edit repeat_budget)
  begun_whole = if begun is :gave_up(_) { begin(row, none, edit budget) } else { none }
  if begun_whole is some(:impossible(obstacle)) { return :impossible(obstacle) }

  by_repeats = finish(row, repeat, begun, has_spare, edit repeat_budget)
  if by_repeats.is_settled() { return by_repeats }

  first_whole = begun_whole else begin(row, none, edit budget)
  better_of(by_repeats, finish(row, none, first_whole, has_spare, edit budget))
}

// The searches for a plan each use up a share of the effort before stuck loops are looked for. So
// they begin with no more than the default, or more effort would only put off a refusal.
fn begin(row: Row, repeat: Size?, edit budget: Effort) -> Answer {
  spare = budget.split_beyond(default_effort)
  first = attempt(row, repeat, edit budget)
  budget.reclaim(spare)
  first
}

// Tries to do better than the first attempt, if there was more effort than that could have.
fn finish(
  row: Row,
  repeat: Size?,
  take first: Answer,
  has_spare: Bool,
  edit budget: Effort,
) -> Answer {
  if not has_spare or first.is_settled() { return first }
  better_of(attempt(row, repeat, edit budget), first)
}

// Gives each search its turn, on a row that has no obstacle. `repeat` is how many loops its real
// repeat has, or none to plan it whole.
fn attempt(row: Row, repeat: Size?, edit budget: Effort) -> Answer {
  progress = if repeat is some(size) {
    plan_by_repeats(row, size, edit budget)
  } else {
    Progress {}
  }

  // If that settled the row or used up the effort, there's nothing left for this to do.
  whole = listing.standard(row)
  proof listing.plans_are_shared(row, whole, listing.is_backward(row))
  answer = plan_whole(whole, progress, edit budget)
  if answer is :impossible(:stuck(loops)) {
    proof listing.stuck_run_is_shared(row, whole, loops)
    return :impossible(:stuck(listing.as_listed(row, loops)))
  }

  if answer is (:shortest(passes) | :unproven(BestFound { passes, .. }))
      and not rules.check_safety(row, passes) {
    panic("the search made an unsafe plan")
  }

  answer
}

// Searches all of a row's loops at once, going on from what any sample has shown.
fn plan_whole(whole: Row, take progress: Progress, edit budget: Effort) -> Answer {
  claim if needs_at_least(whole, progress.min_passes) { needs_at_least(whole, result.min_passes()) }
  claim if result is :unproven(best) { best.min_passes < best.passes.size }
  claim if result is (:unproven(_) | :gave_up(_)) {
    result.min_passes() <= max(progress.min_passes, max_lower_bound)
  }

  claim if result is :impossible(obstacle) {
    obstacle is :stuck(_) and is_impossible(whole) and is_at_fault(whole, obstacle)
  }

  claim if result is :impossible(:stuck(run)) and rules.has_sound_ends(whole) {
    has_fewest_stuck(whole, run)
  }

  var search = Search.new(whole, progress.min_passes), best = progress.best
  if best is none and not progress.is_stuck {
    best = find_first_plan(whole, edit search, edit budget)
  }

  // Even if the sample is stuck, fewer loops may be stuck elsewhere, and those are the ones to
  // name.
  if best is none {
    match explore_maze(whole, edit budget) {
      :stuck(loops) => return :impossible(:stuck(loops))
      :solved(passes) => best = passes
      :undecided => {}
    }
  }

  if search.deepen(whole, best?.size else Int.max_value(), edit budget) is some(shorter) {
    best = shorter
  }

  conclude(best, search.min_passes)
}

// What a sample has shown of the whole row.
data Progress { best: List<Pass>? = none, min_passes: Size = 0, is_stuck: Bool = false }

// Tries to do a row that repeats every `size` loops by planning just a repeat or a few.
fn plan_by_repeats(row: Row, size: Size, edit budget: Effort) -> Progress {
  claim needs_at_least(row, result.min_passes) and result.min_passes <= max_lower_bound

  var progress = Progress {}

  // One repeat is nearly always enough.
  plan_sample(row, size, 0, edit progress, edit budget)

  // If its copies clash, the middle one of three has had to allow for a neighbor on each side.
  if not progress.is_stuck and 3 * size < row.loops.size {
    proof maze.start_needs_no_more(row, size, 3 * size, progress.min_passes)
    plan_sample(row, 3 * size, size, edit progress, edit budget)
  }

  progress
}

// Plans a row's first `count` loops as a *sample*, with the bed to themselves, and has every repeat
// copy the one that begins at loop `first`. Other loops only get in the way, so the row needs at
// least the passes that the sample does.
fn plan_sample(row: Row, count: Size, first: Size, edit progress: Progress, edit budget: Effort) {
  claim if start_needs(row, count, old progress.min_passes) {
    start_needs(row, count, progress.min_passes)
  }

  claim progress.min_passes <= max(old progress.min_passes, max_lower_bound)

  listed = Row { ..row, loops: row.loops[..count] }
  sample = listing.standard(listed)
  proof listing.plans_are_shared(listed, sample, listing.is_backward(listed))
  var search = Search.new(sample, progress.min_passes), spare = Effort.new(0)
  var limit = progress.best?.size else Int.max_value()
  if progress.best is none {
    var found = find_first_plan(sample, edit search, edit budget)
    progress.min_passes = search.min_passes
    if found is none {
      match explore_maze(sample, edit budget) {
        :stuck(_) => {
          progress.is_stuck = true
          return
        }
        :solved(passes) => found = passes
        :undecided => {}
      }
    }

    if found is some(passes) {
      progress.best = repeats.copy_along(row, first, passes, edit budget)
      limit = progress.best?.size else passes.size

      // This plan's copies clash, but a shorter one's may not. That's only worth the effort for the
      // first repeat, since after three it's better spent on the whole row.
      if progress.best is none {
        if first > 0 { return }
        spare = budget.split_beyond(first_repeat_effort)
        budget.reclaim(spare.split_off(2))
      }
    }
  }

  shorter = search.deepen(sample, limit, edit budget)
  budget.reclaim(spare)
  if shorter is some(passes)
      and repeats.copy_along(row, first, passes, edit budget) is some(copied) {
    progress.best = copied
  }

  progress.min_passes = search.min_passes
}

// Looks for a plan with some of the effort. It needn't be a shortest one.
fn find_first_plan(row: Row, edit search: Search, edit budget: Effort) -> List<Pass>? {
  claim if needs_at_least(row, old search.min_passes) { needs_at_least(row, search.min_passes) }
  claim search.min_passes <= max(old search.min_passes, max_lower_bound)
  claim if (old search).is_sound_for(row) { search.is_sound_for(row) }

  // Most rows have a plan of a few passes, which trying schedules finds at once.
  var share = budget.split_off(16)
  var best = search.deepen(row, Int.max_value(), edit share)
  budget.reclaim(share)

  if best is none { best = find_any_plan(row, search.min_passes, edit budget) }
  try_short_travel(row, search.min_passes, edit best, edit budget)
  best
}

// Looks for loops that are stuck, with some of the effort. It may come upon a plan instead.
fn explore_maze(row: Row, edit budget: Effort) -> Finding {
  claim if result is :stuck(run) { is_impossible(row) and is_at_fault(row, :stuck(run)) }
  claim if result is :stuck(run) and rules.has_sound_ends(row) { has_fewest_stuck(row, run) }

  // Loops that are stuck whatever their layers are far cheaper to find with the layers left out.
  // The legs have had some of the effort, so this gets more of what's left than the maze usually
  // does.
  if row.has_layers() {
    spare = budget.split_off(3)
    stuck = maze.find_stuck_without_layers(row, edit budget)
    budget.reclaim(spare)
    if stuck is some(loops) { return :stuck(loops) }
  }

  var share = budget.split_off(2)
  finding = maze.explore(row, edit share)
  budget.reclaim(share)
  :solved(passes) = finding else return finding

  // The maze follows loops two at a time, so its plan may be plaited.
  trimmed = trimming.trim(row, passes, 2, edit budget)
  is_kept = rules.check_safety_in_search(row, trimmed, edit budget) catch OutOfEffort(_) { false }
  if is_kept { :solved(trimmed) } else { :undecided }
}

// Tries the searches that prove nothing, and returns the best plan that they find.
fn find_any_plan(row: Row, min_passes: Size, edit budget: Effort) -> List<Pass>? {
  var share = budget.split_off(3)
  stepped = if row.has_layers() { waypoints.find_plan(row, edit share) } else { none }
  budget.reclaim(share)

  share = budget.split_off(4)
  swept = beam.find_plan(row, min_passes, edit share)
  budget.reclaim(share)

  // Having a plan at all matters more than proving anything about it.
  share = budget.split_off(if swept is none { 2 } else { 6 })
  staged = stages.find_plan(row, edit share)
  budget.reclaim(share)

  best = shortest_trimmed(row, [swept, staged, stepped], edit budget)
  if best is not none { return best }

  share = budget.split_off(2)
  woven = cables.find_plan(row, edit share)
  budget.reclaim(share)
  shortest_trimmed(row, [woven], edit budget)
}

// Each search tries every shift, so a bed that slides far spreads the effort thin. This plans the
// row again as if the bed slid less, and keeps that plan if it's better.
fn try_short_travel(row: Row, min_passes: Size, edit best: List<Pass>?, edit budget: Effort) {
  claim if old best is some(before) { best is some(after) and after.size <= before.size }

  limit = best?.size else Int.max_value()
  if row.max_shift <= short_travel or limit <= min_passes { return }

  limited = Row { ..row, max_shift: short_travel }
  var share = budget.split_off(2)
  found = plan_exactly(limited, 4, edit share) else find_any_plan(limited, min_passes, edit share)
  budget.reclaim(share)
  if found is some(passes) and passes.size < limit { best = passes }
}

// Trims each plan that was found, and returns the one that's then shortest.
fn shortest_trimmed(row: Row, finds: [List<Pass>?], edit budget: Effort) -> List<Pass>? {
  claim every found in finds {
    if found is some(passes) { result is some(best) and best.size <= passes.size }
  }

  var plans = List<List<Pass>>()
  for done, found in finds {
    invariant every earlier in finds[..done] {
      if earlier is some(passes) {
        any kept in plans { kept.size <= passes.size }
      }
    }

    passes = found else continue
    plans.push(trimming.trim(row, passes, 4, edit budget))
  }

  plans.min_by(passes => passes.size)
}

// Returns whether these passes do the row safely. Use it on a plan that was stored or written by
// hand.
export fn is_safe_plan(row: Row, passes: [Pass]) -> Bool {
  claim result == is_safe(row, passes)
  claim never panics

  rules.check_safety(row, passes)
}
