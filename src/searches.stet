// Gives each search its turn at a row, and its share of one try's effort.

import /knit { max_lower_bound }
import ./answers { Answer, conclude }
import ./beam
import ./cables
import ./effort { Effort, OutOfEffort }
import ./maze { Finding }
import ./obstacles { has_fewest_stuck, is_at_fault }
import ./rules { Pass, Row, is_impossible, needs_at_least }
import ./schedules { Search, plan_exactly }
import ./stages
import ./trimming
import ./waypoints

// Most rows need the bed to slide no further than this.
const short_travel: u16 = 4

// What a sample has shown of the whole row.
pub data Progress { best: List<Pass>? = none, min_passes: Size = 0, is_stuck: Bool = false }

// Searches all of a row's loops at once, going on from what any sample has shown.
pub fn plan_whole(whole: Row, take progress: Progress, edit budget: Effort) -> Answer {
  claim if needs_at_least(whole, progress.min_passes) { needs_at_least(whole, result.min_passes()) }
  claim if result is :unproven(best) { best.min_passes < best.passes.size }
  claim if result is (:unproven(_) | :gave_up(_)) {
    result.min_passes() <= max(progress.min_passes, max_lower_bound)
  }

  claim if result is :impossible(obstacle) {
    obstacle is :stuck(_) and is_impossible(whole) and is_at_fault(whole, obstacle)
  }

  claim if result is :impossible(:stuck(run)) and rules.has_sound_ends(whole) {
    has_fewest_stuck(whole, run)
  }

  var search = Search.new(whole, progress.min_passes), best = progress.best
  if best is none {
    // Even if a sample is stuck, fewer loops may be stuck elsewhere, and those are the ones to
    // name.
    finding = if progress.is_stuck {
      explore_maze(whole, edit budget)
    } else {
      find_plan_or_stuck(whole, edit search, edit budget)
    }

    match take finding {
      :stuck(loops) => return :impossible(:stuck(loops))
      :solved(passes) => best = passes
      :undecided => {}
    }
  }

  if search.deepen(whole, best?.size else Int.max_value(), edit budget) is some(shorter) {
    best = shorter
  }

  conclude(best, search.min_passes)
}

// Looks for any plan, and failing that, for loops that are stuck.
pub fn find_plan_or_stuck(row: Row, edit search: Search, edit budget: Effort) -> Finding {
  if find_first_plan(row, edit search, edit budget) is some(passes) { return :solved(passes) }
  explore_maze(row, edit budget)
}

// Looks for a plan with some of the effort. It needn't be a shortest one.
fn find_first_plan(row: Row, edit search: Search, edit budget: Effort) -> List<Pass>? {
  claim if needs_at_least(row, old search.min_passes) { needs_at_least(row, search.min_passes) }
  claim search.min_passes <= max(old search.min_passes, max_lower_bound)
  claim if (old search).is_sound_for(row) { search.is_sound_for(row) }

  // Most rows have a plan of a few passes, which trying schedules finds at once.
  var share = budget.split_off(16)
  var best = search.deepen(row, Int.max_value(), edit share)
  budget.reclaim(share)

  if best is none { best = find_any_plan(row, search.min_passes, edit budget) }
  try_short_travel(row, search.min_passes, edit best, edit budget)
  best
}

// Looks for loops that are stuck, with some of the effort. It may come upon a plan instead.
fn explore_maze(row: Row, edit budget: Effort) -> Finding {
  claim if result is :stuck(run) { is_impossible(row) and is_at_fault(row, :stuck(run)) }
  claim if result is :stuck(run) and rules.has_sound_ends(row) { has_fewest_stuck(row, run) }

  // Loops that are stuck whatever their layers are far cheaper to find with the layers left out.
  // The legs have had some of the effort, so this gets more of what's left than the maze usually
  // does.
  if row.has_layers() {
    spare = budget.split_off(3)
    stuck = maze.find_stuck_without_layers(row, edit budget)
    budget.reclaim(spare)
    if stuck is some(loops) { return :stuck(loops) }
  }

  var share = budget.split_off(2)
  finding = maze.explore(row, edit share)
  budget.reclaim(share)
  :solved(passes) = finding else return finding

  // The maze follows loops two at a time, so its plan may be plaited.
  trimmed = trimming.trim(row, passes, 2, edit budget)
  is_safe = rules.check_safety_in_search(row, trimmed, edit budget) catch OutOfEffort(_) { false }
  if is_safe { :solved(trimmed) } else { :undecided }
}

// Tries the searches that prove nothing, and returns the best plan that they find.
fn find_any_plan(row: Row, min_passes: Size, edit budget: Effort) -> List<Pass>? {
  var share = budget.split_off(3)
  stepped = if row.has_layers() { waypoints.find_plan(row, edit share) } else { none }
  budget.reclaim(share)

  share = budget.split_off(4)
  swept = beam.find_plan(row, min_passes, edit share)
  budget.reclaim(share)

  // Having a plan at all matters more than proving anything about it.
  share = budget.split_off(if swept is none { 2 } else { 6 })
  staged = stages.find_plan(row, edit share)
  budget.reclaim(share)

  best = shortest_trimmed(row, [swept, staged, stepped], edit budget)
  if best is not none { return best }

  share = budget.split_off(2)
  woven = cables.find_plan(row, edit share)
  budget.reclaim(share)
  shortest_trimmed(row, [woven], edit budget)
}

// Each search tries every shift, so a bed that slides far spreads the effort thin. This plans the
// row again as if the bed slid less, and keeps that plan if it's better.
fn try_short_travel(row: Row, min_passes: Size, edit best: List<Pass>?, edit budget: Effort) {
  claim if old best is some(before) { best is some(after) and after.size <= before.size }

  limit = best?.size else Int.max_value()
  if row.max_shift <= short_travel or limit <= min_passes { return }

  limited = Row { ..row, max_shift: short_travel }
  var share = budget.split_off(2)
  found = plan_exactly(limited, 4, edit share) else find_any_plan(limited, min_passes, edit share)
  budget.reclaim(share)
  if found is some(passes) and passes.size < limit { best = passes }
}

// Trims each plan that was found, and returns the one that's then shortest.
fn shortest_trimmed(row: Row, finds: [List<Pass>?], edit budget: Effort) -> List<Pass>? {
  claim every found in finds {
    if found is some(passes) { result is some(best) and best.size <= passes.size }
  }

  var plans = List<List<Pass>>()
  for done, found in finds {
    invariant every earlier in finds[..done] {
      if earlier is some(passes) {
        any kept in plans { kept.size <= passes.size }
      }
    }

    passes = found else continue
    plans.push(trimming.trim(row, passes, 4, edit budget))
  }

  plans.min_by(passes => passes.size)
}
