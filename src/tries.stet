// Shares out a call's effort. There are two *ways* to plan a row, whole or by its repeat, and each
// has all of the effort, so that neither can starve the other.
//
// A way's first *try* gets no more than the default, and its second gets the rest. The searches for
// a plan each use up a share of a try before stuck loops are looked for, so with only one try, more
// effort would put off a refusal.

import /knit { default_effort, max_lower_bound }
import ./answers { Answer, BestFound, better_of }
import ./effort { Effort }
import ./listing
import ./obstacles
import ./repeats
import ./rules { Row, has_sound_ends, needs_at_least }
import ./sampling
import ./searches { Progress }

// A row's answer, and how many steps each way had left.
pub data Outcome { answer: Answer, unspent_whole: u64, unspent_by_repeat: u64 }

// The row isn't settled, and more effort could raise its lower bound. That's below the highest
// that's ever proved, and there's no plan of just that many passes, even a plaited one.
spec fn could_improve(row: Row, answer: Answer) -> Bool {
  not answer.is_settled()
    and answer.min_passes() != max_lower_bound
    and needs_at_least(row, answer.min_passes() + 1)
}

// Plans a row whose needles all exist. It's only planned by its repeat if it really repeats.
pub fn plan_both_ways(row: Row, effort: u64) -> Outcome {
  claim if every each in row.loops { each.start.index < row.needle_count } {
    result.answer.is_true_of(row)
  }

  // The search doesn't stop short of a proof while it has both the effort and the reach for one.
  claim if could_improve(row, result.answer) {
    result.unspent_whole == 0 and (result.unspent_by_repeat == 0 or repeats.size_of(row) is none)
  }

  if obstacles.find(row) is some(obstacle) {
    return Outcome {
      answer: :impossible(obstacle),
      unspent_whole: effort,
      unspent_by_repeat: effort,
    }
  }

  var whole = Way.new(none, effort), by_repeat = Way.new(repeats.size_of(row), effort)
  answer = if by_repeat.repeat is none {
    whole.best_of_both_tries(row)
  } else {
    best_of_both_ways(row, edit whole, edit by_repeat)
  }

  Outcome { answer, unspent_whole: whole.budget.left, unspent_by_repeat: by_repeat.budget.left }
}

// This and a way's tries are inline so that proved.stet, which compares two calls of `plan`, can
// follow each as far as `try_once`.
inline fn best_of_both_ways(row: Row, edit whole: Way, edit by_repeat: Way) -> Answer {
  // With no plan yet, the row may be stuck, and more effort mustn't put off that refusal. Otherwise
  // the repeat goes on first, since it may settle the row by itself.
  by_repeat.first_answer = by_repeat.first_try(row)
  if by_repeat.first_answer is some(:gave_up(_)) {
    whole.first_answer = whole.first_try(row)
    if whole.first_answer is some(:impossible(obstacle)) { return :impossible(obstacle) }
  }

  answer = by_repeat.best_of_both_tries(row)
  if answer.is_settled() { return answer }
  better_of(answer, whole.best_of_both_tries(row))
}

type Way {
  // How many loops the row's repeat has, or none to plan it whole.
  repeat: Size?,
  budget: Effort,
  has_second_try: Bool,
  // What the first try gave, if that was made ahead of the second.
  first_answer: Answer? = none,
}

fn Way.new(repeat: Size?, effort: u64) -> Way {
  Way { repeat, budget: Effort.new(effort), has_second_try: effort > default_effort }
}

inline fn Way.first_try(edit self, row: Row) -> Answer {
  spare = @budget.split_beyond(default_effort)
  answer = try_once(row, @repeat, edit @budget)
  @budget.reclaim(spare)
  answer
}

// Makes whichever tries are still called for, and returns the better answer. The second try wins a
// tie.
inline fn Way.best_of_both_tries(edit self, row: Row) -> Answer {
  first = @first_answer.take() else @first_try(row)
  if not @has_second_try or first.is_settled() { return first }
  better_of(try_once(row, @repeat, edit @budget), first)
}

// Makes one try at a row that has no obstacle, by its repeat first if it's given one.
fn try_once(row: Row, repeat: Size?, edit budget: Effort) -> Answer {
  claim if has_sound_ends(row) { result.is_true_of(row) }
  claim if could_improve(row, result) { budget.left == 0 }

  progress = if repeat is some(size) {
    sampling.plan_by_repeats(row, size, edit budget)
  } else {
    Progress {}
  }

  // If that settled the row or used up the effort, there's nothing left for this to do.
  whole = listing.standard(row)
  proof listing.plans_are_shared(row, whole, listing.is_backward(row))
  answer = searches.plan_whole(whole, progress, edit budget)
  if answer is :impossible(:stuck(loops)) {
    proof listing.stuck_run_is_shared(row, whole, loops)
    return :impossible(:stuck(listing.as_listed(row, loops)))
  }

  if answer is (:shortest(passes) | :unproven(BestFound { passes, .. }))
      and not rules.check_safety(row, passes) {
    panic("the search made an unsafe plan")
  }

  answer
}
