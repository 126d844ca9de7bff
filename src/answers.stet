// What the library says of a row, and how two answers for one row are made into one.

import /knit { max_lower_bound }
import ./obstacles { Obstacle, has_fewest_stuck, is_at_fault }
import ./rules { Pass, Row, is_impossible, is_safe, needs_at_least }

// A safe plan, and the fewest passes that the search couldn't rule out.
pub data BestFound { passes: List<Pass>, min_passes: Size }

pub type Answer =
  // A safe plan. No plan has fewer passes.
  | shortest(List<Pass>)
  // A safe plan. There may be a shorter one. If `min_passes` is below `max_lower_bound`, the effort
  // ran out, or the plans that were found of that size are plaited. If it's equal, no effort can
  // raise it, though more might still find a shorter plan.
  | unproven(BestFound)
  // The row has no safe plan.
  | impossible(Obstacle)
  // The effort ran out before a safe plan was found, or the search could go no further. If there is
  // one, it has at least this many passes.
  | gave_up(Size)

// All that the answer says holds of this row.
pub spec fn Answer.is_true_of(self, row: Row) -> Bool {
  match self {
    :shortest(passes) => is_safe(row, passes) and needs_at_least(row, passes.size)
    :unproven(best) => is_safe(row, best.passes)
      and needs_at_least(row, best.min_passes)
      and best.min_passes < best.passes.size
      and best.min_passes <= max_lower_bound
    :impossible(obstacle) => is_impossible(row)
      and is_at_fault(row, obstacle)
      and if obstacle is :stuck(run) { has_fewest_stuck(row, run) } else { true }
    :gave_up(min_passes) => needs_at_least(row, min_passes) and min_passes <= max_lower_bound
  }
}

// Returns whether no more effort could improve on this answer.
pub fn Answer.is_settled(self) -> Bool { self is (:shortest(_) | :impossible(_)) }

pub fn Answer.passes(take self) -> List<Pass>? {
  match take self {
    :shortest(passes) => passes
    :unproven(best) => best.passes
    :impossible(_) | :gave_up(_) => none
  }
}

pub fn Answer.min_passes(self) -> Size {
  match self {
    :shortest(passes) => passes.size
    :unproven(best) => best.min_passes
    :gave_up(min_passes) => min_passes
    :impossible(_) => 0
  }
}

// Returns the answer for a row that has this plan or none, and this lower bound.
pub fn conclude(take best: List<Pass>?, min_passes: Size) -> Answer {
  passes = best else return :gave_up(min_passes)
  if passes.size <= min_passes { return :shortest(passes) }
  :unproven(BestFound { passes, min_passes })
}

// Keeps the shorter plan and the higher lower bound of two answers. `preferred` wins a tie.
pub fn better_of(take preferred: Answer, take other: Answer) -> Answer {
  claim every row: Row {
    if (old preferred).is_true_of(row) and (old other).is_true_of(row) { result.is_true_of(row) }
  }

  claim result.is_settled()
    or (not other.is_settled() and result.min_passes() >= other.min_passes())
  claim if other is :unproven(theirs) and not result.is_settled() {
    result is :unproven(ours) and ours.passes.size <= theirs.passes.size
  }

  if preferred is :impossible(_) { return preferred }
  if other is :impossible(_) { return other }
  min_passes = max(preferred.min_passes(), other.min_passes())
  (ours, theirs) = (preferred.passes(), other.passes())
  is_beaten = theirs is some(passes) and passes.size < (ours?.size else Int.max_value())
  conclude(if is_beaten { theirs } else { ours }, min_passes)
}
