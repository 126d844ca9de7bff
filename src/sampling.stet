// Plans a row that repeats by planning its first repeat or three as a *sample*, with the bed to
// themselves, and copying that along the row. Other loops only get in the way, so the row needs at
// least the passes that a sample does.

part proofs/sampling

import /knit { default_effort, max_lower_bound }
import ./effort { Effort }
import ./listing
import ./repeats
import ./rules { Pass, Row, needs_at_least }
import ./schedules { Search }
import ./searches { Progress }

// If a first repeat's copies clash, the search for a shorter plan gets this much effort, and half
// of any more. It seldom ends by itself, so with no limit, no effort would be enough to try more of
// the row.
const first_repeat_effort: u64 = default_effort / 4

// Returns what the samples show of a row that repeats every `size` loops.
pub fn plan_by_repeats(row: Row, size: Size, edit budget: Effort) -> Progress {
  claim needs_at_least(row, result.min_passes) and result.min_passes <= max_lower_bound

  progress = plan_first_repeat(row, size, edit budget)
  if progress.is_stuck or 3 * size >= row.loops.size { return progress }

  proof larger_sample_needs_as_many(row, size, 3 * size, progress.min_passes)
  plan_three_repeats(row, size, progress, edit budget)
}

// One repeat is nearly always enough.
fn plan_first_repeat(row: Row, size: Size, edit budget: Effort) -> Progress {
  claim sample_needs(row, size, result.min_passes) and result.min_passes <= max_lower_bound

  var sample = Sample.new(row, size, 0, Progress {})
  opening = sample.open(row, edit budget)
  match opening {
    :clear => sample.shorten(row, edit budget)
    :clashed(pass_count) => sample.get_round_clash(row, pass_count, edit budget)
    :stuck => {}
  }

  sample.progress(opening)
}

// The middle repeat of three has to allow for a neighbor on each side, so its copies seldom clash.
// If they still do, the effort is better spent on the whole row.
fn plan_three_repeats(
  row: Row,
  size: Size,
  take so_far: Progress,
  edit budget: Effort,
) -> Progress {
  claim if sample_needs(row, 3 * size, (old so_far).min_passes) {
    sample_needs(row, 3 * size, result.min_passes)
  }

  claim result.min_passes <= max((old so_far).min_passes, max_lower_bound)

  var sample = Sample.new(row, 3 * size, size, so_far)
  opening = sample.open(row, edit budget)
  if opening is :clear { sample.shorten(row, edit budget) }
  sample.progress(opening)
}

type Sample {
  // Its loops, as a row of their own.
  alone: Row,
  // The first loop of the repeat that the others copy.
  original: Size,
  search: Search,
  // The shortest safe plan that has been copied along the whole row.
  best: List<Pass>?,
}

// How the search for a sample's first plan went.
type Opening =
  // Nothing stands in the way of searching on, whether or not there's a plan yet.
  | clear
  // It has a plan of this many passes, but that couldn't be copied safely.
  | clashed(Size)
  | stuck

// Takes the row's first `count` loops, and goes on from what's known so far.
fn Sample.new(row: Row, count: Size, original: Size, take so_far: Progress) -> Sample {
  claim result.search.min_passes == (old so_far).min_passes
  claim every passes: Int {
    needs_at_least(result.alone, passes) == sample_needs(row, count, passes)
  }

  listed = Row { ..row, loops: row.loops[..count] }
  alone = listing.standard(listed)
  proof listing.plans_are_shared(listed, alone, listing.is_backward(listed))
  search = Search.new(alone, so_far.min_passes)
  Sample { alone, original, search, best: so_far.best }
}

// Looks for any plan and copies it, unless the row has one already.
fn Sample.open(edit self, row: Row, edit budget: Effort) -> Opening {
  if @best is not none { return :clear }
  match searches.find_plan_or_stuck(@alone, edit @search, edit budget) {
    :solved(passes) => {
      @copy_along(row, passes, edit budget)
      if @best is none { :clashed(passes.size) } else { :clear }
    }
    :stuck(_) => :stuck
    :undecided => :clear
  }
}

// Looks for a shorter plan than the row has, and raises the lower bound on the way.
fn Sample.shorten(edit self, row: Row, edit budget: Effort) {
  shorter = @search.deepen(@alone, @best?.size else Int.max_value(), edit budget)
  if shorter is some(passes) { @copy_along(row, passes, edit budget) }
}

// Looks for a plan of fewer passes than one whose copies clashed, since its copies may not.
fn Sample.get_round_clash(edit self, row: Row, pass_count: Size, edit budget: Effort) {
  var spare = budget.split_beyond(first_repeat_effort)
  budget.reclaim(spare.split_off(2))
  shorter = @search.deepen(@alone, pass_count, edit budget)
  budget.reclaim(spare)
  if shorter is some(passes) { @copy_along(row, passes, edit budget) }
}

fn Sample.copy_along(edit self, row: Row, passes: [Pass], edit budget: Effort) {
  if repeats.copy_along(row, @original, passes, edit budget) is some(copied) { @best = copied }
}

fn Sample.progress(take self, opening: Opening) -> Progress {
  Progress { best: @best, min_passes: @search.min_passes, is_stuck: opening is :stuck }
}
