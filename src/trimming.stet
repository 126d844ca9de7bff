// Shortens a plan by leaving out a pass, and choosing all of the needles around it afresh.

import ./effort { Effort, OutOfEffort }
import ./fitting
import ./layers
import ./ledger { Ledger }
import ./routes { Job, Stroke }
import ./rules { Bed, Pass, Row }

// How many passes are replanned together. Short stretches are cheap, and long ones find more.
const stretch_sizes = [3, 5, 7, 9]

// Returns a plan that's no longer than this one, and is only plaited if this one is. It tries with
// one of `parts` equal parts of the effort.
pub fn trim(row: Row, passes: [Pass], parts: u64, edit effort: Effort) -> List<Pass> {
  claim result.size <= passes.size

  // The ledger follows loops two at a time, so it doesn't see a plait. They're rare, and looking
  // for one means replaying the whole plan, so that's first left to the end.
  hasty = trim_all(row, passes, :allow_plaits, parts, edit effort)
  if hasty.size == passes.size { return passes }
  is_safe = rules.check_safety_in_search(row, hasty, edit effort) catch OutOfEffort(_) {
    return passes
  }

  if is_safe { hasty } else { trim_all(row, passes, :refuse_plaits, parts, edit effort) }
}

// Whether a change that plaits the plan is kept.
type PlaitRule = allow_plaits | refuse_plaits

// A plan that's being trimmed.
type Draft { passes: List<Pass>, plait_rule: PlaitRule, suspects: List<Size> }

fn trim_all(
  row: Row,
  take passes: List<Pass>,
  plait_rule: PlaitRule,
  parts: u64,
  edit effort: Effort,
) -> List<Pass> {
  claim result.size <= (old passes).size

  var draft = Draft { passes, plait_rule, suspects: fitting.first_suspects(row) }
  var share = effort.split_off(parts)
  for size in stretch_sizes {
    draft.trim_stretches(row, size, edit share) catch OutOfEffort(_) { break }
  }

  effort.reclaim(share)
  draft.passes
}

// Tries to shorten each stretch of `size` passes, from the first to the last.
fn Draft.trim_stretches(edit self, row: Row, size: Int, edit effort: Effort) {
  claim @passes.size <= (old @passes).size

  var ledger = Ledger.new(row)
  ledger.add(row, @passes, edit effort)

  var before = row.starts(), from = 0
  while from < @passes.size {
    to = min(from + size, @passes.size)
    effort.spend(4 * size * before.size)
    var after = copy before
    for pass in @passes[from..to] { after = row.after(after, pass) }

    stretch = row.between(before, after)
    if shorten(stretch, @passes[from..to], edit ledger, edit @suspects, edit effort)
        is some(shorter) {
      trimmed = @passes[..from] + shorter + @passes[to..]
      if @plait_rule is :allow_plaits or rules.check_safety_in_search(row, trimmed, edit effort) {
        @passes = trimmed
        continue
      }

      ledger.remove(stretch, shorter, edit effort)
      ledger.add(stretch, @passes[from..to], edit effort)
    }

    if to == @passes.size { return }
    before = row.after(before, @passes[from])
    from += 1
  }
}

// Returns fewer passes that can take the place of these, and enters them in the plan's ledger.
fn shorten(
  stretch: Row,
  passes: [Pass],
  edit ledger: Ledger,
  edit suspects: [Size],
  edit effort: Effort,
) -> List<Pass>? {
  claim if succeeds and result is some(shorter) { shorter.size < passes.size }

  ledger.remove(stretch, passes, edit effort)
  schedule = passes.map(pass => Stroke { shift: pass.shift, from: pass.from })
  if refit(stretch, schedule, ledger, edit suspects, edit effort) is some(shorter) {
    // The fitter doesn't compare loops that can't meet, so it may leave out a turn that undid one
    // elsewhere.
    ledger.add(stretch, shorter, edit effort)
    if ledger.is_sound(edit effort) { return shorter }
    ledger.remove(stretch, shorter, edit effort)
  }

  ledger.add(stretch, passes, edit effort)
  none
}

// Tries the schedule without each stroke, and then with each two in a row replaced by any one.
fn refit(
  stretch: Row,
  schedule: [Stroke],
  rest: Ledger,
  edit suspects: [Size],
  edit effort: Effort,
) -> List<Pass>? {
  claim if succeeds and result is some(passes) { passes.size < schedule.size }

  for k in 0..schedule.size {
    fewer = schedule[..k] + schedule[k + 1..]
    found = fitting.fit(Job { row: stretch, schedule: fewer, rest }, edit suspects, edit effort)
    if found is not none { return found }
  }

  for k in 1..schedule.size {
    for from in Bed.all {
      for shift in -Int(stretch.max_shift)..=Int(stretch.max_shift) {
        changed = schedule[..k - 1] + [Stroke { shift, from }] + schedule[k + 1..]
        found =
          fitting.fit(Job { row: stretch, schedule: changed, rest }, edit suspects, edit effort)
        if found is not none { return found }
      }
    }
  }

  none
}
