// Finds a shortest plan by trying every schedule of 0 passes, then of 1, and so on. Each size that
// fails is a proof that the row needs more.

part proofs/schedules

import ./effort { Effort, OutOfEffort }
import ./fitting
import ./layers { net_turn }
import ./routes { Job, Stroke, follows, max_strokes, traces }
import ./rules {
  Bed, Needle, Pass, Row, is_safe_ignoring_plaits, needs_at_least, place, is_safe_ignoring_layers,
  yarn_holds,
}

pub type Search {
  // No plan has fewer passes than this.
  pub readonly min_passes: Size,
  // The size to try next. It's only greater than `min_passes` if a plan of that size was plaited.
  size: Size,
  // One loop for each kind of move that the row asks for, farthest first.
  examples: List<Size>,
  suspects: List<Size>,
}

// Begins a search, of a row that's known to need at least `min_passes`.
pub fn Search.new(row: Row, min_passes: Size = 0) -> Search {
  claim result.min_passes == min_passes and result.is_sound_for(row)

  var kinds = Set<(Bed, Bed, Int)>(), examples = List<Size>()
  for i, each in row.loops {
    offset = Int(each.target.index) - Int(each.start.index)
    if kinds.add((each.start.bed, each.target.bed, offset)) { examples.push(i) }
  }

  examples.sort_by_int(i => -(Int(row.loops[i].target.index) - Int(row.loops[i].start.index)).abs())
  Search { min_passes, size: min_passes, examples, suspects: fitting.first_suspects(row) }
}

// The search is either still at the size of its lower bound, or has found a plaited plan of that
// size and moved on. Lower bounds allow plaits, so in that case this one can never rise.
pub spec fn Search.is_sound_for(self, row: Row) -> Bool {
  @size == @min_passes or (@size > @min_passes and not needs_at_least(row, @min_passes + 1))
}

// Returns a safe plan from the first size of schedule that gives one, and raises `min_passes` as it
// rules sizes out. Returns none if it reaches `limit` or outgrows a schedule, or the effort runs
// out. A later call carries on from that size.
pub fn Search.deepen(edit self, row: Row, limit: Int, edit effort: Effort) -> List<Pass>? {
  claim if needs_at_least(row, old @min_passes) { needs_at_least(row, @min_passes) }
  claim @min_passes <= max(old @min_passes, max_strokes + 1)
  claim if (old self).is_sound_for(row) { @is_sound_for(row) }
  claim if (old self).is_sound_for(row) and needs_at_least(row, @min_passes + 1) {
    if result is some(passes) {
      passes.size <= @min_passes
    } else {
      @min_passes >= limit or @min_passes > max_strokes or effort.left == 0
    }
  }

  while @size < limit and @size <= max_strokes {
    var saw_plait = false
    found = @try_size(row, edit saw_plait, edit effort) catch OutOfEffort(_) { return none }
    if found is not none { return found }
    if @size == @min_passes and not saw_plait { @min_passes += 1 }
    @size += 1
  }

  none
}

// Looks for a shortest plan, with one of `parts` equal parts of the effort.
pub fn plan_exactly(row: Row, parts: Int, edit effort: Effort) -> List<Pass>? {
  var search = Search.new(row), share = effort.split_off(u64(parts))
  found = search.deepen(row, Int.max_value(), edit share)
  effort.reclaim(share)
  found
}

// Returns a safe plan of `size` passes at most, if it finds one.
fn Search.try_size(edit self, row: Row, edit saw_plait: Bool, edit effort: Effort) -> List<Pass>? {
  claim @min_passes == old @min_passes and @size == old @size
  claim if fails { effort.left == 0 } else if result is some(passes) { passes.size <= @size }
  claim if saw_plait and not old saw_plait { not needs_at_least(row, @size + 1) }
  claim if succeeds and result is none and not saw_plait and needs_at_least(row, @size) {
    needs_at_least(row, @size + 1)
  }

  menus = menus_for(row, @size, edit effort)
  complete(row, [], menus, @examples, edit @suspects, edit saw_plait, edit effort)
}

// Returns the strokes that each pass of a shortest plan could be, if it has this size.
fn menus_for(row: Row, size: Size, edit effort: Effort) -> List<List<Stroke>> {
  claim every passes: List<Pass> {
    if succeeds
        and needs_at_least(row, size)
        and is_safe_ignoring_plaits(row, passes)
        and passes.size == size {
      is_on_menus(passes, result)
    }
  }

  var menus = List<List<Stroke>>()
  for k in 0..size {
    effort.spend(32 * (2 * Int(row.max_shift) + 1))
    menus.push(menu_for(row, k, size))
  }

  menus
}

fn menu_for(row: Row, k: Size, size: Size) -> List<Stroke> {
  require k < size

  claim every passes: List<Pass> {
    if needs_at_least(row, size) and is_safe_ignoring_plaits(row, passes) and passes.size == size {
      result.has(stroke_of(passes[k]))
    }
  } by {
    first_pass_is_not_idle(row, passes)
    last_pass_is_not_idle(row, passes)
  }

  has_front = is_useful(row, k, size, :front)
  has_back = is_useful(row, k, size, :back)
  all_strokes(row).filter(stroke => if stroke.from is :front { has_front } else { has_back })
}

// A shortest plan has no idle pass, so its first is from a bed where a loop starts, and its last is
// to a bed where one ends.
fn is_useful(row: Row, k: Size, size: Size, from: Bed) -> Bool {
  (k > 0 or row.loops.any(each => each.start.bed == from))
    and (k < size - 1 or row.loops.any(each => each.target.bed != from))
}

// Returns every stroke that the machine can make, with the smallest shifts first.
fn all_strokes(row: Row) -> List<Stroke> {
  claim every stroke: Stroke {
    if stroke.shift.abs() <= row.max_shift { result.has(stroke) }
  }

  var strokes = List<Stroke>()
  for shift in -Int(row.max_shift)..Int(row.max_shift) + 1 {
    invariant every stroke: Stroke {
      if -Int(row.max_shift) <= stroke.shift < shift { strokes.has(stroke) }
    }

    strokes.push(Stroke { shift, from: :front })
    strokes.push(Stroke { shift, from: :back })
  }

  strokes.sort_by(stroke => stroke.shift.abs())
  strokes
}

// Returns a safe plan that begins with these strokes and takes the rest from the menus. If it
// returns none, there's no such plan at all, unless it sets `saw_plait`.
fn complete(
  row: Row,
  begun: [Stroke],
  menus: [List<Stroke>],
  examples: [Size],
  edit suspects: [Size],
  edit saw_plait: Bool,
  edit effort: Effort,
) -> List<Pass>? {
  require begun.size <= menus.size
  decreases menus.size - begun.size

  claim if fails { effort.left == 0 } else if result is some(passes) { passes.size <= menus.size }
  claim if old saw_plait { saw_plait } else if saw_plait { not needs_at_least(row, menus.size + 1) }
  claim every passes: List<Pass> {
    if succeeds and result is none and not saw_plait { not is_candidate(row, passes, begun, menus) }
  }

  if begun.size == menus.size {
    passes = try fitting.fit(Job { row, schedule: begun }, edit suspects, edit effort)
    if rules.check_safety_in_search(row, passes, edit effort) { return passes }

    // The fitter only compares loops two at a time. Other routes might fit with no plait, so this
    // schedule isn't ruled out.
    if not rules.check_safety_ignoring_plaits(row, passes) {
      panic("the fitter made an unsafe plan")
    }

    saw_plait = true
    return none
  }

  var strokes = copy menus[begun.size]
  effort.spend(strokes.size)
  if begun.size + 1 == menus.size {
    keep_finishers(row, begun, examples, edit strokes, edit effort)
  }

  for tried, stroke in strokes {
    invariant every passes: List<Pass> {
      if not saw_plait and is_candidate(row, passes, begun, menus) {
        strokes[tried..].has(stroke_of(passes[begun.size]))
      }
    }

    longer = begun + [stroke]
    found = complete(row, longer, menus, examples, edit suspects, edit saw_plait, edit effort)
    if found is not none { return found }
  }

  none
}

// Drops the last strokes that would leave some loop short of its target. That's most of them, and
// it's far cheaper to find out here, for all at once, than by fitting each.
fn keep_finishers(
  row: Row,
  begun: [Stroke],
  examples: [Size],
  edit strokes: List<Stroke>,
  edit effort: Effort,
) {
  claim every passes: List<Pass> {
    if ends_with_one_of(row, passes, begun, old strokes) {
      ends_with_one_of(row, passes, begun, strokes)
    }
  }

  for i in examples {
    if strokes.is_empty() { return }
    each = row.loops[i]
    found = routes.all_from(row, each.start, begun, edit effort)
    effort.spend(found.size + strokes.size)

    strokes.retain(stroke => found.any(route => can_finish(route[begun.size], stroke, each.target)))
  }
}

fn can_finish(needle: Needle, stroke: Stroke, target: Needle) -> Bool {
  needle == target
    or (needle.bed == stroke.from
      and target.bed != stroke.from
      and needle.position(stroke.shift) == target.position(stroke.shift))
}
