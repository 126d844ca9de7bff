// Finds a shortest plan by trying every schedule of 0 passes, then of 1, and so on. Each size that
// fails is a proof that the row needs more.

import ./effort { Effort, OutOfEffort }
import ./fitting
import ./routes { Stroke, max_strokes }
import ./rules { Bed, Needle, Pass, Row, Shift }

pub type Search {
  // No plan has fewer passes than this.
  pub readonly min_passes: Size,
  // One loop for each kind of move that the row asks for, farthest first.
  examples: List<Size>,
  suspects: List<Size>,
}

pub fn Search.new(row: Row) -> Search {
  var kinds = Set<(Bed, Bed, Int)>(), examples = List<Size>()
  for i, each in row.loops {
    offset = Int(each.target.index) - Int(each.start.index)
    if kinds.add((each.start.bed, each.target.bed, offset)) { examples.push(i) }
  }

  examples.sort_by_int(i => -(Int(row.loops[i].target.index) - Int(row.loops[i].start.index)).abs())
  Search { min_passes: 0, examples, suspects: List.filled_by(row.loops.size, i => Size(i)) }
}

// Returns a plan of `min_passes` passes, raising that until there is one. Returns none if it
// reaches `limit` or outgrows a schedule, or the effort runs out. A later call carries on from that
// size.
pub fn Search.deepen(edit self, row: Row, limit: Int, edit effort: Effort) -> List<Pass>? {
  while @min_passes < limit and @min_passes <= max_strokes {
    found = complete(
      row,
      [],
      @min_passes,
      @examples,
      edit @suspects,
      edit effort,
    ) catch OutOfEffort(_) {
      return none
    }

    if found is not none { return found }
    @min_passes += 1
  }

  none
}

// Returns a plan of `size` passes that begins with these strokes, or none if there isn't one.
fn complete(
  row: Row,
  begun: [Stroke],
  size: Size,
  examples: [Size],
  edit suspects: [Size],
  edit effort: Effort,
) -> List<Pass>? {
  require begun.size <= size
  decreases size - begun.size

  if begun.size == size { return fitting.fit(row, begun, edit suspects, edit effort) }

  var strokes = useful_strokes(row, begun.size, size, examples, edit effort)
  if begun.size + 1 == size {
    keep_finishers(row, begun, examples, edit strokes, edit effort)
  }

  for stroke in strokes {
    found = complete(row, begun + [stroke], size, examples, edit suspects, edit effort)
    if found is not none { return found }
  }

  none
}

// Returns what pass `k` of `size` could be, smallest shifts first. A shortest plan has no idle
// pass, so its first is from a bed where a loop starts, and its last is to a bed where one ends.
fn useful_strokes(
  row: Row,
  k: Size,
  size: Size,
  examples: [Size],
  edit effort: Effort,
) -> List<Stroke> {
  var strokes = List<Stroke>()
  for from in [Bed.front, :back] {
    if k == 0 and not examples.any(i => row.loops[i].start.bed == from) { continue }
    if k == size - 1 and not examples.any(i => row.loops[i].target.bed != from) { continue }

    effort.spend(2 * Int(row.max_shift) + 1)
    for shift in -Int(row.max_shift)..Int(row.max_shift) + 1 {
      strokes.push(Stroke { shift, from })
    }
  }

  strokes.sort_by(stroke => stroke.shift.abs())
  strokes
}

// Drops the last strokes that would leave some loop short of its target. That's most of them, and
// it's far cheaper to find out here, for all at once, than by fitting each.
fn keep_finishers(
  row: Row,
  begun: [Stroke],
  examples: [Size],
  edit strokes: List<Stroke>,
  edit effort: Effort,
) {
  for i in examples {
    if strokes.is_empty() { return }
    each = row.loops[i]
    found = routes.all_from(row, each.start, begun, edit effort)
    effort.spend(found.size + strokes.size)
    strokes.retain(stroke => found.any(route => can_finish(route[begun.size], stroke, each.target)))
  }
}

fn can_finish(needle: Needle, stroke: Stroke, target: Needle) -> Bool {
  needle == target
    or (needle.bed == stroke.from
      and target.bed != stroke.from
      and needle.position(stroke.shift) == target.position(stroke.shift))
}
