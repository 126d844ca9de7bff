// Rows that are one repeat, several times over, so that one repeat's plan may do for them all.

import ./effort { Effort, OutOfEffort }
import ./layers
import ./rules { Loop, Needle, Pass, Row, is_safe, tidy_needles }

spec fn is_moved(from: Needle, to: Needle, distance: Int) -> Bool {
  to.bed == from.bed and to.index == from.index + distance
}

// Loop `i` is a copy of the one a repeat before it, this far to the right.
spec fn follows_suit(row: Row, i: Int, distance: Int) -> Bool {
  row.repeat <= i < row.loops.size
    and is_moved(row.loops[i - row.repeat].start, row.loops[i].start, distance)
    and is_moved(row.loops[i - row.repeat].target, row.loops[i].target, distance)
    and row.loops[i].layer == row.loops[i - row.repeat].layer
    and (row.loops[i].slack == row.loops[i - row.repeat].slack or i == row.loops.size - 1)
}

// So is each loop after the first repeat.
spec fn repeats_at(row: Row, distance: Int) -> Bool {
  0 < row.repeat < row.loops.size
    and every i in Int(row.repeat)..row.loops.size { follows_suit(row, i, distance) }
}

// Returns how many loops one repeat has, or none if the row doesn't really repeat as it says.
pub fn size_of(row: Row) -> Size? {
  claim if result is some(size) {
    size == row.repeat
      and size < row.loops.size
      and repeats_at(row, row.loops[size].start.index - row.loops[0].start.index)
  } else {
    every distance: Int { not repeats_at(row, distance) }
  }

  if not 0 < row.repeat < row.loops.size { return none }
  size = Size(row.repeat)
  distance = Int(row.loops[size].start.index) - Int(row.loops[0].start.index)
  for i in size..row.loops.size {
    (earlier, later) = (row.loops[i - size], row.loops[i])
    if not is_copy(earlier, later, distance) { return none }
    if later.slack != earlier.slack and i + 1 < row.loops.size { return none }
  }

  size
}

// Compares all but the slack.
fn is_copy(earlier: Loop, later: Loop, distance: Int) -> Bool {
  (later.start.bed, later.target.bed, later.layer)
      == (earlier.start.bed, earlier.target.bed, earlier.layer)
    and Int(later.start.index) - Int(earlier.start.index) == distance
    and Int(later.target.index) - Int(earlier.target.index) == distance
}

// Returns a plan in which every repeat makes the transfers that these passes give the one that
// begins at loop `first`. Returns none if that's unsafe, or the effort runs out.
//
// What's safe for one repeat may not be for them all. They can overstretch the yarn between them,
// land on, wrap or plait each other's loops, or run off the end of the bed.
pub fn copy_along(row: Row, first: Size, passes: [Pass], edit effort: Effort) -> List<Pass>? {
  claim if result is some(copied) { is_safe(row, copied) and copied.size <= passes.size }

  {
    copied = try copies(row, first, passes, edit effort)
    if rules.check_safety_ignoring_layers(row, copied)
        and rules.check_safety_in_search(row, copied, edit effort) {
      copied
    } else {
      none
    }
  } catch OutOfEffort(_) {
    none
  }
}

fn copies(row: Row, first: Size, passes: [Pass], edit effort: Effort) -> List<Pass>? {
  size = Size(row.repeat)
  originals = row.loops[first..first + size]

  var layout = originals.map(each => each.start), copied = List<Pass>()
  for pass in passes {
    // This pays to make the pass, and to check it.
    effort.spend_on_layout(2 * row.loops.size)
    next = row.after(layout, pass)

    var needles = List<u16>()
    for i, each in row.loops {
      at = i % size
      if next[at] == layout[at] { continue }
      drift = Int(layout[at].index) - Int(originals[at].start.index)
      needles.push(try u16.of(Int(each.start.index) + drift))
    }

    if not needles.is_empty() {
      copied.push(Pass { shift: pass.shift, from: pass.from, needles: tidy_needles(needles) })
    }

    layout = next
  }

  copied
}
