// Rows that are one repeat, several times over.

import ./rules { Loop, Needle, Row }

spec fn is_moved(from: Needle, to: Needle, distance: Int) -> Bool {
  to.bed == from.bed and to.index == from.index + distance
}

// Each loop after the first repeat is a copy of the one a repeat before it, this far to the right.
spec fn repeats_at(row: Row, distance: Int) -> Bool {
  0 < row.repeat < row.loops.size and every i in Int(row.repeat)..row.loops.size {
    is_moved(row.loops[i - row.repeat].start, row.loops[i].start, distance)
      and is_moved(row.loops[i - row.repeat].target, row.loops[i].target, distance)
      and row.loops[i].layer == row.loops[i - row.repeat].layer
      and (row.loops[i].slack == row.loops[i - row.repeat].slack or i == row.loops.size - 1)
  }
}

// Returns how many loops one repeat has, or none if the row doesn't really repeat as it says.
pub fn size_of(row: Row) -> Size? {
  claim (result is not none) == any distance: Int { repeats_at(row, distance) }
  claim if result is some(size) { size == row.repeat }

  if not 0 < row.repeat < row.loops.size { return none }
  size = Size(row.repeat)
  distance = Int(row.loops[size].start.index) - Int(row.loops[0].start.index)
  for i in size..row.loops.size {
    (earlier, later) = (row.loops[i - size], row.loops[i])
    if not is_copy(earlier, later, distance) { return none }
    if later.slack != earlier.slack and i + 1 < row.loops.size { return none }
  }

  size
}

// Compares all but the slack.
fn is_copy(earlier: Loop, later: Loop, distance: Int) -> Bool {
  (later.start.bed, later.target.bed, later.layer)
      == (earlier.start.bed, earlier.target.bed, earlier.layer)
    and Int(later.start.index) - Int(earlier.start.index) == distance
    and Int(later.target.index) - Int(earlier.target.index) == distance
}
