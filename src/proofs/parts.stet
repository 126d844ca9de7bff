// Why a row is impossible if some of its loops are, even with their layers left out.

part of maze

// `part` has the same machine as the row, and its loops from `first` on, with or without layers.
spec fn is_part(row: Row, part: Row, first: Int) -> Bool {
  part.needle_count == row.needle_count
    and part.max_shift == row.max_shift
    and 0 <= first <= row.loops.size - part.loops.size
    and every i, each in part.loops {
      each == row.loops[first + i] or each == Loop { ..row.loops[first + i], layer: 0 }
    }
}

// Loops and layers only get in each other's way, so a row is impossible if a part of it is.
proof fn part_needs_a_plan(row: Row, part: Row, first: Int) {
  require is_part(row, part, first)

  claim if is_impossible(part) { is_impossible(row) }
}
