// Why a row is impossible if some of its loops are, even with their layers left out, and why it
// needs as many passes as they do.

part of maze

// `part` has the same machine as the row, and its loops from `first` on, with or without layers.
spec fn is_part(row: Row, part: Row, first: Int) -> Bool {
  part.needle_count == row.needle_count
    and part.max_shift == row.max_shift
    and 0 <= first <= row.loops.size - part.loops.size
    and every i, each in part.loops {
      each == row.loops[first + i] or each == Loop { ..row.loops[first + i], layer: 0 }
    }
}

// Loops and layers only get in each other's way, so a row is impossible if a part of it is.
proof fn part_needs_a_plan(row: Row, part: Row, first: Int) {
  require is_part(row, part, first)

  claim if is_impossible(part) { is_impossible(row) }
}

// The row's first `count` loops would need this many passes, with the bed to themselves.
pub spec fn start_needs(row: Row, count: Int, passes: Int) -> Bool {
  0 <= count <= row.loops.size and needs_at_least(Row { ..row, loops: row.loops[..count] }, passes)
}

// More of the row needs at least as many.
pub proof fn start_needs_no_more(row: Row, fewer: Int, more: Int, count: Int) {
  require start_needs(row, fewer, count), fewer <= more <= row.loops.size

  claim start_needs(row, more, count)
  claim needs_at_least(row, count)

  spec part = Row { ..row, loops: row.loops[..fewer] }
  part_needs_no_more(Row { ..row, loops: row.loops[..more] }, part, count)
}

proof fn part_needs_no_more(row: Row, part: Row, count: Int) {
  require is_part(row, part, 0), needs_at_least(part, count)

  claim needs_at_least(row, count)
}
