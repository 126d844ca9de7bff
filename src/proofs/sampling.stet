// Why a row needs as many passes as a sample of it does.

part of sampling

// The row's first `count` loops would need this many passes, with the bed to themselves.
spec fn sample_needs(row: Row, count: Int, passes: Int) -> Bool {
  0 <= count <= row.loops.size and needs_at_least(Row { ..row, loops: row.loops[..count] }, passes)
}

// More of the row needs at least as many, and so does all of it.
proof fn larger_sample_needs_as_many(row: Row, fewer: Int, more: Int, passes: Int) {
  require sample_needs(row, fewer, passes), fewer <= more <= row.loops.size

  claim sample_needs(row, more, passes)
  claim needs_at_least(row, passes)

  row_needs_as_many(Row { ..row, loops: row.loops[..more] }, fewer, passes)
}

proof fn row_needs_as_many(row: Row, count: Int, passes: Int) {
  require sample_needs(row, count, passes)

  claim needs_at_least(row, passes)
}
