// Why the check for plaits only has to look at loops whose spans overlap.

part of layers

// These are all the layouts of passes that the bed can make.
spec fn is_whole_replay(row: Row, passes: [Pass], layouts: [List<Needle>]) -> Bool {
  layouts.size == passes.size + 1
    and is_replay(row, passes, layouts)
    and every pass in passes { pass.shift.abs() <= row.max_shift }
}

// Loops `i` and `j` could be plaited, and cross at least this many times.
spec fn crosses(row: Row, passes: [Pass], i: Int, j: Int, times: Int) -> Bool {
  0 <= i < row.loops.size
    and 0 <= j < row.loops.size
    and can_be_plaited(row.loops[i], row.loops[j])
    and crossings(row, passes, row.loops[i].start, row.loops[j].start, passes.size) >= times
}

// A loop that's always on a lower needle than another never crosses it.
proof fn no_crossing_apart(row: Row, passes: [Pass], a: Needle, b: Needle, done: Int) {
  require 0 <= done <= passes.size
  require every k in 0..=done {
    place(row, passes, a, k).index < place(row, passes, b, k).index
  }

  claim crossings(row, passes, a, b, done) == 0 and crossings(row, passes, b, a, done) == 0

  if done > 0 { no_crossing_apart(row, passes, a, b, done - 1) }
}

proof fn apart_never_cross(
  row: Row,
  passes: [Pass],
  layouts: [List<Needle>],
  left: Span,
  right: Span,
) {
  require is_whole_replay(row, passes, layouts)
  require is_span(layouts, left), is_span(layouts, right), left.high < right.low

  claim not crosses(row, passes, left.index, right.index, 1)
  claim not crosses(row, passes, right.index, left.index, 1)

  no_crossing_apart(
    row,
    passes,
    row.loops[left.index].start,
    row.loops[right.index].start,
    passes.size,
  )
}

proof fn only_near_loops_plait(
  row: Row,
  passes: [Pass],
  layouts: [List<Needle>],
  spans: [Span],
  at: Int,
  near: [Span],
) {
  require is_whole_replay(row, passes, layouts), 0 <= at < spans.size
  require every span in spans { is_span(layouts, span) }
  require every span in near { span.index < row.loops.size }
  require every i in 0..row.loops.size {
    any span in spans { span.index == i }
  }

  require every q in 0..spans.size {
    if q != at and spans[q].low <= spans[at].high and spans[at].low <= spans[q].high {
      near.has(spans[q])
    }
  }

  require every b in near {
    every c in near {
      not is_plait(row, passes, row.loops[spans[at].index], row.loops[b.index], row.loops[c.index])
    }
  }

  claim not is_in_plait(row, passes, row.loops[spans[at].index])

  prove every span in spans {
    if crosses(row, passes, spans[at].index, span.index, 1) { near.has(span) }
  } by {
    if span.high < spans[at].low { apart_never_cross(row, passes, layouts, span, spans[at]) }
    if spans[at].high < span.low { apart_never_cross(row, passes, layouts, spans[at], span) }
  }

  prove every j in 0..row.loops.size {
    if crosses(row, passes, spans[at].index, j, 1) {
      any span in near { span.index == j }
    }
  }
}
