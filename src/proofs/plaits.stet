// Why the check for plaits only has to look at loops whose spans overlap.

part of layers

// These are all the layouts of passes that the bed can make.
spec fn is_whole_replay(row: Row, passes: [Pass], layouts: [List<Needle>]) -> Bool {
  layouts.size == passes.size + 1
    and is_replay(row, passes, layouts)
    and every pass in passes { pass.shift.abs() <= row.max_shift }
}

// Loops `i` and `j` could be plaited, and cross at least this many times.
spec fn crosses(row: Row, passes: [Pass], i: Int, j: Int, times: Int) -> Bool {
  0 <= i < row.loops.size
    and 0 <= j < row.loops.size
    and can_be_plaited(row.loops[i], row.loops[j])
    and crossings(row, passes, row.loops[i].start, row.loops[j].start, passes.size) >= times
}

proof fn only_near_loops_plait(
  row: Row,
  passes: [Pass],
  layouts: [List<Needle>],
  spans: [Span],
  at: Int,
  near: [Span],
) {
  require is_whole_replay(row, passes, layouts), 0 <= at < spans.size
  require every span in spans { is_span(layouts, span) }
  require every span in near { span.index < row.loops.size }
  require every i in 0..row.loops.size {
    any span in spans { span.index == i }
  }

  require every q in 0..spans.size {
    if q != at and spans[q].low <= spans[at].high and spans[at].low <= spans[q].high {
      near.has(spans[q])
    }
  }

  require every b in near {
    every c in near {
      not is_plait(row, passes, row.loops[spans[at].index], row.loops[b.index], row.loops[c.index])
    }
  }

  claim not is_in_plait(row, passes, row.loops[spans[at].index])

  // A loop that's always on a lower needle than another never crosses it.
  prove every j in 0..row.loops.size {
    if crosses(row, passes, spans[at].index, j, 1) {
      any span in near { span.index == j }
    }
  }
}
