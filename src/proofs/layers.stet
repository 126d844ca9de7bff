// Why the check only has to look at each two loops once, and only if their spans overlap.

part of layers

// These are the layouts after no passes, after one, and so on.
spec fn is_replay(row: Row, passes: [Pass], layouts: [List<Needle>]) -> Bool {
  every done in 0..layouts.size {
    layouts[done].size == row.loops.size and every i in 0..row.loops.size {
      layouts[done][i] == place(row, passes, row.loops[i].start, done)
    }
  }
}

spec fn is_span(layouts: [List<Needle>], span: Span) -> Bool {
  every done in 0..layouts.size {
    span.index < layouts[done].size and span.low <= layouts[done][span.index].index <= span.high
  }
}

// Loops `i` and `j` keep their layers.
spec fn lie_well(row: Row, passes: [Pass], i: Int, j: Int) -> Bool {
  0 <= i < row.loops.size
    and 0 <= j < row.loops.size
    and is_allowed(
      row.loops[i],
      row.loops[j],
      net_turn(row, passes, row.loops[i].start, row.loops[j].start, passes.size),
    )
}

proof fn turn_is_mutual(row: Row, passes: [Pass], a: Needle, b: Needle, done: Int) {
  claim net_turn(row, passes, a, b, done) == net_turn(row, passes, b, a, done)
}

proof fn no_turn_together(row: Row, passes: [Pass], a: Needle, done: Int) {
  claim net_turn(row, passes, a, a, done) == 0
}

// A loop that's always on a lower needle than another makes no turn with it.
proof fn no_turn_apart(row: Row, passes: [Pass], a: Needle, b: Needle, done: Int) {
  require 0 <= done <= passes.size
  require every k in 0..=done {
    place(row, passes, a, k).index < place(row, passes, b, k).index
  }

  claim net_turn(row, passes, a, b, done) == 0

  if done > 0 { no_turn_apart(row, passes, a, b, done - 1) }
}

proof fn apart_lie_well(
  row: Row,
  passes: [Pass],
  layouts: [List<Needle>],
  left: Span,
  right: Span,
) {
  require is_safe_ignoring_layers(row, passes),
    layouts.size == passes.size + 1,
    is_replay(row, passes, layouts)
  require is_span(layouts, left), is_span(layouts, right), left.high < right.low

  claim lie_well(row, passes, left.index, right.index)

  no_turn_apart(row, passes, row.loops[left.index].start, row.loops[right.index].start, passes.size)
}

proof fn every_pair_is_covered(row: Row, passes: [Pass], spans: [Span]) {
  require every i in 0..row.loops.size {
    any span in spans { span.index == i }
  }

  require every p in 0..spans.size {
    every q in p..spans.size { lie_well(row, passes, spans[p].index, spans[q].index) }
  }

  claim pairs_keep_layers(row, passes)

  prove every i in 0..row.loops.size {
    every j in 0..row.loops.size { lie_well(row, passes, i, j) }
  } by {
    // Two loops turn alike whichever is seen from the other, so each pair is only compared once.
    turn_is_mutual(row, passes, row.loops[i].start, row.loops[j].start, passes.size)
  }
}
