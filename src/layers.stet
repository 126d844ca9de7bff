// What the layers ask of a plan, and the check of that. plaits.stet has the rule for three loops.
//
// Seen from one loop, another is to its left, in front, to its right or behind. A *turn* counts the
// quarter turns in that order, less those in the other. It's the same from either loop's side.

part plaits, proofs/layers, proofs/plaits

import ./effort { Effort }
import ./rules { Loop, Needle, Pass, Row, Shift, place, is_safe_ignoring_layers }

// Returns the turn that two loops make as the beds slide from lined up to `shift`. It's the one on
// the front bed that goes by in front.
pub fn slide_turn(a: Needle, b: Needle, shift: Shift) -> Int {
  if a.bed == b.bed { return 0 }
  lead = if a.bed is :front { Int(a.index) - Int(b.index) } else { Int(b.index) - Int(a.index) }
  (lead - shift).sign() - lead.sign()
}

// Returns the turn that two loops make in a pass, which takes them to `next_a` and `next_b`. A
// transfer makes none. Sliding back undoes a turn, so we can count as if the beds were lined up
// between passes, and then each pass's turn is its own.
pub fn pass_turn(a: Needle, b: Needle, shift: Shift, next_a: Needle, next_b: Needle) -> Int {
  slide_turn(a, b, shift) - slide_turn(next_a, next_b, shift)
}

// The net turn of the loops that began on `a` and `b`, if the beds are lined up after `done`
// passes.
pub spec fn net_turn(row: Row, passes: [Pass], a: Needle, b: Needle, done: Int) -> Int {
  claim result.abs() <= 4 * max(done, 0)

  if not 0 < done <= passes.size { return 0 }
  earlier = net_turn(row, passes, a, b, done - 1)
  shift = Shift.of(passes[done - 1].shift) else return earlier
  earlier + pass_turn(
    place(row, passes, a, done - 1),
    place(row, passes, b, done - 1),
    shift,
    place(row, passes, a, done),
    place(row, passes, b, done),
  )
}

// With this net turn, `a` goes by `b` in front if they change sides, and ends in front of it if
// they're stacked.
spec fn leads(a: Loop, b: Loop, turn: Int) -> Bool {
  (if a.start.index < b.start.index and a.target.index > b.target.index { turn == 2 } else { true })
    and (if a.start.index > b.start.index and a.target.index < b.target.index {
      turn == -2
    } else {
      true
    })
    and if a.start != b.start and a.target == b.target {
      // From the left it's a quarter turn to the front, and from behind it's a half, either way.
      if a.start.index != b.start.index {
        turn == if a.start.index < b.start.index { 1 } else { -1 }
      } else {
        turn.abs() == if a.start.bed is :front { 0 } else { 2 }
      }
    } else {
      true
    }
}

// Two loops that end with this net turn keep the rules for wraps, cables and stacks.
pub spec fn is_allowed(a: Loop, b: Loop, turn: Int) -> Bool {
  (a.layer == 0 and b.layer == 0 or turn.abs() <= 2)
    and (not 0 < a.layer < b.layer or leads(a, b, turn))
    and (not 0 < b.layer < a.layer or leads(b, a, turn))
}

// Every two loops keep those rules.
pub spec fn pairs_keep_layers(row: Row, passes: [Pass]) -> Bool {
  every a in row.loops {
    every b in row.loops {
      is_allowed(a, b, net_turn(row, passes, a.start, b.start, passes.size))
    }
  }
}

// Returns whether two loops may end with this net turn.
pub fn allows(a: Loop, b: Loop, turn: Int) -> Bool {
  claim result == is_allowed(a, b, turn)

  if a.layer == 0 and b.layer == 0 { return true }
  if not -2 <= turn <= 2 { return false }
  if a.layer == 0 or b.layer == 0 or a.layer == b.layer or a.start == b.start { return true }

  (near, far) = if a.layer < b.layer { (a, b) } else { (b, a) }
  before = (Int(near.start.index) - Int(far.start.index)).sign()
  after = (Int(near.target.index) - Int(far.target.index)).sign()
  if near.target == far.target and before == 0 and near.start.bed is :back {
    return turn.abs() == 2
  }

  is_cable = before != 0 and after == -before
  not (is_cable or near.target == far.target) or turn == after - before
}

// Loop `index` is never outside the needles `low..=high`, on either bed. Two loops whose spans
// don't overlap make no turn, so a wide row has few pairs to look at.
data Span { index: Size, low: u16, high: u16 }

// Returns where the loops are before each pass, and after the last.
fn replay(row: Row, passes: [Pass]) -> List<List<Needle>> {
  claim result.size == passes.size + 1 and is_replay(row, passes, result)

  var layouts: List<List<Needle>> = [row.starts()]
  for done, pass in passes {
    invariant layouts.size == done + 1 and is_replay(row, passes, layouts)

    layouts.push(row.after(layouts[done], pass))
  }

  layouts
}

// Returns each loop's span, in the order of their left ends.
fn spans_of(layouts: [List<Needle>]) -> List<Span> {
  proved require layouts.size > 0, every layout in layouts { layout.size == layouts[0].size }
  claim every span in result { is_span(layouts, span) }
  claim every i in 0..layouts[0].size {
    any span in result { span.index == i }
  }

  claim every q in 0..result.size {
    every p in 0..q { result[p].low <= result[q].low }
  }

  var spans = List.filled_by(layouts[0].size, i => span_of(layouts, i))
  spans.sort_by_int(span => Int(span.low))
  spans
}

fn span_of(layouts: [List<Needle>], index: Size) -> Span {
  proved require layouts.size > 0, every layout in layouts { index < layout.size }
  claim result.index == index and is_span(layouts, result)

  var low = layouts[0][index].index, high = low
  for layout in layouts {
    (low, high) = (min(low, layout[index].index), max(high, layout[index].index))
  }

  Span { index, low, high }
}

// Returns where the spans end that come after the one at `at`, and overlap it.
fn overlap_end(spans: [Span], at: Size) -> Size {
  require at < spans.size

  claim if (every q in 0..spans.size {
    every p in 0..q { spans[p].low <= spans[q].low }
  }) and spans[at].low <= spans[at].high {
    at < result <= spans.size and every q in result..spans.size { spans[q].low > spans[at].high }
  }

  spans.partition_point(other => other.low <= spans[at].high)
}

fn turn_between(layouts: [List<Needle>], passes: [Pass], i: Size, j: Size) -> Int {
  claim every row: Row {
    if is_replay(row, passes, layouts)
        and layouts.size == passes.size + 1
        and i < row.loops.size
        and j < row.loops.size {
      result == net_turn(row, passes, row.loops[i].start, row.loops[j].start, passes.size)
    }
  }

  var turn = 0
  for k, pass in passes {
    invariant turn.abs() <= 4 * k
    invariant every row: Row {
      if is_replay(row, passes, layouts)
          and layouts.size == passes.size + 1
          and i < row.loops.size
          and j < row.loops.size {
        turn == net_turn(row, passes, row.loops[i].start, row.loops[j].start, k)
      }
    }

    turn += pass_turn(
      layouts[k][i],
      layouts[k][j],
      pass.shift,
      layouts[k + 1][i],
      layouts[k + 1][j],
    )
  }

  turn
}

// Returns whether each two loops keep their layers, in passes that shape the row. It doesn't look
// for plaits.
pub fn check_pairs(row: Row, passes: [Pass]) -> Bool {
  proved require is_safe_ignoring_layers(row, passes)
  claim result == pairs_keep_layers(row, passes)

  if not row.has_layers() { return true }
  layouts = replay(row, passes)
  spans = spans_of(layouts)
  for at, span in spans {
    invariant every p in 0..at {
      every q in p..spans.size { lie_well(row, passes, spans[p].index, spans[q].index) }
    }

    end = overlap_end(spans, at)
    for next in at + 1..end {
      invariant every q in at + 1..next { lie_well(row, passes, span.index, spans[q].index) }

      other = spans[next]
      turn = turn_between(layouts, passes, span.index, other.index)
      if not allows(row.loops[span.index], row.loops[other.index], turn) { return false }
    }

    prove every q in at..spans.size { lie_well(row, passes, span.index, spans[q].index) } by {
      if q >= end { apart_lie_well(row, passes, layouts, span, spans[q]) }
      no_turn_together(row, passes, row.loops[span.index].start, passes.size)
    }
  }

  proof every_pair_is_covered(row, passes, spans)
  true
}

// Pays for a replay, and for following each two loops that may meet. On a wide row, that can be far
// more work than it took to find the passes.
pub fn pay_to_follow(row: Row, passes: [Pass], edit effort: Effort) {
  for _ in 0..=passes.size { effort.spend_on_layout(row.loops.size) }
  spans = spans_of(replay(row, passes))
  for at in 0..spans.size {
    effort.spend((overlap_end(spans, at) - at) * (1 + passes.size))
  }
}

// Returns each two loops that make a net turn, if either has a layer, along with that turn.
pub fn turns(row: Row, passes: [Pass], edit effort: Effort) -> List<(Size, Size, Int)> {
  pay_to_follow(row, passes, edit effort)
  layouts = replay(row, passes)
  spans = spans_of(layouts)

  var found = List<(Size, Size, Int)>()
  for at, span in spans {
    for other in spans[at + 1..overlap_end(spans, at)] {
      if row.loops[span.index].layer == 0 and row.loops[other.index].layer == 0 { continue }
      turn = turn_between(layouts, passes, span.index, other.index)
      if turn == 0 { continue }

      // This is about the bytes that it takes to keep one, here and in a Map.
      effort.spend(100)
      found.push((span.index, other.index, turn))
    }
  }

  found
}
