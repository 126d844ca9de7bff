// When three loops are plaited, and the check that none are.
//
// Seen from above, three loops that aren't all on one bed make a triangle, and no slide can turn it
// over. A slide can only change which of them is in the middle, from left to right, and we call
// that a *swing*. Two swings in a row, with the triangle the same way round, can be pulled into
// one, or into none if the second undoes the first. Each crossing makes one swing at most. So loops
// that can be pulled until each two cross once at most are left with three swings at most, and the
// converse holds too if no two of them are wrapped.

part of layers

// The middle loop changes from one to another, of the three that are numbered from 0.
data Swing { from: Int, to: Int, is_clockwise: Bool }

// Of two loops that face each other, the front one counts as being on the left.
fn is_left_of(a: Needle, b: Needle, shift: Shift) -> Bool {
  2 * a.position(shift) + Int(a.bed is :back) < 2 * b.position(shift) + Int(b.bed is :back)
}

fn middle_of(a: Needle, b: Needle, c: Needle, shift: Shift) -> Int {
  if is_left_of(b, a, shift) == is_left_of(a, c, shift) { return 0 }
  if is_left_of(a, b, shift) == is_left_of(b, c, shift) { 1 } else { 2 }
}

// Returns the swing that three loops make in a slide. It's from a loop to itself if they make none.
fn slide_swing(a: Needle, b: Needle, c: Needle, from: Shift, to: Shift) -> Swing {
  // Going round clockwise, the side that lies along a bed runs leftward if that's the front one.
  (first, second) = if a.bed == b.bed { (a, b) } else if b.bed == c.bed { (b, c) } else { (c, a) }
  is_clockwise = (first.index > second.index) == (first.bed is :front)
  Swing { from: middle_of(a, b, c, from), to: middle_of(a, b, c, to), is_clockwise }
}

// The bed's shift for pass `k`. It's 0 before the first pass and after the last.
spec fn shift_at(passes: [Pass], k: Int) -> Shift {
  if 0 <= k < passes.size { Shift.of(passes[k].shift) else 0 } else { 0 }
}

// The swings that are left of a plan's first few slides, once the loops that began on `a`, `b` and
// `c` are pulled tight. There's a slide before each pass, and one that lines the beds up.
spec fn swings(row: Row, passes: [Pass], a: Needle, b: Needle, c: Needle, slides: Int) -> [Swing] {
  if not 0 < slides <= passes.size + 1 { return [] }
  k = slides - 1
  earlier = swings(row, passes, a, b, c, k)
  swing = slide_swing(
    place(row, passes, a, k),
    place(row, passes, b, k),
    place(row, passes, c, k),
    shift_at(passes, k - 1),
    shift_at(passes, k),
  )

  if swing.from == swing.to { return earlier }
  last = earlier.last() else return [swing]
  if last.is_clockwise != swing.is_clockwise { return earlier + [swing] }
  rest = earlier[..earlier.size - 1]
  if last.from == swing.to { rest } else { rest + [Swing { ..last, to: swing.to }] }
}

// How often the loops that began on `a` and `b` change sides in the first `done` passes, if the
// beds are lined up between them.
spec fn crossings(row: Row, passes: [Pass], a: Needle, b: Needle, done: Int) -> Int {
  claim 0 <= result <= max(done, 0)

  if not 0 < done <= passes.size { return 0 }
  before = is_left_of(place(row, passes, a, done - 1), place(row, passes, b, done - 1), 0)
  after = is_left_of(place(row, passes, a, done), place(row, passes, b, done), 0)
  crossings(row, passes, a, b, done - 1) + Int(before != after)
}

// The rule is only for loops that have layers, and different needle numbers at each end.
fn can_be_plaited(a: Loop, b: Loop) -> Bool {
  a.layer > 0
    and b.layer > 0
    and a.start.index != b.start.index
    and a.target.index != b.target.index
}

// In any plait, two loops cross more than once, and the third crosses one of them. Here the two are
// `a` and `b`, and `c` crosses `a`.
spec fn is_plait(row: Row, passes: [Pass], a: Loop, b: Loop, c: Loop) -> Bool {
  can_be_plaited(a, b)
    and can_be_plaited(a, c)
    and can_be_plaited(b, c)
    and crossings(row, passes, a.start, b.start, passes.size) > 1
    and crossings(row, passes, a.start, c.start, passes.size) > 0
    and swings(row, passes, a.start, b.start, c.start, passes.size + 1).size > 3
}

// The passes leave some three loops plaited. This only means that for passes that leave no wrap.
pub spec fn has_plait(row: Row, passes: [Pass]) -> Bool {
  any a in row.loops { is_in_plait(row, passes, a) }
}

spec fn is_in_plait(row: Row, passes: [Pass], a: Loop) -> Bool {
  any b in row.loops {
    any c in row.loops { is_plait(row, passes, a, b, c) }
  }
}

fn count_swings(
  row: Row,
  passes: [Pass],
  layouts: [List<Needle>],
  i: Size,
  j: Size,
  k: Size,
) -> Size {
  proved require is_whole_replay(row, passes, layouts), max(i, max(j, k)) < row.loops.size
  spec a = row.loops[i].start
  spec b = row.loops[j].start
  spec c = row.loops[k].start
  claim result == swings(row, passes, a, b, c, passes.size + 1).size

  var left = List<Swing>(), from: Shift = 0
  for done, layout in layouts {
    invariant from == shift_at(passes, done - 1) and left == swings(row, passes, a, b, c, done)

    to: Shift = if done < passes.size { passes[done].shift } else { 0 }
    var swing = slide_swing(layout[i], layout[j], layout[k], from, to)
    from = to
    if swing.from == swing.to { continue }
    if left.last() is some(last) and last.is_clockwise == swing.is_clockwise {
      swing.from = last.from
      left.truncate(left.size - 1)
    }

    if swing.from != swing.to { left.push(swing) }
  }

  left.size
}

fn count_crossings(row: Row, passes: [Pass], layouts: [List<Needle>], i: Size, j: Size) -> Int {
  proved require is_whole_replay(row, passes, layouts), max(i, j) < row.loops.size
  claim result == crossings(row, passes, row.loops[i].start, row.loops[j].start, passes.size)

  var count = 0, was_left = is_left_of(layouts[0][i], layouts[0][j], 0)
  for k in 0..passes.size {
    // The count so far is that of the first `k` passes.
    invariant count == crossings(row, passes, row.loops[i].start, row.loops[j].start, k)
    invariant was_left == is_left_of(layouts[k][i], layouts[k][j], 0)

    is_left = is_left_of(layouts[k + 1][i], layouts[k + 1][j], 0)
    count += Int(is_left != was_left)
    was_left = is_left
  }

  count
}

// Returns whether loop `i` is the `a` of a plait, if it crosses no loops but those that are `near`.
fn check_around<E>(
  row: Row,
  passes: [Pass],
  layouts: [List<Needle>],
  i: Size,
  near: [Span],
  pay: fn(Int) fails E,
) -> Bool fails E {
  proved require is_whole_replay(row, passes, layouts), i < row.loops.size
  proved require every span in near { span.index < row.loops.size }
  claim if succeeds and result { is_in_plait(row, passes, row.loops[i]) }
  claim if succeeds and not result {
    every b in near {
      every c in near {
        not is_plait(row, passes, row.loops[i], row.loops[b.index], row.loops[c.index])
      }
    }
  }

  var crossed = List<Size>(), recrossed = List<Size>()
  for done, span in near {
    invariant every j in crossed { crosses(row, passes, i, j, 1) }
    invariant every j in recrossed { crosses(row, passes, i, j, 2) }
    invariant every seen in near[..done] {
      (not crosses(row, passes, i, seen.index, 1) or crossed.has(seen.index))
        and (not crosses(row, passes, i, seen.index, 2) or recrossed.has(seen.index))
    }

    if not can_be_plaited(row.loops[i], row.loops[span.index]) { continue }
    pay(1 + passes.size)
    count = count_crossings(row, passes, layouts, i, span.index)
    if count > 0 { crossed.push(span.index) }
    if count > 1 { recrossed.push(span.index) }
  }

  for p, j in recrossed {
    invariant every b in recrossed[..p] {
      every c in crossed {
        not is_plait(row, passes, row.loops[i], row.loops[b], row.loops[c])
      }
    }

    for q, k in crossed {
      invariant every c in crossed[..q] {
        not is_plait(row, passes, row.loops[i], row.loops[j], row.loops[c])
      }

      pay(1 + passes.size)
      if can_be_plaited(row.loops[j], row.loops[k])
          and count_swings(row, passes, layouts, i, j, k) > 3 {
        return true
      }
    }
  }

  false
}

// Returns whether passes that shape the row leave a plait. How much work that takes only shows as
// it goes, so it calls `pay` with the steps that it's about to take.
pub fn check_for_plait<E>(row: Row, passes: [Pass], pay: fn(Int) fails E) -> Bool fails E {
  proved require is_safe_ignoring_layers(row, passes)
  claim if succeeds { result == has_plait(row, passes) }

  if not row.has_layers() { return false }
  layouts = replay(row, passes)
  spans = spans_of(layouts)

  // The spans so far that reach the one at `at`.
  var open = List<Span>()
  for at, span in spans {
    invariant every p in 0..at { not is_in_plait(row, passes, row.loops[spans[p].index]) }
    invariant every earlier in open { is_span(layouts, earlier) }
    invariant every p in 0..at {
      if at < spans.size and spans[p].high >= spans[at].low { open.has(spans[p]) }
    }

    open.retain(earlier => earlier.high >= span.low)
    end = overlap_end(spans, at)
    near = open[..] + spans[at + 1..end]
    prove every q in 0..spans.size {
      if q != at and spans[q].low <= span.high and span.low <= spans[q].high { near.has(spans[q]) }
    }

    if check_around(row, passes, layouts, span.index, near, pay) { return true }
    proof only_near_loops_plait(row, passes, layouts, spans, at, near)
    open.push(span)
  }

  false
}
