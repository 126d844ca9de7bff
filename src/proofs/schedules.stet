// Terms for the search's claims, and why it may skip plans that begin or end with an idle pass.

part of schedules

spec fn stroke_of(pass: Pass) -> Stroke { Stroke { shift: pass.shift, from: pass.from } }

spec fn is_on_menus(passes: [Pass], menus: [List<Stroke>]) -> Bool {
  passes.size == menus.size and every k, pass in passes { menus[k].has(stroke_of(pass)) }
}

// A plan that `complete` is asked to look for.
spec fn is_candidate(row: Row, passes: [Pass], begun: [Stroke], menus: [List<Stroke>]) -> Bool {
  is_safe_ignoring_plaits(row, passes) and follows(passes, begun) and is_on_menus(passes, menus)
}

// A plan that's made of the strokes `begun`, and then one of `strokes`.
spec fn ends_with_one_of(row: Row, passes: [Pass], begun: [Stroke], strokes: [Stroke]) -> Bool {
  is_safe_ignoring_plaits(row, passes)
    and follows(passes, begun)
    and passes.size == begun.size + 1
    and strokes.has(stroke_of(passes[begun.size]))
}

// A shortest plan's first pass is from a bed where a loop starts.
proof fn first_pass_is_not_idle(row: Row, passes: List<Pass>) {
  require is_safe_ignoring_plaits(row, passes), passes.size > 0, needs_at_least(row, passes.size)

  claim any each in row.loops { each.start.bed == passes[0].from }

  if every each in row.loops { each.start.bed != passes[0].from } {
    spec rest = passes[1..]
    prove every done in 0..passes.size {
      every each in row.loops {
        place(row, rest, each.start, done) == place(row, passes, each.start, done + 1)
      }
    }

    prove every a in row.loops {
      every b in row.loops {
        net_turn(row, rest, a.start, b.start, rest.size)
          == net_turn(row, passes, a.start, b.start, passes.size)
      }
    } by {
      // A pass that moves no loop turns none.
      idle_start_makes_no_turn(row, passes, a.start, b.start, rest.size)
    }

    // That's a shorter plan, and there's none.
    prove is_safe_ignoring_plaits(row, rest)
  }
}

proof fn idle_start_makes_no_turn(row: Row, passes: [Pass], a: Needle, b: Needle, done: Int) {
  require 0 <= done < passes.size, a.bed != passes[0].from, b.bed != passes[0].from

  claim place(row, passes[1..], a, done) == place(row, passes, a, done + 1)
  claim place(row, passes[1..], b, done) == place(row, passes, b, done + 1)
  claim net_turn(row, passes[1..], a, b, done) == net_turn(row, passes, a, b, done + 1)

  if done > 0 { idle_start_makes_no_turn(row, passes, a, b, done - 1) }
}

// A shortest plan's last pass is to a bed where a loop ends.
proof fn last_pass_is_not_idle(row: Row, passes: List<Pass>) {
  require is_safe_ignoring_plaits(row, passes), passes.size > 0, needs_at_least(row, passes.size)

  claim any each in row.loops { each.target.bed != passes[passes.size - 1].from }

  if every each in row.loops { each.target.bed == passes[passes.size - 1].from } {
    spec rest = passes[..passes.size - 1]
    prove every done in 0..passes.size {
      every each in row.loops {
        place(row, rest, each.start, done) == place(row, passes, each.start, done)
      }
    }

    prove every a in row.loops {
      every b in row.loops {
        net_turn(row, rest, a.start, b.start, rest.size)
          == net_turn(row, passes, a.start, b.start, passes.size)
      }
    }

    // That's a shorter plan, and there's none.
    prove is_safe_ignoring_plaits(row, rest)
  }
}
