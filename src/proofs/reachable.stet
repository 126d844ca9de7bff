// Why a run of loops has a plan if the maze gets to its targets: each move is a safe pass of one
// needle, so some passes lead to each layout that it has seen.

part of maze

// The move transfers one of the layout's needles, at a shift where the yarn reaches.
spec fn is_safe_move(row: Row, layout: [Needle], move: Move) -> Bool {
  any i in 0..layout.size {
    layout[i] == move.needle
      and can_move(row, layout, move.shift, i)
      and is_move(row, layout, move.shift, i, move.layout)
  }
}

// The passes are safe so far, and leave the loops in this layout.
spec fn leads_to(row: Row, passes: [Pass], layout: [Needle]) -> Bool {
  (every k, pass in passes {
    is_possible(row, pass) and yarn_holds(row, passes, k, pass.shift)
  })
    and is_at(row, passes, passes.size, layout)
    and every needle in layout { needle.index < row.needle_count }
}

// Fewer than `limit` passes lead to this layout. The limit shows that a list could hold them.
spec fn is_reachable(row: Row, layout: [Needle], limit: Int) -> Bool {
  any passes: List<Pass> { passes.size < limit and leads_to(row, passes, layout) }
}

proof fn start_is_reachable(row: Row, layout: [Needle]) {
  claim if has_sound_ends(row) and layout == row.starts() { is_reachable(row, layout, 1) }
}

proof fn move_is_reachable(row: Row, layout: [Needle], move: Move, limit: Int) {
  require limit < 1 << 48

  claim if is_reachable(row, layout, limit) and is_safe_move(row, layout, move) {
    is_reachable(row, move.layout, limit + 1)
  }

  prove every passes: List<Pass> {
    if passes.size < limit and leads_to(row, passes, layout) and is_safe_move(row, layout, move) {
      is_reachable(row, move.layout, limit + 1)
    }
  } by {
    spec last = Pass { shift: move.shift, from: move.needle.bed, needles: [move.needle.index] }
    spec longer = passes + [last]
    prove every done in 0..passes.size + 1 {
      every each in row.loops {
        place(row, longer, each.start, done) == place(row, passes, each.start, done)
      }
    }

    prove leads_to(row, longer, move.layout)
  }
}

proof fn reachable_targets_have_a_plan(row: Row, layout: [Needle], limit: Int) {
  claim if has_sound_ends(row) and layout == row.targets() and is_reachable(row, layout, limit) {
    row.has_layers() or not is_impossible(row)
  }
}
