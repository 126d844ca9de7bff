// Shows that a row is impossible, by listing every layout that some run of its loops can get into.
// Loops only get in each other's way, so if a few of them can't be placed, the whole row can't.

part knots, proofs/knots, proofs/maze, proofs/parts, proofs/reachable

import ./effort { Effort }
import ./layers { is_allowed, net_turn, pass_turn }
import ./obstacles { LoopPair, has_no_stuck_run_below, is_at_fault }
import ./rules {
  Loop, Needle, Pass, Row, Shift, has_sound_ends, is_impossible, is_safe_ignoring_plaits,
  is_possible, needs_at_least, place, reaches, is_safe_ignoring_layers, yarn_holds,
}

pub type Finding =
  // The loops from the first to the second can't all reach their targets and keep their layers.
  | stuck(LoopPair)
  // A plan for the whole row, which is probably a long one, and may be plaited.
  | solved(List<Pass>)
  | undecided

// Explores each single loop, then each two neighbors, and so on up to the whole row. The row must
// have no obstacle.
pub fn explore(row: Row, edit effort: Effort) -> Finding {
  claim if result is :stuck(run) { is_impossible(row) and is_at_fault(row, :stuck(run)) }
  claim if result is :stuck(run) and has_sound_ends(row) {
    has_no_stuck_run_below(row, run.second - run.first + 1)
  }

  for size in 1..=row.loops.size {
    // Shorter runs come first, so one that's stuck needs both of its ends.
    invariant if has_sound_ends(row) { has_no_stuck_run_below(row, size) }

    for first in 0..row.loops.size - size + 1 {
      invariant if has_sound_ends(row) {
        every earlier in 0..first {
          not is_impossible(Row { ..row, loops: row.loops[earlier..earlier + size] })
        }
      }

      part = Row {
        needle_count: row.needle_count,
        max_shift: row.max_shift,
        loops: copy row.loops[first..first + size],
        repeat: row.repeat,
      }

      found = (if part.has_layers() {
        untangle(part, edit effort)
      } else {
        solve(part, edit effort)
      }) catch _ {
        return :undecided
      }

      prove if is_impossible(part) { is_impossible(row) } by { part_needs_a_plan(row, part, first) }

      passes = found else return :stuck(LoopPair { first, second: first + size - 1 })
      if size == row.loops.size { return :solved(passes) }
    }
  }

  :undecided
}

// Returns a run of loops that would be stuck even if the row had no layers.
pub fn find_stuck_without_layers(row: Row, edit effort: Effort) -> LoopPair? {
  claim if result is some(run) { is_impossible(row) and is_at_fault(row, :stuck(run)) }
  claim if result is some(run) and has_sound_ends(row) {
    is_at_fault(row.without_layers(), :stuck(run))
      and has_no_stuck_run_below(row.without_layers(), run.second - run.first + 1)
  }

  bare = row.without_layers()
  :stuck(run) = explore(bare, edit effort) else return none

  proof part_needs_a_plan(row, bare, 0)
  proof part_needs_a_plan(
    Row { ..row, loops: row.loops[run.first..run.second + 1] },
    Row { ..bare, loops: bare.loops[run.first..run.second + 1] },
    0,
  )
  run
}

// One needle's loops are transferred. A pass can always be made as several of these.
data Move { shift: Shift, needle: Needle, layout: List<Needle> }

// How a layout was first reached, from the one at the position `parent`.
data Origin { parent: Size, shift: Shift, needle: Needle }

// Returns a plan for a row that has no layers, or none if it's impossible.
fn solve(row: Row, edit effort: Effort) -> List<Pass>? {
  proved require not row.has_layers()
  claim if succeeds and result is none { is_impossible(row) }
  claim if succeeds and result is not none and has_sound_ends(row) { not is_impossible(row) }

  effort.spend_on_layout(row.loops.size)
  targets = row.targets()
  var seen = Map<List<Needle>, Origin?>(), open = Heap<(Int, Size)>()
  seen[row.starts()] = none
  open.push((0, 0), (a, b) => a < b)
  proof start_is_reachable(row, row.starts())

  // The closest layouts come first, so that an easy row is soon done with.
  while open.pop((a, b) => a < b) is some((_, parent)) {
    // Some safe passes lead to each layout that's been seen.
    invariant if has_sound_ends(row) {
      every layout, _ in seen { is_reachable(row, layout, seen.size) }
    }

    spec here = if parent < seen.size { seen.key_at(parent) } else { targets }
    spec depth = seen.size
    if seen.key_at(parent) == targets {
      proof reachable_targets_have_a_plan(row, here, depth)
      return retrace(seen, parent)
    }

    for move in moves(row, seen.key_at(parent), edit effort) {
      invariant seen.size >= depth
      invariant if has_sound_ends(row) {
        every layout, _ in seen { is_reachable(row, layout, seen.size) }
      }

      if seen.has(move.layout) { continue }
      effort.spend_on_layout(targets.size)
      open.push((distance(move.layout, targets), seen.size), (a, b) => a < b)
      seen[move.layout] = Origin { parent, shift: move.shift, needle: move.needle }
      proof move_is_reachable(row, here, move, depth)
    }
  }

  if not is_dead_end(row, Set.of(seen.keys()), edit effort) { panic("the search missed a layout") }
  none
}

fn distance(layout: [Needle], targets: [Needle]) -> Int {
  var total = 0
  for i, needle in layout {
    total += 2 * (Int(needle.index) - Int(targets[i].index)).abs()
      + Int(needle.bed != targets[i].bed)
  }

  total
}

// Returns the passes that lead to a layout, joining the moves that can share one.
fn retrace<State: Key>(seen: Map<State, Origin?>, end: Size) -> List<Pass> {
  var steps = List<Origin>(), at = end
  while seen.value_at(at) is some(origin) {
    steps.push(origin)
    at = origin.parent
  }

  steps.reverse()
  steps.chunks_by(step => (step.shift, step.needle.bed)).map(run => Pass {
    shift: run[0].shift,
    from: run[0].needle.bed,
    needles: run.map(step => step.needle.index).sorted(),
  })
}

// Returns each move that neither overstretches the yarn nor makes an unwanted stack.
fn moves(row: Row, layout: [Needle], edit effort: Effort) -> List<Move> {
  require layout.size == row.loops.size

  claim if succeeds {
    every shift in -Int(row.max_shift)..Int(row.max_shift) + 1 {
      every i in 0..layout.size { lists_move(row, layout, shift, i, result) }
    }
  }

  claim if succeeds {
    every move in result { is_safe_move(row, layout, move) }
  }

  var found = List<Move>()
  for shift in -Int(row.max_shift)..Int(row.max_shift) + 1 {
    effort.spend(layout.size)
    if row.find_overstretch(layout, shift) is not none { continue }
    for i, needle in layout {
      invariant every j in 0..i { lists_move(row, layout, shift, j, found) }

      // The prover can find this by itself, but only by a long search.
      invariant every move in found { is_safe_move(row, layout, move) }

      effort.spend(10 + 4 * layout.size)
      across = row.facing(needle, shift) else continue
      if is_blocked(row, layout, i, across) { continue }
      found.push(Move {
        shift,
        needle,
        layout: layout.map(each => if each == needle { across } else { each }),
      })
    }
  }

  found
}

// Returns whether a needle holds a loop that loop `i` mustn't be stacked with.
fn is_blocked(row: Row, layout: [Needle], i: Size, needle: Needle) -> Bool {
  for j, other in layout {
    if other == needle and row.loops[j].target != row.loops[i].target { return true }
  }

  false
}

// Returns whether these layouts include the start but not the goal, and no move leads out of them.
fn is_dead_end(row: Row, layouts: Set<List<Needle>>, edit effort: Effort) -> Bool {
  claim if succeeds and result { is_impossible(row) }

  if not layouts.has(row.starts()) or layouts.has(row.targets()) { return false }
  all = layouts.keys()
  for done, layout in all {
    invariant every earlier in all[..done] { is_enclosed(row, earlier, all) }

    if not moves(row, layout, edit effort).all(move => layouts.has(move.layout)) { return false }
  }

  prove every passes: List<Pass> { not is_safe_ignoring_plaits(row, passes) } by {
    if is_safe_ignoring_plaits(row, passes) {
      stays_inside(row, all, passes, passes.size)
      prove every layout in all {
        if is_at(row, passes, passes.size, layout) { layout == row.targets() }
      }
    }
  }

  true
}
