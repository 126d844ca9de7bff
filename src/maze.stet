// Shows that a row is impossible, by listing every layout that some run of its loops can get into.
// Loops only get in each other's way, so if a few of them can't be placed, the whole row can't.

part knots, proofs/knots, proofs/maze, proofs/parts, proofs/reachable

import ./effort { Effort }
import ./layers { is_allowed, net_turn, pass_turn }
import ./obstacles { LoopPair, has_no_stuck_run_below, is_at_fault }
import ./rules {
  Loop, Needle, Pass, Row, Shift, has_sound_ends, is_impossible, is_safe_ignoring_plaits,
  is_possible, place, reaches, is_safe_ignoring_layers, yarn_holds,
}

pub type Finding =
  // The loops from the first to the second can't all reach their targets and keep their layers.
  | stuck(LoopPair)
  // A plan for the whole row, which is probably a long one, and may be plaited.
  | solved(List<Pass>)
  | undecided

// Explores each single loop, then each two neighbors, and so on up to the whole row. The row must
// have no obstacle.
pub fn explore(row: Row, edit effort: Effort) -> Finding {
  claim if result is :stuck(run) { is_impossible(row) and is_at_fault(row, :stuck(run)) }
  claim if result is :stuck(run) and has_sound_ends(row) {
    has_no_stuck_run_below(row, run.second - run.first + 1)
  }

  for size in 1..=row.loops.size {
    // Shorter runs come first, so one that's stuck needs both of its ends.
    invariant if has_sound_ends(row) { has_no_stuck_run_below(row, size) }

    for first in 0..row.loops.size - size + 1 {
      invariant if has_sound_ends(row) {
        every earlier in 0..first {
          not is_impossible(Row { ..row, loops: row.loops[earlier..earlier + size] })
        }
      }

      part = Row {
        needle_count: row.needle_count,
        max_shift: row.max_shift,
        loops: copy row.loops[first..first + size],
        repeat: row.repeat,
      }

      found = (if part.has_layers() {
        solve_with_layers(part, edit effort)
      } else {
        solve_without_layers(part, edit effort)
      }) catch _ {
        return :undecided
      }

      prove if is_impossible(part) { is_impossible(row) } by { part_needs_a_plan(row, part, first) }

      passes = found else return :stuck(LoopPair { first, second: first + size - 1 })
      if size == row.loops.size { return :solved(passes) }
    }
  }

  :undecided
}

// Returns a run of loops that would be stuck even if the row had no layers.
pub fn find_stuck_without_layers(row: Row, edit effort: Effort) -> LoopPair? {
  claim if result is some(run) { is_impossible(row) and is_at_fault(row, :stuck(run)) }
  claim if result is some(run) and has_sound_ends(row) {
    is_at_fault(row.without_layers(), :stuck(run))
      and has_no_stuck_run_below(row.without_layers(), run.second - run.first + 1)
  }

  bare = row.without_layers()
  :stuck(run) = explore(bare, edit effort) else return none

  proof part_needs_a_plan(row, bare, 0)
  proof part_needs_a_plan(
    Row { ..row, loops: row.loops[run.first..run.second + 1] },
    Row { ..bare, loops: bare.loops[run.first..run.second + 1] },
    0,
  )
  run
}

// One needle's loops are transferred. A pass can always be made as several of these.
data Move { shift: Shift, needle: Needle, layout: List<Needle> }

// A layout, and what the search keeps of how its loops have turned round each other.
data State<Turns> { layout: List<Needle>, turns: Turns }

// Without layers, turns don't matter, and keeping none saves the memory.
data NoTurns {}

// How a state was first reached, from the one at the position `parent`.
data Origin { parent: Size, shift: Shift, needle: Needle }

type Ending<Turns: Key> =
  // These passes take the loops to their targets, with no turns left to make.
  | arrived(List<Pass>)
  // These are all the states that the loops can get into.
  | enclosed(Map<State<Turns>, Origin?>)

// Returns a plan for a row that has no layers, or none if it's impossible.
fn solve_without_layers(row: Row, edit effort: Effort) -> List<Pass>? {
  proved require not row.has_layers()
  claim if succeeds and result is none { is_impossible(row) }
  claim if succeeds and result is not none and has_sound_ends(row) { not is_impossible(row) }

  effort.spend_on_layout(row.loops.size)
  match take walk(row, NoTurns {}, 0, (_, _, edit _) => NoTurns {}, _ => 0, edit effort) {
    :arrived(passes) => passes
    :enclosed(states) => {
      layouts = Set.of(states.map((state, _) => state.layout))
      if not is_dead_end(row, layouts, edit effort) { panic("the search missed a layout") }
      none
    }
  }
}

// Makes every move from every state, until the row is done or there are no new states. The caller
// says how turns are followed: `turns_after` gives those after a move, `turns_left` counts those
// still to be made, and it costs `turns_cost` to keep one state's.
fn walk<Turns: Key + Copy + Owned, E>(
  row: Row,
  take first_turns: Turns,
  turns_cost: Int,
  turns_after: fn(State<Turns>, Move, edit Effort) -> Turns fails E,
  turns_left: fn(Turns) -> Int,
  edit effort: Effort,
) -> Ending<Turns> {
  claim if succeeds and result is :arrived(_) and has_sound_ends(row) and not row.has_layers() {
    not is_impossible(row)
  }

  targets = row.targets()
  var seen = Map<State<Turns>, Origin?>(), open = Heap<(Int, Size)>()
  seen[State { layout: row.starts(), turns: first_turns }] = none
  open.push((0, 0), (a, b) => a < b)
  proof start_is_reachable(row, row.starts())

  // The closest states come first, so that an easy row is soon done with.
  while open.pop((a, b) => a < b) is some((_, parent)) {
    // Some passes lead to each layout that's been seen, and do no harm on the way.
    invariant if has_sound_ends(row) {
      every state, _ in seen { is_reachable(row, state.layout, seen.size) }
    }

    spec here = if parent < seen.size { seen.key_at(parent).layout } else { targets }
    spec depth = seen.size
    if seen.key_at(parent).layout == targets and turns_left(seen.key_at(parent).turns) == 0 {
      proof reachable_targets_have_a_plan(row, here, depth)
      return :arrived(retrace(seen, parent))
    }

    for move in moves(row, seen.key_at(parent).layout, edit effort) {
      invariant seen.size >= depth
      invariant if has_sound_ends(row) {
        every state, _ in seen { is_reachable(row, state.layout, seen.size) }
      }

      turns = turns_after(seen.key_at(parent), move, edit effort)
      next = State { layout: move.layout, turns }
      if seen.has(next) { continue }
      effort.spend_on_layout(targets.size)
      effort.spend(turns_cost)
      open.push(
        (distance(next.layout, targets) + turns_left(next.turns), seen.size),
        (a, b) => a < b,
      )
      seen[next] = Origin { parent, shift: move.shift, needle: move.needle }
      proof move_is_reachable(row, here, move, depth)
    }
  }

  :enclosed(seen)
}

fn distance(layout: [Needle], targets: [Needle]) -> Int {
  var total = 0
  for i, needle in layout {
    total += 2 * (Int(needle.index) - Int(targets[i].index)).abs()
      + Int(needle.bed != targets[i].bed)
  }

  total
}

// Returns the passes that lead to a state, joining the moves that can share one.
fn retrace<Turns: Key + Owned>(seen: Map<State<Turns>, Origin?>, end: Size) -> List<Pass> {
  var steps = List<Origin>(), at = end
  while seen.value_at(at) is some(origin) {
    steps.push(origin)
    at = origin.parent
  }

  steps.reverse()
  steps.chunks_by(step => (step.shift, step.needle.bed)).map(run => Pass {
    shift: run[0].shift,
    from: run[0].needle.bed,
    needles: run.map(step => step.needle.index).sorted(),
  })
}

// Returns each move that neither overstretches the yarn nor makes an unwanted stack.
fn moves(row: Row, layout: [Needle], edit effort: Effort) -> List<Move> {
  require layout.size == row.loops.size

  claim if succeeds {
    every shift in -Int(row.max_shift)..Int(row.max_shift) + 1 {
      every i in 0..layout.size { lists_move(row, layout, shift, i, result) }
    }
  }

  claim if succeeds {
    every move in result { is_safe_move(row, layout, move) }
  }

  var found = List<Move>()
  for shift in -Int(row.max_shift)..Int(row.max_shift) + 1 {
    effort.spend(layout.size)
    if row.find_overstretch(layout, shift) is not none { continue }
    for i, needle in layout {
      invariant every j in 0..i { lists_move(row, layout, shift, j, found) }

      // The prover can find this by itself, but only by a long search.
      invariant every move in found { is_safe_move(row, layout, move) }

      effort.spend(10 + 4 * layout.size)
      across = row.facing(needle, shift) else continue
      if is_blocked(row, layout, i, across) { continue }
      found.push(Move {
        shift,
        needle,
        layout: layout.map(each => if each == needle { across } else { each }),
      })
    }
  }

  found
}

// Returns whether a needle holds a loop that loop `i` mustn't be stacked with.
fn is_blocked(row: Row, layout: [Needle], i: Size, needle: Needle) -> Bool {
  for j, other in layout {
    if other == needle and row.loops[j].target != row.loops[i].target { return true }
  }

  false
}

// Returns whether these layouts include the start but not the goal, and no move leads out of them.
fn is_dead_end(row: Row, layouts: Set<List<Needle>>, edit effort: Effort) -> Bool {
  claim if succeeds and result { is_impossible(row) }

  if not layouts.has(row.starts()) or layouts.has(row.targets()) { return false }
  all = layouts.keys()
  for done, layout in all {
    invariant every earlier in all[..done] { is_enclosed(row, earlier, all) }

    if not moves(row, layout, edit effort).all(move => layouts.has(move.layout)) { return false }
  }

  prove every passes: List<Pass> { not is_safe_ignoring_plaits(row, passes) } by {
    if is_safe_ignoring_plaits(row, passes) {
      stays_inside(row, all, passes, passes.size)
      prove every layout in all {
        if is_at(row, passes, passes.size, layout) { layout == row.targets() }
      }
    }
  }

  true
}
