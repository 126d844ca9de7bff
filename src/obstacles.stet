// Reasons why a row is impossible.

import ./rules { Needle, Pass, Row, is_impossible, is_safe_ignoring_plaits, reaches }

// Two loops, by their places in the row's list.
pub data LoopPair { first: Size, second: Size }

pub type Obstacle =
  // The yarn from this loop to the next is overstretched already.
  | stretched_at_start(Size)
  // The yarn from this loop to the next wouldn't reach between their targets.
  | stretched_at_target(Size)
  // These loops share a needle, so they can't go to different targets.
  | parts_a_stack(LoopPair)
  // The loops from the first to the second can't all reach their targets and keep their layers,
  // whatever the others do.
  | stuck(LoopPair)

// The loops that the obstacle names are in the row, and what it says of them is true.
pub spec fn is_at_fault(row: Row, obstacle: Obstacle) -> Bool {
  loops = row.loops
  match obstacle {
    :stretched_at_start(i) =>
      i + 1 < loops.size and not reaches(loops[i].start, loops[i + 1].start, 0, loops[i].slack)
    :stretched_at_target(i) =>
      i + 1 < loops.size and not reaches(loops[i].target, loops[i + 1].target, 0, loops[i].slack)
    :parts_a_stack(pair) => pair.first < pair.second < loops.size
      and loops[pair.first].start == loops[pair.second].start
      and loops[pair.first].target != loops[pair.second].target
    :stuck(run) => run.first <= run.second < loops.size
      and is_impossible(Row { ..row, loops: loops[run.first..run.second + 1] })
  }
}

// Any run of fewer than `size` neighbors would have a plan, if the row had no other loops.
pub spec fn has_no_stuck_run_below(row: Row, size: Int) -> Bool {
  every count in 1..size {
    every first in 0..row.loops.size - count + 1 {
      not is_impossible(Row { ..row, loops: row.loops[first..first + count] })
    }
  }
}

// No fewer loops than this run's would be stuck. Or else that's so with the layers left out, and
// the run is still stuck without them.
pub spec fn has_fewest_stuck(row: Row, run: LoopPair) -> Bool {
  size = run.second - run.first + 1
  bare = row.without_layers()
  has_no_stuck_run_below(row, size)
    or (is_at_fault(bare, :stuck(run)) and has_no_stuck_run_below(bare, size))
}

// The yarn reaches at the start and at the targets, and no stack has to be parted.
pub spec fn has_no_obstacle(row: Row) -> Bool {
  (every i in 1..row.loops.size {
    reaches(row.loops[i - 1].start, row.loops[i].start, 0, row.loops[i - 1].slack)
      and reaches(row.loops[i - 1].target, row.loops[i].target, 0, row.loops[i - 1].slack)
  })
    and every a in row.loops {
      every b in row.loops {
        if a.start == b.start { a.target == b.target }
      }
    }
}

// Returns a reason that can be seen without a search.
pub fn find(row: Row) -> Obstacle? {
  claim if result is some(obstacle) { is_impossible(row) and is_at_fault(row, obstacle) }
  claim (result is none) == has_no_obstacle(row)

  if row.find_overstretch(row.starts(), 0) is some(i) { return :stretched_at_start(i) }
  if row.find_overstretch(row.targets(), 0) is some(i) { return :stretched_at_target(i) }

  pair = try find_unwanted_stack(row, row.starts())

  // Loops that start together end together, so one of them would miss its target.
  prove every passes: List<Pass> { not is_safe_ignoring_plaits(row, passes) } by {
    rules.stay_together(row, passes, row.loops[pair.first].start, row.loops[pair.second].start, 0)
  }

  :parts_a_stack(pair)
}

// Returns two loops that share a needle in this layout, though their targets differ.
pub fn find_unwanted_stack(row: Row, layout: [Needle]) -> LoopPair? {
  require layout.size == row.loops.size

  claim if result is some(pair) {
    pair.first < pair.second < layout.size
      and layout[pair.first] == layout[pair.second]
      and row.loops[pair.first].target != row.loops[pair.second].target
  }

  claim if result is none {
    every i in 0..layout.size {
      every j in 0..layout.size {
        if layout[i] == layout[j] { row.loops[i].target == row.loops[j].target }
      }
    }
  }

  var holders = Map<Needle, Size>()
  for second, needle in layout {
    invariant every held, i in holders { i < second and layout[i] == held }
    invariant every j in 0..second {
      holders.get(layout[j]) is some(i) and row.loops[i].target == row.loops[j].target
    }

    if holders.put(needle, second) is some(first)
        and row.loops[first].target != row.loops[second].target {
      return LoopPair { first, second }
    }
  }

  none
}
