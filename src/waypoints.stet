// Plans a row that has layers as a series of short legs. The beam doesn't steer by the layers, and
// a wide cable or a long shift may be too much for the exact search, though each leg of it is easy.

import ./effort { Effort, OutOfEffort }
import ./layers
import ./obstacles
import ./rules { Loop, Needle, Pass, Row }
import ./schedules { plan_exactly }

// Returns a plan that goes from waypoint to waypoint, or none if it doesn't find one. The row must
// have no obstacle.
pub fn find_plan(row: Row, edit effort: Effort) -> List<Pass>? {
  follow(row, waypoints(row, edit effort), edit effort) catch OutOfEffort(_) { none }
}

// A stop that the exact search can't get to is skipped.
fn follow(row: Row, stops: [List<Needle>], edit effort: Effort) -> List<Pass>? {
  var layout = row.starts(), passes = List<Pass>(), done = 0
  while done < stops.size {
    found = plan_leg(row, layout, stops[done], 2, edit effort)
    done += 1
    var best = found else continue

    // Go further for as long as that stays easy.
    while done < stops.size {
      best = plan_leg(row, layout, stops[done], 1 + stops.size - done, edit effort) else break
      done += 1
    }

    passes.append(best)
    layout = stops[done - 1]
  }

  // Each leg keeps the layers, but loops that face each other at a stop may be going by on the
  // wrong side.
  if layout == row.targets() and rules.check_safety_in_search(row, passes, edit effort) {
    passes
  } else {
    none
  }
}

// A leg's loops don't go far, and the exact search reaches furthest if the bed slides least.
fn plan_leg(
  row: Row,
  from: [Needle],
  to: [Needle],
  parts: Int,
  edit effort: Effort,
) -> List<Pass>? {
  effort.spend_on_layout(8 * from.size)
  plan_exactly(
    Row { ..row.between(from, to), max_shift: min(row.max_shift, 1) },
    parts,
    edit effort,
  )
}

// Returns some layouts on the way to the targets, which come last. First the loops are put in their
// final order, by swapping neighbors. Then they close in on their targets, a needle at a time.
fn waypoints(row: Row, edit effort: Effort) -> List<List<Needle>> {
  var layout = row.starts(), found = List<List<Needle>>()
  ranks = final_order(row)
  while swap_neighbors(ranks, edit layout) {
    pay_for_stop(layout.size, edit effort)
    if is_usable(row, layout) { found.push(layout) }
  }

  targets = row.targets()
  while layout != targets {
    pay_for_stop(layout.size, edit effort)
    for i, edit needle in layout {
      step = (Int(targets[i].index) - Int(needle.index)).sign()
      needle = Needle { bed: targets[i].bed, index: u16(needle.index + step) }
    }

    if is_usable(row, layout) { found.push(layout) }
  }

  found
}

// Making a stop and checking it fills a few Maps that have an entry for each loop. With the stop
// itself, that's about as much as eight layouts.
fn pay_for_stop(loop_count: Size, edit effort: Effort) { effort.spend_on_layout(8 * loop_count) }

// Returns a key for each loop, by which they should stand from left to right. A loop can't be put
// into the middle of a stack, so those that are to be stacked line up by their layers, rising or
// falling as their two ends do.
fn final_order(row: Row) -> List<(u16, Int)> {
  var ends = Map<Needle, (Loop, Loop)>()
  for each in row.loops {
    edit pair = ends.get_or_insert(each.target, (each, each))
    if each.start.index < pair.0.start.index { pair.0 = each }
    if each.start.index > pair.1.start.index { pair.1 = each }
  }

  row.loops.map(each => {
    (leftmost, rightmost) = ends[each.target]
    (each.target.index, Int(each.layer) * if leftmost.layer <= rightmost.layer { 1 } else { -1 })
  })
}

// Swaps as many neighbors as it can that are in the wrong order. Returns whether there were any.
// Loops that share a needle or face each other stay together.
fn swap_neighbors(ranks: [(u16, Int)], edit layout: [Needle]) -> Bool {
  var least = Map<u16, (u16, Int)>()
  for i, needle in layout {
    edit rank = least.get_or_insert(needle.index, ranks[i])
    rank = min(rank, ranks[i])
  }

  var swaps = Map<u16, u16>()
  indexes = least.keys().sorted()
  for at in 1..indexes.size {
    (left, right) = (indexes[at - 1], indexes[at])
    if swaps.has(left) or least[left] <= least[right] { continue }
    swaps[left] = right
    swaps[right] = left
  }

  for edit needle in layout { needle.index = swaps.get(needle.index) else needle.index }
  not swaps.is_empty()
}

fn is_usable(row: Row, layout: [Needle]) -> Bool {
  row.find_overstretch(layout, 0) is none and obstacles.find_unwanted_stack(row, layout) is none
}
