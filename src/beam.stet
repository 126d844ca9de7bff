// Looks for a good plan when the shortest is too long to find by trying schedules. It keeps the few
// most promising layouts after each pass, so failing to find a plan proves nothing. It doesn't
// steer by the layers, and only drops a plan that breaks them or is plaited.

import ./effort { Effort, OutOfEffort }
import ./layers
import ./rules { Bed, Needle, Pass, Row, Shift, tidy_needles }

// Wider beams seldom find anything better.
const widths = [1, 4, 16, 64, 256]

// A beam is given up after this many passes without getting any closer.
const patience = 8

// How many drafts to keep, and how to rank them (see `distance`).
data Settings { width: Int, way_cost: Int }

// A plan's beginning. The bed has been slid to `shift` for the next pass, and the yarn reaches.
data Draft { passes: List<Frozen<Pass>>, layout: List<Needle>, shift: Shift }

// Returns the best plan that it finds before the effort runs out, and stops early at one of
// `min_passes`. The row must have no obstacle.
pub fn find_plan(row: Row, min_passes: Size, edit effort: Effort) -> List<Pass>? {
  var best: List<Pass>? = none
  for width in widths {
    // Cables do best by plain distance, and wide shaping by a high price on each different way.
    for way_cost in [row.loops.size, row.loops.size / 8] {
      limit = best?.size else Int.max_value()
      if limit <= min_passes { return best }

      found = sweep(row, Settings { width, way_cost }, limit, edit effort) catch OutOfEffort(_) {
        return best
      }

      if found is not none { best = found }
    }
  }

  best
}

// Returns a plan of fewer than `limit` passes, if the beam comes upon one.
fn sweep(row: Row, settings: Settings, limit: Int, edit effort: Effort) -> List<Pass>? {
  targets = row.targets()
  if row.starts() == targets { return [] }

  var beam = openings(row, edit effort), seen = Set<(List<Needle>, Shift)>()
  var closest = Int.max_value(), progressed_at = 0, size = 1
  while size < limit and size - progressed_at <= patience {
    var next = List<Draft>()
    for draft in beam {
      for from in Bed.all { add_successors(row, draft, from, edit next, edit effort) }
    }

    if next.first_where(draft => draft.layout == targets) is some(done) {
      passes = done.passes.map(pass => pass.value)
      return if rules.check_safety_in_search(row, passes, edit effort) { passes } else { none }
    }

    var ranking = List.filled_by(next.size, i => (distance(row, next[i], settings.way_cost), i))
    ranking.sort()
    beam.clear()
    for (score, i) in ranking {
      if beam.size == settings.width { break }
      if not seen.add((next[i].layout, next[i].shift)) { continue }
      beam.push(next[i])
      if score < closest { (closest, progressed_at) = (score, size) }
    }

    size += 1
  }

  none
}

// Returns a draft for each shift that the first pass could have.
fn openings(row: Row, edit effort: Effort) -> List<Draft> {
  layout = row.starts()
  var drafts = List<Draft>()
  for shift in -Int(row.max_shift)..=Int(row.max_shift) {
    effort.spend_on_layout(layout.size)
    if row.find_overstretch(layout, shift) is none {
      drafts.push(Draft { passes: [], layout, shift })
    }
  }

  drafts
}

// Adds the most promising passes from a bed, for each shift that could come after it.
fn add_successors(row: Row, draft: Draft, from: Bed, edit next: List<Draft>, edit effort: Effort) {
  effort.spend(4 * draft.layout.size)
  moved = destinations(row, draft, from)
  if moved == draft.layout { return }

  for shift in -Int(row.max_shift)..=Int(row.max_shift) {
    var tried = List<List<u16>>()
    for bonus in bonuses {
      effort.spend(2 * moved.size)
      needles = choose_needles(row, draft.layout, moved, shift, bonus) else break
      if needles.is_empty() or tried.has(needles) { continue }
      tried.push(needles)

      effort.spend_on_layout(moved.size)
      effort.spend(draft.passes.size)
      pass = Pass { shift: draft.shift, from, needles }
      layout = row.after(draft.layout, pass)

      // A stack moves as one, which `choose_needles` only allows for if its loops are neighbors.
      if row.find_overstretch(layout, shift) is not none { continue }
      passes = draft.passes + [Frozen.of(pass)]
      next.push(Draft { passes, layout, shift })
    }
  }
}

// How much to reward a transfer for its own sake. Loops that are home must sometimes be picked up
// to give others room, which never looks like progress.
const bonuses = [0, 1_000_000]

// Returns where each loop would be if it were transferred. One that can't be, or would land on a
// loop that it mustn't, stays where it is.
fn destinations(row: Row, draft: Draft, from: Bed) -> List<Needle> {
  var bound_for = Map<Needle, Needle>()
  for i, needle in draft.layout {
    if needle.bed != from { bound_for[needle] = row.loops[i].target }
  }

  List.filled_by(draft.layout.size, i => {
    needle = draft.layout[i]
    if needle.bed != from { return needle }
    across = row.facing(needle, draft.shift) else return needle
    if bound_for.get(across) is some(target) and target != row.loops[i].target {
      needle
    } else {
      across
    }
  })
}

// Chooses which loops to move, so that the yarn reaches at the next shift and they're as close to
// their targets as they can be. Returns none if the yarn can't be made to reach.
//
// Only neighbors limit each other, so one sweep along the yarn finds the best choice.
fn choose_needles(
  row: Row,
  layout: [Needle],
  moved: [Needle],
  shift: Shift,
  bonus: Int,
) -> List<u16>? {
  // For a loop that stays (0) or moves (1): the least cost so far, and what the loop before did.
  var costs: [Int?; 2] = [0, none], choices_before = List.filled(layout.size, [u8(0); 2])
  for i in 0..layout.size {
    var next_costs: [Int?; 2] = [none, none]
    for choice in 0..if moved[i] == layout[i] { 1 } else { 2 } {
      needle = if choice == 0 { layout[i] } else { moved[i] }
      own = loop_distance(needle, row.loops[i].target, shift) - choice * bonus
      for before in 0..2 {
        cost = costs[before] else continue
        if i > 0 {
          neighbor = if before == 0 { layout[i - 1] } else { moved[i - 1] }
          if not rules.reaches(neighbor, needle, shift, row.loops[i - 1].slack) { continue }
          if layout[i - 1] == layout[i] and before != choice { continue }
        }

        if is_cheaper(cost + own, next_costs[choice]) {
          next_costs[choice] = cost + own
          choices_before[i][choice] = u8(before)
        }
      }
    }

    if next_costs[0] is none and next_costs[1] is none { return none }
    costs = next_costs
  }

  var needles = List<u16>(), choice = Int(costs[1] is some(cost) and is_cheaper(cost, costs[0]))
  for i in reverse 0..layout.size {
    if choice == 1 { needles.push(layout[i].index) }
    choice = Int(choices_before[i][choice])
  }

  tidy_needles(needles)
}

fn is_cheaper(cost: Int, best: Int?) -> Bool {
  if best is some(least) { cost < least } else { true }
}

// A guess at how much work is left. Loops that have the same way to go can share their passes, so
// each different way has a price of its own.
fn distance(row: Row, draft: Draft, way_cost: Int) -> Int {
  var total = 0, ways = Set<(Bed, Int)>(), last_way: (Bed, Int)? = none
  for i, needle in draft.layout {
    target = row.loops[i].target
    if needle == target { continue }
    total += loop_distance(needle, target, draft.shift)

    // Neighbors mostly go the same way, and this is much quicker than the Set.
    way = (needle.bed, target.position(draft.shift) - needle.position(draft.shift))
    if way != last_way { ways.add(way) }
    last_way = way
  }

  total + ways.size * way_cost
}

fn loop_distance(needle: Needle, target: Needle, shift: Shift) -> Int {
  if needle == target { return 0 }
  transfers = if needle.bed == target.bed { 2 } else { 1 }
  transfers + 2 * (target.position(shift) - needle.position(shift)).abs()
}
