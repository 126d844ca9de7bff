import random
import ./model
import ./samples { CenterCable, back, layered, snug_row }

fn found(row: Row, steps: u64 = 10_000_000) -> List<Pass>? {
  var effort = Effort.new(steps)
  find_plan(row, edit effort)
}

fn is_done_safely(row: Row) -> Bool {
  found(row) is some(passes) and model.replays_well(row, passes)
}

// Two over two across two, with a plain loop at each side.
const usual = CenterCable { widths: [2, 2, 2], depths: [1, 3, 2], border: 1 }
const offsets: List<Int> = usual.offsets()
const layers: List<u16> = usual.layers()

test "a cable is woven across its center, with its parts in any order from front to back" {
  set_time_limit(120s)
  (width, center) = (each(1..=3), each(1..=2))
  depths = [u16(each(1..=3)), u16(each(1..=3)), u16(each(1, 3))]
  cable = CenterCable { widths: [width, center, width], depths, border: 1 }
  expect is_done_safely(cable.row(4, each(1, 3)))
}

test "cables that are alike share their passes" {
  once = found(usual.row(4, 2)) else panic("expected a plan")
  row = layered(snug_row(offsets + offsets + offsets, 4, 2), layers + layers + layers)
  expect found(row)?.size == once.size and is_done_safely(row)
}

test "cables that touch take turns" {
  row = snug_row(List.filled_by(24, i => offsets[1 + i % 6]), 4, 2)
  expect is_done_safely(layered(row, List.filled_by(24, i => layers[1 + i % 6])))
}

test "a decrease beside a cable is left to the legs" {
  expect is_done_safely(layered(snug_row(offsets + [0, -1], 4, 2), layers + [2, 1]))
}

test "the ground needs only one empty needle at each end of the bed" {
  expect is_done_safely(layered(snug_row(offsets, 4, 2, margin: 1), layers))
}

test "a ground that has loops facing each other isn't put on one bed" {
  var row = layered(snug_row(offsets + [0], 4, 2), layers + [1])
  facing = back(row.loops[7].start.index)
  row.loops[8] = Loop { ..row.loops[8], start: facing, target: facing }
  expect found(row) is none
}

test "without layers, only a cable that has a center is woven" {
  expect is_done_safely(snug_row(offsets, 4, 2))
  expect found(snug_row([0, 2, 2, -2, -2, 0], 4, 2)) is none
}

test "it finds safe plans for shuffles, on both beds, with gaps and with any layers" {
  set_time_limit(120s)
  var found_count = 0
  for seed in u64(0)..300 {
    var rng = random.new(seed), moves = List<Int>()
    for _ in 0..3 {
      var order = List.filled_by(1 + rng.below(5), i => i)
      rng.shuffle(edit order)
      moves.append(List.filled_by(order.size, i => order[i] - i))
    }

    var row = snug_row(moves, u16(2 + rng.below(4)), u16(rng.below(6)), margin: rng.below(4))
    for edit each in row.loops {
      each.layer = u16(rng.below(4))
      if rng.below(4) == 0 { each.start.bed = :back }
      if rng.below(4) == 0 { each.target.bed = :back }
    }

    // Leaving a loop out makes a gap, across which the yarn has to be longer.
    gap = rng.below(2 * row.loops.size)
    if 0 < gap < row.loops.size { row.loops[gap - 1].slack += row.loops.remove(gap).slack }

    passes = found(row, 1_000_000) else continue
    expect model.replays_well(row, passes)
    found_count += 1
  }

  // The rest have no cable, no room, a jammed bed or very tight yarn.
  expect found_count >= 186
}
