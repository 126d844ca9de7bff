// Short ways for tests to write rows and passes.

import ./rules { Loop, Needle, Pass, Row, Shift }

pub fn front(index: Int) -> Needle { Needle { bed: :front, index: u16(index) } }
pub fn back(index: Int) -> Needle { Needle { bed: :back, index: u16(index) } }

pub fn to_back(shift: Shift, needles: [u16]) -> Pass { Pass { shift, from: :front, needles } }
pub fn to_front(shift: Shift, needles: [u16]) -> Pass { Pass { shift, from: :back, needles } }

// A row of front loops, side by side, that are each to move by an offset. There are `margin` free
// needles at each end.
pub fn flat_row(offsets: [Int], slack: u16, max_shift: u16, margin: Int = 0) -> Row {
  loops = List.filled_by(offsets.size, i => Loop {
    start: front(margin + i),
    target: front(margin + i + offsets[i]),
    slack,
  })

  Row { needle_count: u16(offsets.size + 2 * margin), max_shift, loops }
}

// The same row, with these layers.
pub fn layered(take row: Row, layers: [u16]) -> Row {
  for i, edit each in row.loops { each.layer = layers[i] }
  row
}

// The same loops and yarn, listed from the other end.
pub fn from_other_end(take row: Row) -> Row {
  row.loops.reverse()
  for i in 1..row.loops.size { row.loops[i - 1].slack = row.loops[i].slack }
  row
}

// Loops that each go from one needle to another, on a bed of 8 needles that slides 2.
pub fn row_of_moves(moves: [(Needle, Needle)], layers: [u16]) -> Row {
  loops = moves.map(((start, target)) => Loop { start, target, slack: 3 })
  layered(Row { needle_count: 8, max_shift: 2, loops }, layers)
}

// A cable, two over two, with a plain loop at each side.
pub fn cable(layers: [u16]) -> Row {
  layered(flat_row([0, 2, 2, -2, -2, 0], 3, 2, margin: 1), layers)
}

// Two such cables side by side, with their left halves in front.
pub fn two_cables() -> Row {
  offsets = [0, 2, 2, -2, -2, 0]
  layers: List<u16> = [0, 1, 1, 2, 2, 0]
  Row { ..layered(flat_row(offsets[..] + offsets, 3, 2, margin: 1), layers + layers), repeat: 6 }
}

// A flat row in which each slack is this much, or what the targets need if that's more.
pub fn snug_row(offsets: [Int], slack: u16, max_shift: u16, margin: Int = 8) -> Row {
  var row = flat_row(offsets, slack, max_shift, margin)
  for i in 1..offsets.size {
    row.loops[i - 1].slack = u16(max(Int(slack), (1 + offsets[i] - offsets[i - 1]).abs()))
  }

  row
}

// Such a row with a slack of 2, whose offsets come `count` times, on a bed that slides 2.
pub fn repeated(offsets: [Int], count: Int) -> Row {
  all = List.filled_by(count * offsets.size, i => offsets[i % offsets.size])
  Row { ..snug_row(all, 2, 2, margin: 4), repeat: u64(offsets.size) }
}

// Cables of these widths, each after two plain loops, and then two plain loops more. With layers,
// the left and the right halves go in front in turn.
fn panel(widths: [Int], has_layers: Bool) -> Row {
  var offsets = List<Int>(), layers = List<u16>()
  for k, width in widths {
    (left, right) = if k % 2 == 0 { (u16(1), u16(2)) } else { (u16(2), u16(1)) }
    offsets.extend([0, 0][..] + List.filled(width, width) + List.filled(width, -width))
    layers.extend([u16(1), 1][..] + List.filled(width, left) + List.filled(width, right))
  }

  offsets.extend([0, 0])
  layers.extend([1, 1])
  row = snug_row(offsets, 2, 4)
  if has_layers { layered(row, layers) } else { row }
}

pub fn mixed_cables() -> Row { panel(List.filled_by(24, k => 1 + k % 3), false) }
pub fn mirrored_ropes(count: Int) -> Row { panel(List.filled(count, 3), true) }

// A cable whose halves change places across some center stitches.
pub data CenterCable {
  // How many loops the left half, the center and the right half have.
  widths: [Int; 3],
  // The layers of those three parts.
  depths: [u16; 3] = [1, 1, 1],
  // How many plain loops there are at each side. They're in layer 1.
  border: Int = 2,
}

pub fn CenterCable.offsets(self) -> List<Int> {
  [left, center, right] = @widths
  @per_loop(0, [center + right, right - left, -center - left])
}

pub fn CenterCable.layers(self) -> List<u16> { @per_loop(u16(1), @depths) }

fn CenterCable.per_loop<T: Plain>(self, plain: T, parts: [T; 3]) -> List<T> {
  var all = List.filled(@border, plain)
  for i, part in parts { all.grow_by(@widths[i], part) }
  all.grow_by(@border, plain)
  all
}

pub fn CenterCable.row(self, slack: u16, max_shift: u16) -> Row {
  layered(snug_row(@offsets(), slack, max_shift), @layers())
}

pub fn three_over_three_across_one() -> Row { CenterCable { widths: [3, 1, 3] }.row(4, 2) }

// This crosses that cable with no wrap, but plaits the loops from f13, f14 and f15.
pub const plaiting_plan: List<Pass> = [
  to_back(-1, [14, 15, 16]),
  to_back(-2, [10, 11, 12]),
  to_front(2, [12, 13, 14]),
  to_back(0, [9, 14]),
  to_front(-2, [16]),
  to_back(1, [14]),
  to_front(0, [9, 14]),
  to_back(-1, [13, 15]),
  to_front(-2, [13, 15, 17]),
  to_back(2, [13, 15]),
  to_front(-1, [11, 13, 14, 16]),
]

// This crosses the same cable in as many passes, and leaves no plait.
pub const unplaited_plan: List<Pass> = [
  to_back(-2, [10, 11, 12]),
  to_back(0, [15, 16]),
  to_front(2, [13, 14]),
  to_back(1, [14]),
  to_front(-1, [13, 15]),
  to_back(1, [12, 14, 15]),
  to_front(-2, [13, 16]),
  to_back(1, [14]),
  to_front(-1, [11, 13]),
  to_front(1, [14]),
  to_front(2, [12]),
]

test "a cable's halves change places, and its center makes room for the wider one" {
  crossing = CenterCable { widths: [1, 2, 3], depths: [4, 6, 5], border: 1 }
  expect crossing.offsets() == [0, 5, 2, 2, -3, -3, -3, 0]
  expect crossing.layers() == [1, 4, 6, 6, 5, 5, 5, 1]
}
