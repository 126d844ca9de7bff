// Short ways for tests to write rows and passes.

import ./rules { Loop, Needle, Pass, Row, Shift }

pub fn front(index: Int) -> Needle { Needle { bed: :front, index: u16(index) } }
pub fn back(index: Int) -> Needle { Needle { bed: :back, index: u16(index) } }

pub fn to_back(shift: Shift, needles: [u16]) -> Pass { Pass { shift, from: :front, needles } }
pub fn to_front(shift: Shift, needles: [u16]) -> Pass { Pass { shift, from: :back, needles } }

// A row of front loops, side by side, that are each to move by an offset. There are `margin` free
// needles at each end.
pub fn flat_row(offsets: [Int], slack: u16, max_shift: u16, margin: Int = 0) -> Row {
  loops = List.filled_by(offsets.size, i => Loop {
    start: front(margin + i),
    target: front(margin + i + offsets[i]),
    slack,
  })

  Row { needle_count: u16(offsets.size + 2 * margin), max_shift, loops }
}
