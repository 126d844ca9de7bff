// Cuts a row into *features*, such as one cable or one decrease, that can be shaped in any order.

import ./rules { Row, reaches }

// The loops `from..to`, which can be at their starts or their targets whatever the others are at.
pub data Feature { from: Size, to: Size }

// Cuts the row wherever the loops on each side keep to their own needles, and the yarn between them
// reaches whichever side is done first.
pub fn cut(row: Row) -> List<Feature> {
  var lowest_from = List.filled(row.loops.size + 1, Int.max_value())
  for i, each in reverse row.loops {
    lowest_from[i] = min(lowest_from[i + 1], Int(min(each.start.index, each.target.index)))
  }

  var found = List<Feature>(), from: Size = 0, highest = -1
  for i, each in row.loops {
    highest = max(highest, Int(max(each.start.index, each.target.index)))
    if highest >= lowest_from[i + 1] { continue }
    if row.loops.get(i + 1) is some(next) {
      if not reaches(each.start, next.target, 0, each.slack) { continue }
      if not reaches(each.target, next.start, 0, each.slack) { continue }
    }

    found.push(Feature { from, to: i + 1 })
    from = i + 1
  }

  found
}
