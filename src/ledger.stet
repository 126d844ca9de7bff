// Keeps a plan's net turns while a stretch of it is replanned. The layers only ask something of the
// whole plan, so what they leave a stretch free to do depends on the rest.

import ./effort { Effort }
import ./layers
import ./rules { Loop, Pass, Row }

pub type Ledger {
  // The whole row's loops, or none at all if it has no layers.
  loops: List<Loop>,
  // The net turn of each two loops that have made any, with the earlier loop first.
  turns: Map<(Size, Size), Int>,
}

pub fn Ledger.new(row: Row) -> Ledger {
  Ledger { loops: if row.has_layers() { row.loops } else { [] }, turns: Map() }
}

// Counts the turns of some passes, which take the loops from the starts that `stretch` gives them.
pub fn Ledger.add(edit self, stretch: Row, passes: [Pass], edit effort: Effort) {
  @count(stretch, passes, 1, edit effort)
}

pub fn Ledger.remove(edit self, stretch: Row, passes: [Pass], edit effort: Effort) {
  @count(stretch, passes, -1, edit effort)
}

fn Ledger.count(edit self, stretch: Row, passes: [Pass], sign: Int, edit effort: Effort) {
  if @loops.is_empty() { return }
  for (i, j, turn) in layers.turns(stretch, passes, edit effort) {
    @turns.get_or_insert((min(i, j), max(i, j)), 0) += sign * turn
  }
}

// Returns whether two loops would keep their layers if they also made this turn.
pub fn Ledger.allows(self, i: Size, j: Size, turn: Int) -> Bool {
  counted = @turns.get((min(i, j), max(i, j))) else 0
  layers.allows(@loops[i], @loops[j], counted + turn)
}

// Returns whether all the loops that have ever turned keep their layers.
pub fn Ledger.is_sound(self, edit effort: Effort) -> Bool {
  effort.spend(@turns.size)
  @turns.all((pair, turn) => layers.allows(@loops[pair.0], @loops[pair.1], turn))
}
