// The maze for loops that have layers, where it also matters how they've turned round each other.
//
// Loops can wind for ever, so turns are only counted modulo four whole turns. That can't hide a
// plan, and it leaves a finite list.

part of maze

// Two loops, of which one at least has a layer.
type Pair = (Size, Size)

// A layout, and the net turn of each pair.
type Knot = State<List<i8>>

fn wrapped(turn: Int) -> i8 {
  claim result == modulo(turn)

  i8((turn + 8).floor_mod(16) - 8)
}

// Returns a plan, or none if the row is impossible. Fails with `TooWound` if the way that it finds
// leaves some loops wound four times round each other.
fn solve_with_layers(row: Row, edit effort: Effort) -> List<Pass>? {
  claim if succeeds and result is none { is_impossible(row) }
  claim if succeeds and result is some(passes) { is_safe_ignoring_plaits(row, passes) }

  effort.spend(200 + 16 * row.loops.size * row.loops.size)
  pairs = layered_pairs(row)
  ending = walk(
    row,
    first_knot(row, pairs).turns,
    cost_of_turns(pairs),
    (knot, move, edit budget) => turns_after(pairs, knot, move, edit budget),
    turns => turns_left(row, pairs, turns),
    edit effort,
  )

  match take ending {
    :arrived(passes) => if rules.check_safety_ignoring_plaits(row, passes) {
      passes
    } else {
      fail TooWound {}
    }
    :enclosed(knots) => {
      if not is_knotted(row, pairs, Set.of(knots.keys()), edit effort) {
        panic("the search missed a knot")
      }

      none
    }
  }
}

type TooWound {}

// A knot's turns are paid for like a layout's loops, at 4 steps each. They also need a list of
// their own, which takes about 100 bytes, in a Map that has room to grow.
fn cost_of_turns(pairs: [Pair]) -> Int { 100 + 4 * pairs.size }

fn layered_pairs(row: Row) -> List<Pair> {
  var pairs = List<Pair>()
  for j, b in row.loops {
    for i, a in row.loops[..j] {
      if a.layer > 0 or b.layer > 0 { pairs.push((i, j)) }
    }
  }

  pairs
}

fn first_knot(row: Row, pairs: [Pair]) -> Knot {
  Knot { layout: row.starts(), turns: List.filled(pairs.size, i8(0)) }
}

fn turns_after(pairs: [Pair], knot: Knot, move: Move, edit effort: Effort) -> List<i8> {
  require knot.turns.size == pairs.size

  claim if succeeds {
    has_turned(pairs, knot, move.shift, Knot { layout: move.layout, turns: result })
  }

  effort.spend(10 + pairs.size)
  List.filled_by(pairs.size, at => {
    (i, j) = pairs[at]
    wrapped(
      knot.turns[at]
        + pass_turn(knot.layout[i], knot.layout[j], move.shift, move.layout[i], move.layout[j])
    )
  })
}

fn is_done(row: Row, pairs: [Pair], knot: Knot) -> Bool {
  claim if is_goal(row, pairs, knot) { result }

  for at, (i, j) in pairs {
    if not layers.allows(row.loops[i], row.loops[j], knot.turns[at]) { return false }
  }

  knot.layout == row.targets()
}

// Returns how many quarter turns the loops are from some that their layers allow.
fn turns_left(row: Row, pairs: [Pair], turns: [i8]) -> Int {
  var total = 0
  for at, (i, j) in pairs {
    var least = 16
    for turn in -2..=2 {
      if layers.allows(row.loops[i], row.loops[j], turn) {
        least = min(least, (turn - turns[at]).abs())
      }
    }

    total += least
  }

  total
}

// Returns whether these knots include the first but none that's done, and no move leads out of
// them.
fn is_knotted(row: Row, pairs: [Pair], knots: Set<Knot>, edit effort: Effort) -> Bool {
  require pairs.all(pair => pair.0 < row.loops.size and pair.1 < row.loops.size)

  claim if succeeds and result { is_impossible(row) }

  first = first_knot(row, pairs)
  if not knots.has(first) { return false }
  all = knots.keys()
  for knot in all {
    if is_done(row, pairs, knot) or not has_no_way_out(row, pairs, knot, knots, edit effort) {
      return false
    }
  }

  proof no_way_out(row, pairs, all, first)
  true
}

fn has_no_way_out(
  row: Row,
  pairs: [Pair],
  knot: Knot,
  knots: Set<Knot>,
  edit effort: Effort,
) -> Bool {
  claim if succeeds and result { is_tied_in(row, pairs, knot, knots.keys()) }

  found = moves(row, knot.layout, edit effort)
  for done, move in found {
    invariant every earlier in found[..done] {
      any next in knots.keys() {
        next.layout == earlier.layout and has_turned(pairs, knot, earlier.shift, next)
      }
    }

    turns = turns_after(pairs, knot, move, edit effort)
    if not knots.has(Knot { layout: move.layout, turns }) { return false }
  }

  true
}
