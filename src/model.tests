// A slow machine and an exhaustive planner, written from the spec's words. They share only their
// types with the library.

import ./rules { Bed, Loop, Needle, Pass, Row }

pub fn along(needle: Needle, shift: Int) -> Int {
  Int(needle.index) + if needle.bed == :back { shift } else { 0 }
}

fn is_harmless(row: Row, layout: [Needle], shift: Int) -> Bool {
  if shift.abs() > row.max_shift { return false }
  for i, needle in layout {
    if needle.index >= row.needle_count { return false }
    if i > 0
        and (along(needle, shift) - along(layout[i - 1], shift)).abs() > row.loops[i - 1].slack {
      return false
    }

    for j in 0..i {
      if layout[j] == needle and row.loops[j].target != row.loops[i].target { return false }
    }
  }

  true
}

// How one loop is seen from another. A step to the next of these is a quarter turn.
type View = left | in_front | right | behind

// Two loops, of which one at least has a layer. Loop `i` is seen from loop `j`.
data Twist { i: Int, j: Int, view: View, turn: Int }

// Returns how `a` is seen from `b`, or none if they're on one needle.
fn view_of(a: Needle, b: Needle, shift: Int) -> View? {
  if a == b { return none }
  if along(a, shift) < along(b, shift) { return :left }
  if along(a, shift) > along(b, shift) { return :right }
  if a.bed == :front { :in_front } else { :behind }
}

// Loops that start on one needle stay as they lie, so they're left out.
fn first_twists(row: Row) -> List<Twist> {
  var twists = List<Twist>()
  for j, b in row.loops {
    for i, a in row.loops[..j] {
      if a.layer == 0 and b.layer == 0 { continue }
      if view_of(a.start, b.start, 0) is some(view) { twists.push(Twist { i, j, view, turn: 0 }) }
    }
  }

  twists
}

// Slides the bed a needle at a time, and returns whether no harm was done.
fn slide(row: Row, layout: [Needle], edit twists: [Twist], from: Int, to: Int) -> Bool {
  for step in 0..=(to - from).abs() {
    shift = from + step * (to - from).sign()
    if not is_harmless(row, layout, shift) { return false }
    for edit twist in twists {
      view = view_of(layout[twist.i], layout[twist.j], shift) else continue
      twist.turn += [0, 1, 99, -1][(Int(view) - Int(twist.view)).floor_mod(4)]
      twist.view = view
    }
  }

  true
}

// Returns whether two loops that are on their targets keep the rules for wraps, cables and stacks.
fn lies_well(row: Row, twist: Twist) -> Bool {
  (a, b) = (row.loops[twist.i], row.loops[twist.j])
  if twist.turn.abs() > 2 { return false }
  if a.layer == 0 or b.layer == 0 or a.layer == b.layer { return true }

  wanted = if a.layer < b.layer { View.in_front } else { View.behind }
  if a.target == b.target { return twist.view == wanted }

  began = view_of(a.start, b.start, 0) else panic("they start apart")
  if (began, twist.view) is not ((:left, :right) | (:right, :left)) { return true }
  View.all[(Int(began) + twist.turn / 2).floor_mod(4)] == wanted
}

// Lines the beds up, and returns whether the row is then done.
fn finishes(row: Row, layout: [Needle], take twists: List<Twist>, shift: Int) -> Bool {
  layout == row.loops.map(each => each.target)
    and slide(row, layout, edit twists, shift, 0)
    and twists.all(twist => lies_well(row, twist))
}

// Moves a needle's loops across, and returns whether no harm was done.
fn transfer(row: Row, edit layout: [Needle], from: Needle, shift: Int) -> Bool {
  bed = if from.bed == :front { Bed.back } else { Bed.front }
  index = Int(from.index) + if bed == :front { shift } else { -shift }
  if from.index >= row.needle_count or index < 0 or index >= row.needle_count { return false }
  for edit needle in layout {
    if needle == from { needle = Needle { bed, index: u16(index) } }
  }

  is_harmless(row, layout, shift)
}

// The loops' needles, and where the bed is.
data Frame { layout: List<Needle>, shift: Int }

fn film_slide(layout: [Needle], from: Int, to: Int, edit film: List<Frame>) {
  for step in 1..=(to - from).abs() {
    film.push(Frame { layout, shift: from + step * (to - from).sign() })
  }
}

// Two braids of three loops can be pulled into each other just if they have the same matrix, which
// is Burau's at -1, and the same sum of their crossings' signs.
data Braid { matrix: [Int; 4] = [1, 0, 0, 1], signs: Int = 0 }

// The loops at `at` and `at + 1` cross. The sign is 1 if the left one goes by in front.
fn Braid.crossed(self, at: Int, sign: Int) -> Braid {
  [a, b, c, d] = @matrix
  matrix = if at == 0 {
    [a, b + sign * a, c, d + sign * c]
  } else {
    [a - sign * b, b, c - sign * d, d]
  }

  Braid { matrix, signs: @signs + sign }
}

// Returns whether more crossings can make one braid into another, with each two loops crossing once
// at most. They then take turns between the left two and the right two, and there are three at
// most.
fn can_reach(from: Braid, to: Braid, at: Int, crossings_left: Int) -> Bool {
  if from == to { return true }
  if crossings_left == 0 { return false }
  can_reach(from.crossed(at, 1), to, 1 - at, crossings_left - 1)
    or can_reach(from.crossed(at, -1), to, 1 - at, crossings_left - 1)
}

fn is_plaited(row: Row, film: [Frame], take order: [Int; 3]) -> Bool {
  order.sort_by(i => row.loops[i].start.index)
  var braid = Braid {}
  for frame in film {
    for at in 0..2 {
      (left, right) = (frame.layout[order[at]], frame.layout[order[at + 1]])
      if along(left, frame.shift) <= along(right, frame.shift) { continue }
      braid = braid.crossed(at, if left.bed == :front { 1 } else { -1 })
      order.swap(at, at + 1)
    }
  }

  not can_reach(Braid {}, braid, 0, 3) and not can_reach(Braid {}, braid, 1, 3)
}

fn can_be_plaited(a: Loop, b: Loop) -> Bool {
  a.layer > 0
    and b.layer > 0
    and a.start.index != b.start.index
    and a.target.index != b.target.index
}

// Unless one of three loops gets past each of the others at some time, they can only be wrapped.
fn has_plait(row: Row, film: [Frame]) -> Bool {
  for i, a in row.loops {
    passed = List.filled_by(row.loops.size, j => j).filter(j => {
      side = (Int(a.start.index) - Int(row.loops[j].start.index)).sign()
      can_be_plaited(a, row.loops[j])
        and film.any(
          frame => (
            along(frame.layout[i], frame.shift) - along(frame.layout[j], frame.shift)
          ).sign() == -side
        )
    })

    for at, j in passed {
      for k in passed[..at] {
        if can_be_plaited(row.loops[j], row.loops[k]) and is_plaited(row, film, [i, j, k]) {
          return true
        }
      }
    }
  }

  false
}

// Returns whether the passes bring each loop to its target, lying as its layer asks and in no
// plait, and do no harm on the way.
pub fn replays_well(row: Row, passes: [Pass]) -> Bool {
  var layout = row.loops.map(each => each.start), twists = first_twists(row), shift = 0
  var film = List<Frame>()
  for pass in passes {
    if not slide(row, layout, edit twists, shift, pass.shift) { return false }
    film_slide(layout, shift, pass.shift, edit film)
    shift = pass.shift
    for index in pass.needles {
      if not transfer(row, edit layout, Needle { bed: pass.from, index }, shift) { return false }
    }
  }

  film_slide(layout, shift, 0, edit film)
  finishes(row, layout, twists, shift) and not has_plait(row, film)
}

// Returns whether each pass transfers a loop just if it transfers the one a repeat before it.
pub fn repeats_in_step(row: Row, passes: [Pass]) -> Bool {
  var layout = row.loops.map(each => each.start)
  for pass in passes {
    before = copy layout
    for index in pass.needles {
      _ = transfer(row, edit layout, Needle { bed: pass.from, index }, pass.shift)
    }

    for i in Int(row.repeat)..layout.size {
      earlier = i - Int(row.repeat)
      if (layout[i] == before[i]) != (layout[earlier] == before[earlier]) { return false }
    }
  }

  true
}

// Returns each layout that one pass can make, by trying every set of loops.
fn next_layouts(row: Row, layout: [Needle], shift: Int) -> List<List<Needle>> {
  var all = List<List<Needle>>()
  for bed in Bed.all {
    var made: List<List<Needle>> = [copy layout]
    for needle in Set.of(layout.filter(each => each.bed == bed)) {
      for at in 0..made.size {
        var next = copy made[at]
        if transfer(row, edit next, needle, shift) { made.push(next) }
      }
    }

    all.append(made)
  }

  all
}

// Loops can wind round each other for ever, so the planner stops at a turn and a half.
const most_turn = 6

// Returns the fewest passes that do the row, or none if it can't be done. Like the library's lower
// bounds, it allows plaits.
pub fn fewest_passes(row: Row) -> Int? {
  var level: List<(List<Needle>, List<Twist>, Int)> = [
    (row.loops.map(each => each.start), first_twists(row), 0),
  ]
  var seen = Set.of(level), count = 0
  while not level.is_empty() {
    var next = List<(List<Needle>, List<Twist>, Int)>()
    for (layout, twists, shift) in level {
      if finishes(row, layout, twists, shift) { return count }
      for to in -Int(row.max_shift)..=Int(row.max_shift) {
        var slid = copy twists
        if not slide(row, layout, edit slid, shift, to) { continue }
        if slid.any(twist => twist.turn.abs() > most_turn) { continue }
        for made in next_layouts(row, layout, to) {
          if seen.add((made, slid, to)) { next.push((made, slid, to)) }
        }
      }
    }

    (level, count) = (next, count + 1)
  }

  none
}
