// Wide rows that are known to have a plan, since the plan is made up first. The targets are
// wherever it leaves the loops, and the yarn is just as long as it needs.

import random
import ./model
import ./rules { Loop, Needle, Pass, Row }
import ./samples { back, front }

pub data Scramble { row: Row, passes: List<Pass> }

type Ground = plain | rib | purl_patches | stacks | tube

// The needles that a row starts on, in the yarn's order.
fn cast_on(ground: Ground, count: Int, margin: Int, edit rng: random.Rng) -> List<Needle> {
  var layout = List<Needle>(), index = margin, is_purl = false
  for i in 0..count {
    if rng.below(3) == 0 { is_purl = not is_purl }
    if rng.below(4) > 0 and i > 0 { index += 1 }
    layout.push(match ground {
      :plain => front(margin + i)
      :rib => if i % 2 == 0 { front(margin + i) } else { back(margin + i) }
      :purl_patches => if is_purl { back(margin + i) } else { front(margin + i) }
      :stacks => if is_purl { back(index) } else { front(index) }
      :tube => if 2 * i < count {
        front(margin + 2 * i)
      } else {
        back(margin + 2 * (count - i) - 1)
      }
    })
  }

  layout
}

// Lets out the yarn until it reaches in this layout.
fn loosen(edit loops: [Loop], layout: [Needle], shift: Int) {
  for i in 1..loops.size {
    span = (model.along(layout[i], shift) - model.along(layout[i - 1], shift)).abs()
    loops[i - 1].slack = max(loops[i - 1].slack, u16(span))
  }
}

// Makes up a row of 20 to 59 loops, and a plan of this many passes for it.
pub fn scramble(seed: u64, pass_count: Int) -> Scramble {
  var rng = random.new(seed)
  count = 20 + rng.below(40)
  margin = rng.below(4)
  max_shift = 1 + rng.below(3)
  needle_count = count + 2 * margin

  var layout = cast_on(Ground.all[rng.below(Ground.all.size)], count, margin, edit rng)
  var loops = layout.map(start => Loop { start, target: start, slack: 0 }), passes = List<Pass>()
  loosen(edit loops, layout, 0)
  for _ in 0..pass_count {
    shift = rng.below(2 * max_shift + 1) - max_shift
    from = layout[rng.below(count)].bed
    loosen(edit loops, layout, shift)

    // Needles are taken in runs, as they are in real shaping.
    var needles = List<u16>(), is_taking = rng.below(2) == 0
    for index in 0..needle_count {
      if rng.below(5) == 0 { is_taking = not is_taking }
      across = if from is :front { index - shift } else { index + shift }
      if not is_taking or not 0 <= across < needle_count { continue }

      needles.push(u16(index))
      for edit needle in layout {
        if needle.bed == from and needle.index == index {
          needle = if from is :front { back(across) } else { front(across) }
        }
      }
    }

    passes.push(Pass { shift, from, needles })
  }

  loosen(edit loops, layout, 0)
  for i, needle in layout { loops[i].target = needle }
  Scramble {
    row: Row { needle_count: u16(needle_count), max_shift: u16(max_shift), loops },
    passes,
  }
}

// Makes up a long plan in which a few loops wander round each other, in loose yarn. Most are in
// layer 1, and the rest have none. They may start or end facing each other, or in a stack.
pub fn tangle(seed: u64) -> Scramble {
  var rng = random.new(seed), layout = List<Needle>(), passes = List<Pass>()
  for i in 0..3 + rng.below(2) {
    index = i + rng.below(8) / 7
    layout.push(if rng.below(4) == 0 { back(index) } else { front(index) })
  }

  loops =
    layout.map(start => Loop { start, target: start, slack: 9, layer: u16(rng.below(12) > 0) })
  var row = Row { needle_count: 5, max_shift: 3, loops }
  for _ in 0..20 + rng.below(60) {
    (shift, from) = (rng.below(7) - 3, layout[rng.below(layout.size)].bed)
    var needles = List<u16>()
    for needle in layout {
      if needle.bed != from or rng.below(3) == 0 { continue }
      across = row.facing(needle, shift) else continue
      if not layout.has(across) or rng.below(100) == 0 { needles.push(needle.index) }
    }

    pass = Pass { shift, from, needles }
    next = row.after(layout, pass)

    // Left to chance, nearly every plan that's long enough for a plait would have a wrap too.
    if rules.check_safety_ignoring_plaits(row.between(row.starts(), next), passes + [pass])
        or rng.below(30) == 0 {
      passes.push(pass)
      layout = next
    }
  }

  for i, needle in layout { row.loops[i].target = needle }
  Scramble { row, passes }
}

// Gives layers to as many loops as it can, such that the plan keeps them.
pub fn with_layers(take made: Scramble) -> Scramble {
  var rng = random.new(u64(made.row.loops.size))
  for i in 0..made.row.loops.size {
    for layer in [1 + rng.below(9), 1 + rng.below(9), 1 + rng.below(9), 0] {
      made.row.loops[i].layer = u16(layer)
      if rules.check_safety(made.row, made.passes) { break }
    }
  }

  made
}

test "a scrambled row's own plan does no harm" (seed: u64) {
  made = scramble(seed, Int(seed % 9))
  expect model.replays_well(made.row, made.passes)
}

test "a scrambled row's own plan keeps the layers that it's given" {
  made = with_layers(scramble(u64(each(0..20)), 6))
  expect made.row.loops.count(each => each.layer > 0) > made.row.loops.size / 2
  expect model.replays_well(made.row, made.passes)
}
