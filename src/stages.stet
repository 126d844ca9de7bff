// Plans a busy row a few features at a time. A row with many kinds of cable is too much for the
// other searches, though any few of them are easy.

import ./beam
import ./effort { Effort }
import ./rules { Pass, Row, reaches }
import ./schedules { plan_exactly }

// The loops `from..to`, which can be at their starts or their targets whatever the others are at.
pub data Feature { from: Size, to: Size }

// Returns a plan that's made of several stages, one after another, or none if it doesn't find one.
// The row must have no obstacle.
pub fn find_plan(row: Row, edit effort: Effort) -> List<Pass>? {
  // Features of the same shape go in the same stage, since they can share all of their passes.
  var by_shape = Map<List<Int>, List<Feature>>()
  for feature in features(row) {
    shape = row.loops[feature.from..feature.to].map(
      each => Int(each.target.index) - Int(each.start.index)
    )
    if row.loops[feature.from..feature.to].any(each => each.start != each.target) {
      by_shape.get_or_insert(shape, []).push(feature)
    }
  }

  kinds = by_shape.values()
  if kinds.size < 2 { return none }

  var layout = row.starts(), passes = List<Pass>(), done = 0
  while done < kinds.size {
    var stage = with_features(row, row.between(layout, layout), kinds[done])
    var best = try plan_stage(stage, kinds.size - done, edit effort)
    done += 1

    // Take on more kinds for as long as the stage stays easy.
    while done < kinds.size {
      larger = with_features(row, stage, kinds[done])
      best = plan_exactly(larger, 2 * (kinds.size - done), edit effort) else break
      (stage, done) = (larger, done + 1)
    }

    passes.append(best)
    layout = stage.targets()
  }

  passes
}

// Cuts the row wherever the loops on each side keep to their own needles, and the yarn between them
// reaches whichever side is done first.
pub fn features(row: Row) -> List<Feature> {
  var lowest_from = List.filled(row.loops.size + 1, Int.max_value())
  for i, each in reverse row.loops {
    lowest_from[i] = min(lowest_from[i + 1], Int(min(each.start.index, each.target.index)))
  }

  var found = List<Feature>(), from: Size = 0, highest = -1
  for i, each in row.loops {
    highest = max(highest, Int(max(each.start.index, each.target.index)))
    if highest >= lowest_from[i + 1] { continue }
    if row.loops.get(i + 1) is some(next) {
      if not reaches(each.start, next.target, 0, each.slack) { continue }
      if not reaches(each.target, next.start, 0, each.slack) { continue }
    }

    found.push(Feature { from, to: i + 1 })
    from = i + 1
  }

  found
}

// Returns the stage with these features of the row added to its work.
fn with_features(row: Row, take stage: Row, added: [Feature]) -> Row {
  for feature in added {
    for i in feature.from..feature.to { stage.loops[i].target = row.loops[i].target }
  }

  stage
}

// Plans one of the `stages_left`. It only takes more than its fair share of the effort if it has
// to.
fn plan_stage(stage: Row, stages_left: Int, edit effort: Effort) -> List<Pass>? {
  if plan_exactly(stage, 4 * stages_left, edit effort) is some(passes) { return passes }
  for parts in [2 * stages_left, 2] {
    var share = effort.split_off(u64(parts))
    found = beam.find_plan(stage, 0, edit share)
    effort.reclaim(share)
    if found is not none { return found }
  }

  none
}
