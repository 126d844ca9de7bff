// Plans a busy row a few features at a time. A row with many kinds of cable is too much for the
// other searches, though any few of them are easy.

import ./beam
import ./effort { Effort }
import ./features { Feature }
import ./rules { Pass, Row }
import ./schedules { plan_exactly }

// Returns a plan that's made of several stages, one after another, or none if it doesn't find one.
// The row must have no obstacle.
pub fn find_plan(row: Row, edit effort: Effort) -> List<Pass>? {
  // Features of the same shape go in the same stage, since they can share all of their passes.
  var by_shape = Map<List<Int>, List<Feature>>()
  for feature in features.cut(row) {
    shape = row.loops[feature.from..feature.to].map(
      each => Int(each.target.index) - Int(each.start.index)
    )
    if row.loops[feature.from..feature.to].any(each => each.start != each.target) {
      by_shape.get_or_insert(shape, []).push(feature)
    }
  }

  kinds = by_shape.values()
  if kinds.size < 2 { return none }

  var layout = row.starts(), passes = List<Pass>(), done = 0
  while done < kinds.size {
    var stage = with_features(row, row.between(layout, layout), kinds[done])
    var best = try plan_stage(stage, kinds.size - done, edit effort)
    done += 1

    // Take on more kinds for as long as the stage stays easy.
    while done < kinds.size {
      larger = with_features(row, stage, kinds[done])
      best = plan_exactly(larger, 2 * (kinds.size - done), edit effort) else break
      (stage, done) = (larger, done + 1)
    }

    passes.append(best)
    layout = stage.targets()
  }

  passes
}

// Returns the stage with these features of the row added to its work.
fn with_features(row: Row, take stage: Row, added: [Feature]) -> Row {
  for feature in added {
    for i in feature.from..feature.to { stage.loops[i].target = row.loops[i].target }
  }

  stage
}

// Plans one of the `stages_left`. It only takes more than its fair share of the effort if it has
// to.
fn plan_stage(stage: Row, stages_left: Int, edit effort: Effort) -> List<Pass>? {
  if plan_exactly(stage, 4 * stages_left, edit effort) is some(passes) { return passes }
  for parts in [2 * stages_left, 2] {
    var share = effort.split_off(u64(parts))
    found = beam.find_plan(stage, 0, edit share)
    effort.reclaim(share)
    if found is not none { return found }
  }

  none
}
