// Ways to judge an answer, going by the slow machine and the exhaustive planner.

import /knit { Answer, default_effort, plan }
import /src/model
import /src/obstacles { LoopPair, Obstacle }
import /src/rules { Loop, Row }

// Returns the size of the row's plan, if that's safe and is called shortest.
pub fn shortest_size(row: Row) -> Int? {
  :shortest(passes) = plan(row, default_effort) else return none
  if model.replays_well(row, passes) { passes.size } else { none }
}

// Returns whether the row would have a plan if it had only these loops.
fn is_doable(row: Row, loops: [Loop]) -> Bool {
  model.fewest_passes(Row { ..row, loops }) is not none
}

// Returns whether the loops that are named would be trouble by themselves, in the way that's said.
pub fn blames_the_right_loops(row: Row, obstacle: Obstacle) -> Bool {
  match obstacle {
    :stretched_at_start(i) =>
      not is_doable(row, row.loops[i..i + 2].map(each => Loop { ..each, target: each.start }))
    :stretched_at_target(i) =>
      not is_doable(row, row.loops[i..i + 2].map(each => Loop { ..each, start: each.target }))
    :parts_a_stack(pair) => row.loops[pair.first].start == row.loops[pair.second].start
      and row.loops[pair.first].target != row.loops[pair.second].target

    // Naming the whole row would be true but no help, so it must take both ends to be stuck.
    :stuck(run) => is_least_stuck(row, run) or is_least_stuck(row.without_layers(), run)
  }
}

fn is_least_stuck(row: Row, run: LoopPair) -> Bool {
  not is_doable(row, row.loops[run.first..run.second + 1])
    and is_doable(row, row.loops[run.first..run.second])
    and is_doable(row, row.loops[run.first + 1..run.second + 1])
}

// Returns whether all that an answer says is true, going by the exhaustive planner.
pub fn is_truthful(row: Row, answer: Answer) -> Bool {
  fewest = model.fewest_passes(row)
  match answer {
    :shortest(passes) => model.replays_well(row, passes) and fewest == passes.size
    :unproven(best) => model.replays_well(row, best.passes)
      and fewest is some(count)
      and best.min_passes <= count
      and best.min_passes < best.passes.size
    :impossible(obstacle) => fewest is none and blames_the_right_loops(row, obstacle)
    :gave_up(min_passes) => fewest is none or (fewest is some(count) and min_passes <= count)
  }
}
