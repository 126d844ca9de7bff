// The ways that one loop can travel, once each pass's shift and direction have been fixed.

import ./effort { Effort }
import ./rules { Bed, Needle, Pass, Row, Shift, is_plan, place, reaches }

// The most passes that a schedule can have. Longer ones are too many to try in any case.
pub const max_strokes = 11

// A pass whose needles are still to be chosen. A list of these is a *schedule*.
pub data Stroke { shift: Shift, from: Bed }

// Where a loop is before each stroke of a schedule, and after the last. The rest is unused.
pub type Route = [Needle; max_strokes + 1]

// The passes begin with these strokes.
pub spec fn follows(passes: [Pass], schedule: [Stroke]) -> Bool {
  schedule.size <= passes.size and every k in 0..schedule.size {
    passes[k].shift == schedule[k].shift and passes[k].from == schedule[k].from
  }
}

// The first `done` passes take a loop from `start` along this route.
pub spec fn traces(row: Row, passes: [Pass], start: Needle, done: Int, route: Route) -> Bool {
  done <= max_strokes and every k in 0..=done { route[k] == place(row, passes, start, k) }
}

// Returns every route from a needle, wherever it ends.
pub fn all_from(row: Row, start: Needle, schedule: [Stroke], edit effort: Effort) -> List<Route> {
  require schedule.size <= max_strokes

  var routes: List<Route> = [[start; max_strokes + 1]]
  for done, stroke in schedule {
    effort.spend(routes.size)
    for i in 0..routes.size {
      here = routes[i][done]
      routes[i][done + 1] = here
      if here.bed == stroke.from and row.facing(here, stroke.shift) is some(across) {
        var moved = routes[i]
        moved[done + 1] = across
        routes.push(moved)
      }
    }
  }

  routes
}

// Returns whether loops `i` and `j` can take these routes in the same plan. They can't part once
// they've met, and if they're neighbors, their yarn has to reach.
pub fn agree(row: Row, schedule: [Stroke], i: Size, a: Route, j: Size, b: Route) -> Bool {
  are_neighbors = (i - j).abs() == 1
  for k, stroke in schedule {
    if a[k] == b[k] and a[k + 1] != b[k + 1] { return false }
    if are_neighbors and not reaches(a[k], b[k], stroke.shift, row.loops[min(i, j)].slack) {
      return false
    }
  }

  true
}

pub fn transfer_count(route: Route, schedule: [Stroke]) -> Int {
  var count = 0
  for k in 0..schedule.size { count += Int(route[k] != route[k + 1]) }
  count
}

// Returns the passes that send loops along these routes, leaving out any that would be idle.
pub fn to_passes(routes: [Route], schedule: [Stroke]) -> List<Pass> {
  passes = List.filled_by(schedule.size, k => {
    var needles = routes.filter(route => route[k] != route[k + 1]).map(route => route[k].index)
    needles.sort()
    needles.dedup()
    Pass { shift: schedule[k].shift, from: schedule[k].from, needles }
  })

  passes.filter(pass => not pass.needles.is_empty())
}
