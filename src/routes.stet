// The ways that one loop can travel, once each pass's shift and direction have been fixed.

import ./effort { Effort }
import ./layers { net_turn }
import ./ledger { Ledger }
import ./rules {
  Bed, Needle, Pass, Row, Shift, is_safe_ignoring_plaits, place, reaches, tidy_needles,
}

// The most passes that a schedule can have. Longer ones are too many to try in any case.
pub const max_strokes = 11

// A pass whose needles are still to be chosen. A list of these is a *schedule*.
pub data Stroke { shift: Shift, from: Bed }

// Where a loop is before each stroke of a schedule, and after the last. The rest is unused.
pub type Route = [Needle; max_strokes + 1]

// The passes begin with these strokes.
pub spec fn follows(passes: [Pass], schedule: [Stroke]) -> Bool {
  schedule.size <= passes.size and every k in 0..schedule.size {
    passes[k].shift == schedule[k].shift and passes[k].from == schedule[k].from
  }
}

// A row that's to be done on a schedule. If it's a stretch of a longer plan, `rest` has the turns
// of that plan's other passes, and it's the whole plan that has to keep the layers.
pub data Job { row: read Row, schedule: [Stroke], rest: read Ledger? = none }

// The job is a whole row, and the passes are a plan for it that has just its strokes.
pub spec fn fits(job: Job, passes: [Pass]) -> Bool {
  job.rest is none
    and is_safe_ignoring_plaits(job.row, passes)
    and passes.size == job.schedule.size
    and follows(passes, job.schedule)
}

// The first `done` passes take a loop from `start` along this route.
pub spec fn traces(row: Row, passes: [Pass], start: Needle, done: Int, route: Route) -> Bool {
  done <= max_strokes and every k in 0..=done { route[k] == place(row, passes, start, k) }
}

pub spec fn has_trace(row: Row, passes: [Pass], start: Needle, done: Int, routes: [Route]) -> Bool {
  any route in routes { traces(row, passes, start, done, route) }
}

// One of the routes is the same as `base` for `done` strokes, and then goes to `next`.
spec fn has_branch(routes: [Route], base: Route, done: Int, next: Needle) -> Bool {
  0 <= done < max_strokes and any route in routes {
    route[done + 1] == next and every k in 0..=done { route[k] == base[k] }
  }
}

// Returns every route from a needle, wherever it ends.
pub fn all_from(row: Row, start: Needle, schedule: [Stroke], edit effort: Effort) -> List<Route> {
  require schedule.size <= max_strokes

  claim every passes: List<Pass> {
    if succeeds and follows(passes, schedule) {
      has_trace(row, passes, start, schedule.size, result)
    }
  }

  var routes: List<Route> = [[start; max_strokes + 1]]
  for done, stroke in schedule {
    invariant every passes: List<Pass> {
      if follows(passes, schedule) { has_trace(row, passes, start, done, routes) }
    }

    effort.spend(routes.size)
    spec before = routes
    branch(row, stroke, done, edit routes)
    prove every passes: List<Pass> {
      if follows(passes, schedule) { has_trace(row, passes, start, done + 1, routes) }
    } by {
      if before.first_where(route => traces(row, passes, start, done, route)) is some(base) {
        prove has_branch(routes, base, done, place(row, passes, start, done + 1))
      }
    }
  }

  routes
}

// Takes each route one stroke further, as two routes if the loop can either stay or be transferred.
fn branch(row: Row, stroke: Stroke, done: Size, edit routes: List<Route>) {
  require done < max_strokes

  claim every base in old routes { has_branch(routes, base, done, base[done]) }
  claim every base in old routes {
    if base[done].bed == stroke.from and row.facing(base[done], stroke.shift) is some(across) {
      has_branch(routes, base, done, across)
    }
  }

  for edit route in routes { route[done + 1] = route[done] }
  for i in 0..routes.size {
    here = routes[i][done]
    if here.bed == stroke.from and row.facing(here, stroke.shift) is some(across) {
      var moved = routes[i]
      moved[done + 1] = across
      routes.push(moved)
    }
  }
}

// Returns whether loops `i` and `j` can take these routes in the same plan. They can't part once
// they've met, if they're neighbors, their yarn has to reach, and they have to keep their layers.
pub fn agree(job: Job, i: Size, a: Route, j: Size, b: Route) -> Bool {
  claim every passes: List<Pass> {
    if fits(job, passes)
        and i < job.row.loops.size
        and j < job.row.loops.size
        and traces(job.row, passes, job.row.loops[i].start, passes.size, a)
        and traces(job.row, passes, job.row.loops[j].start, passes.size, b) {
      result
    }
  }

  are_neighbors = (i - j).abs() == 1
  for k, stroke in job.schedule {
    if a[k] == b[k] and a[k + 1] != b[k + 1] { return false }
    if are_neighbors and not reaches(a[k], b[k], stroke.shift, job.row.loops[min(i, j)].slack) {
      return false
    }
  }

  if job.row.loops[i].layer == 0 and job.row.loops[j].layer == 0 { return true }
  turn = turn_between(job.schedule, a, b)
  if job.rest is some(rest) { return rest.allows(i, j, turn) }
  layers.allows(job.row.loops[i], job.row.loops[j], turn)
}

// Returns the net turn of two loops that take these routes.
fn turn_between(schedule: [Stroke], a: Route, b: Route) -> Int {
  claim every row: Row {
    every passes: List<Pass> {
      if follows(passes, schedule)
          and traces(row, passes, a[0], schedule.size, a)
          and traces(row, passes, b[0], schedule.size, b) {
        result == net_turn(row, passes, a[0], b[0], schedule.size)
      }
    }
  }

  var turn = 0
  for k, stroke in schedule {
    turn += layers.pass_turn(a[k], b[k], stroke.shift, a[k + 1], b[k + 1])
  }

  turn
}

pub fn transfer_count(route: Route, schedule: [Stroke]) -> Int {
  var count = 0
  for k in 0..schedule.size { count += Int(route[k] != route[k + 1]) }
  count
}

// Returns the passes that send loops along these routes, leaving out any that would be idle.
pub fn to_passes(routes: [Route], schedule: [Stroke]) -> List<Pass> {
  passes = List.filled_by(schedule.size, k => {
    needles = routes.filter(route => route[k] != route[k + 1]).map(route => route[k].index)
    Pass { shift: schedule[k].shift, from: schedule[k].from, needles: tidy_needles(needles) }
  })

  passes.filter(pass => not pass.needles.is_empty())
}
