// Decides whether a row can be done on a given schedule, by choosing a route for each loop.
//
// A route is dropped when some other loop has none left that agrees with it. That nearly always
// settles the matter, and where it doesn't, we guess a route and back up if it fails.

import ./effort { Effort }
import ./routes { Job, Route, agree, fits, has_trace }
import ./rules { Pass, Row }

// The routes that loop `index` may still take. None goes outside the needles `low..=high`.
data Options { index: Size, routes: Frozen<List<Route>>, low: u16, high: u16 }

// The route that these passes give the loop is still among its options.
spec fn allows(row: Row, passes: [Pass], options: Options) -> Bool {
  options.index < row.loops.size
    and has_trace(row, passes, row.loops[options.index].start, passes.size, options.routes.value)
}

// The passes are a plan on this schedule that the field hasn't ruled out.
spec fn is_open(job: Job, passes: [Pass], field: [Options]) -> Bool {
  fits(job, passes) and every options in field { allows(job.row, passes, options) }
}

// Returns the `suspects` for a row's first call of `fit`.
pub fn first_suspects(row: Row) -> List<Size> { List.filled_by(row.loops.size, i => Size(i)) }

// Returns a plan that follows the schedule, or none if there isn't one. The row must have no
// obstacle.
//
// `suspects` lists each loop once. They're looked at in that order, and one that spoils a schedule
// is moved to the front, so that most schedules are refused after a few loops, however wide the
// row.
pub fn fit(job: Job, edit suspects: [Size], edit effort: Effort) -> List<Pass>? {
  claim every passes: List<Pass> {
    if succeeds and result is none { not fits(job, passes) }
  }

  claim if succeeds and result is some(passes) { passes.size <= job.schedule.size }

  var field = List<Options>()
  for rank in 0..suspects.size {
    invariant every passes: List<Pass> {
      if fits(job, passes) { is_open(job, passes, field) }
    }

    if not admit(job, suspects[rank], edit field, edit effort) {
      for at in reverse 0..rank { suspects.swap(at, at + 1) }
      return none
    }
  }

  field.sort_by_int(options => options.index)
  routes.to_passes(try choose(job, field, edit effort), job.schedule)
}

// Adds a loop to the field. Returns false if that leaves some loop without a route.
fn admit(job: Job, index: Size, edit field: List<Options>, edit effort: Effort) -> Bool {
  claim every passes: List<Pass> {
    if succeeds and is_open(job, passes, old field) { result and is_open(job, passes, field) }
  }

  var newcomer = options_for(job, index, edit effort)
  effort.spend(field.size)
  for other in field {
    invariant every passes: List<Pass> {
      if is_open(job, passes, field) { allows(job.row, passes, newcomer) }
    }

    if may_interfere(newcomer, other) { _ = narrow(job, edit newcomer, other, edit effort) }
  }

  if newcomer.routes.is_empty() { return false }
  field.push(newcomer)
  settle(job, edit field, field.size - 1, edit effort)
}

fn options_for(job: Job, index: Size, edit effort: Effort) -> Options {
  claim every passes: List<Pass> {
    if succeeds and fits(job, passes) { allows(job.row, passes, result) }
  }

  each = job.row.loops[index]
  var found = routes.all_from(job.row, each.start, job.schedule, edit effort)
  found.retain(route => route[job.schedule.size] == each.target)

  var low = each.start.index, high = each.start.index
  for route in found {
    for needle in route {
      (low, high) = (min(low, needle.index), max(high, needle.index))
    }
  }

  Options { index, routes: Frozen.of(found), low, high }
}

fn may_interfere(a: Options, b: Options) -> Bool {
  (a.index - b.index).abs() == 1 or (a.low <= b.high and b.low <= a.high)
}

// Drops the routes that agree with none of another loop's. Returns whether there were any.
fn narrow(job: Job, edit options: Options, other: Options, edit effort: Effort) -> Bool {
  claim every passes: List<Pass> {
    if fits(job, passes)
        and allows(job.row, passes, old options)
        and allows(job.row, passes, other) {
      allows(job.row, passes, options)
    }
  }

  // This is the search's inner loop, so effort only limits time if each pair of routes is paid for.
  claim if succeeds {
    old effort.left - effort.left >= (old options).routes.size * other.routes.size
  }

  effort.spend(options.routes.size * other.routes.size)
  kept = options.routes.filter(
    route => other.routes.any(theirs => agree(job, options.index, route, other.index, theirs))
  )

  if kept.size == options.routes.size { return false }
  options.routes = Frozen.of(kept)
  true
}

// Follows up a change to one loop's options. Returns false if some loop is left without a route.
fn settle(job: Job, edit field: List<Options>, changed: Size, edit effort: Effort) -> Bool {
  claim every passes: List<Pass> {
    if succeeds and is_open(job, passes, old field) { result and is_open(job, passes, field) }
  }

  var pending: List<Size> = [changed]
  while pending.pop() is some(source) {
    invariant every passes: List<Pass> {
      if is_open(job, passes, old field) { is_open(job, passes, field) }
    }

    effort.spend(field.size)
    cause = copy field[source]
    for at in 0..field.size {
      if at == source or not may_interfere(field[at], cause) { continue }
      if not narrow(job, edit field[at], cause, edit effort) { continue }
      if field[at].routes.is_empty() { return false }
      pending.push_unique(at)
    }
  }

  true
}

// Returns routes that all agree, or none if a settled field has no such choice.
fn choose(job: Job, whole: [Options], edit effort: Effort) -> List<Route>? {
  claim every passes: List<Pass> {
    if succeeds and result is none { not is_open(job, passes, whole) }
  }

  var open: List<List<Options>> = [copy whole], focus: Size = 0
  while not open.is_empty() {
    invariant every passes: List<Pass> {
      if is_open(job, passes, whole) {
        any field in open { is_open(job, passes, field) }
      }
    }

    field = open.remove(open.size - 1)
    match choose_greedily(job, field, focus, edit effort) {
      :chosen(found) => return found
      :stuck(at) => focus = at
    }

    // In a settled field, a loop with one route agrees with everything, so this one has several.
    choices = field[focus].routes
    if restricted(job, field, focus, choices[1..], edit effort) is some(rest) { open.push(rest) }

    if restricted(job, field, focus, choices[..1], edit effort) is some(first) { open.push(first) }
  }

  none
}

// Returns the settled field in which one loop has just these routes, or none if that's hopeless.
fn restricted(
  job: Job,
  field: [Options],
  at: Size,
  kept: [Route],
  edit effort: Effort,
) -> List<Options>? {
  require at < field.size

  claim every passes: List<Pass> {
    if succeeds
        and is_open(job, passes, field)
        and has_trace(job.row, passes, job.row.loops[field[at].index].start, passes.size, kept) {
      result is some(guess) and is_open(job, passes, guess)
    }
  }

  effort.spend(3 * field.size)
  var guess = copy field
  guess[at].routes = Frozen.of(copy kept)
  if settle(job, edit guess, at, edit effort) { guess } else { none }
}

type Attempt = chosen(List<Route>) | stuck(Size)

// Gives each loop the route with the fewest transfers that agrees with those chosen so far. It
// works outward from the last trouble, so a real conflict is met again before anything else is
// guessed.
fn choose_greedily(job: Job, field: [Options], focus: Size, edit effort: Effort) -> Attempt {
  var order = List.filled_by(field.size, at => Size(at))
  order.sort_by_int(at => (at - focus).abs())

  var chosen = List<Route>()
  for at in order {
    var left = copy field[at].routes.value
    effort.spend(chosen.size + left.size)
    for rank, theirs in chosen {
      other = field[order[rank]]
      if may_interfere(field[at], other) {
        effort.spend(left.size)
        left.retain(route => agree(job, field[at].index, route, other.index, theirs))
      }
    }

    chosen.push(
      left.min_by(route => routes.transfer_count(route, job.schedule)) else return :stuck(at)
    )
  }

  :chosen(chosen)
}
