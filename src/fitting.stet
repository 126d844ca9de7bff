// Decides whether a row can be done on a given schedule, by choosing a route for each loop.
//
// A route is dropped when some other loop has none left that agrees with it. That nearly always
// settles the matter, and where it doesn't, we guess a route and back up if it fails.

import ./effort { Effort }
import ./routes { Route, Stroke, agree }
import ./rules { Pass, Row }

// The routes that loop `index` may still take. None goes outside the needles `low..=high`.
data Options { index: Size, routes: Frozen<List<Route>>, low: u16, high: u16 }

// Returns a plan that follows the schedule, or none if there isn't one. The row must have no
// obstacle.
//
// `suspects` lists each loop once. They're looked at in that order, and one that spoils a schedule
// is moved to the front, so that most schedules are refused after a few loops, however wide the
// row.
pub fn fit(
  row: Row,
  schedule: [Stroke],
  edit suspects: [Size],
  edit effort: Effort,
) -> List<Pass>? {
  var field = List<Options>()
  for rank in 0..suspects.size {
    if not admit(row, schedule, suspects[rank], edit field, edit effort) {
      for at in reverse 0..rank { suspects.swap(at, at + 1) }
      return none
    }
  }

  field.sort_by_int(options => options.index)
  routes.to_passes(try choose(row, schedule, field, edit effort), schedule)
}

// Adds a loop to the field. Returns false if that leaves some loop without a route.
fn admit(
  row: Row,
  schedule: [Stroke],
  index: Size,
  edit field: List<Options>,
  edit effort: Effort,
) -> Bool {
  var newcomer = options_for(row, schedule, index, edit effort)
  effort.spend(field.size)
  for other in field {
    if may_interfere(newcomer, other) {
      _ = narrow(row, schedule, edit newcomer, other, edit effort)
    }
  }

  if newcomer.routes.is_empty() { return false }
  field.push(newcomer)
  settle(row, schedule, edit field, field.size - 1, edit effort)
}

fn options_for(row: Row, schedule: [Stroke], index: Size, edit effort: Effort) -> Options {
  each = row.loops[index]
  var found = routes.all_from(row, each.start, schedule, edit effort)
  found.retain(route => route[schedule.size] == each.target)

  var low = each.start.index, high = each.start.index
  for route in found {
    for needle in route {
      (low, high) = (min(low, needle.index), max(high, needle.index))
    }
  }

  Options { index, routes: Frozen.of(found), low, high }
}

fn may_interfere(a: Options, b: Options) -> Bool {
  (a.index - b.index).abs() == 1 or (a.low <= b.high and b.low <= a.high)
}

// Drops the routes that agree with none of another loop's. Returns whether there were any.
fn narrow(
  row: Row,
  schedule: [Stroke],
  edit options: Options,
  other: Options,
  edit effort: Effort,
) -> Bool {
  effort.spend(options.routes.size * other.routes.size)
  kept = options.routes.filter(
    route => other.routes.any(
      theirs => agree(row, schedule, options.index, route, other.index, theirs)
    )
  )

  if kept.size == options.routes.size { return false }
  options.routes = Frozen.of(kept)
  true
}

// Follows up a change to one loop's options. Returns false if some loop is left without a route.
fn settle(
  row: Row,
  schedule: [Stroke],
  edit field: List<Options>,
  changed: Size,
  edit effort: Effort,
) -> Bool {
  var pending: List<Size> = [changed]
  while pending.pop() is some(source) {
    effort.spend(field.size)
    cause = copy field[source]
    for at in 0..field.size {
      if at == source or not may_interfere(field[at], cause) { continue }
      if not narrow(row, schedule, edit field[at], cause, edit effort) { continue }
      if field[at].routes.is_empty() { return false }
      pending.push_unique(at)
    }
  }

  true
}

// Returns routes that all agree, or none if a settled field has no such choice.
fn choose(
  row: Row,
  schedule: [Stroke],
  take whole: List<Options>,
  edit effort: Effort,
) -> List<Route>? {
  var open: List<List<Options>> = [whole], focus: Size = 0
  while open.pop() is some(field) {
    match choose_greedily(row, schedule, field, focus, edit effort) {
      :chosen(found) => return found
      :stuck(at) => focus = at
    }

    // In a settled field, a loop with one route agrees with everything, so this one has several.
    choices = field[focus].routes
    for half in [choices[1..], choices[..1]] {
      effort.spend(field.size)
      var guess = copy field
      guess[focus].routes = Frozen.of(copy half)
      if settle(row, schedule, edit guess, focus, edit effort) { open.push(guess) }
    }
  }

  none
}

type Attempt = chosen(List<Route>) | stuck(Size)

// Gives each loop the route with the fewest transfers that agrees with those chosen so far. It
// works outward from the last trouble, so a real conflict is met again before anything else is
// guessed.
fn choose_greedily(
  row: Row,
  schedule: [Stroke],
  field: [Options],
  focus: Size,
  edit effort: Effort,
) -> Attempt {
  var order = List.filled_by(field.size, at => Size(at))
  order.sort_by_int(at => (at - focus).abs())

  var chosen = List<Route>()
  for at in order {
    var left = copy field[at].routes.value
    effort.spend(chosen.size + left.size)
    for rank, theirs in chosen {
      other = field[order[rank]]
      if may_interfere(field[at], other) {
        effort.spend(left.size)
        left.retain(route => agree(row, schedule, field[at].index, route, other.index, theirs))
      }
    }

    chosen.push(left.min_by(route => routes.transfer_count(route, schedule)) else return :stuck(at))
  }

  :chosen(chosen)
}
