// Plans a row by weaving its cables, one kind at a time, and leaves the rest of it to the legs. Its
// plans are long, so it's for rows that the other searches can't do.

import ./effort { Effort, OutOfEffort }
import ./features { Feature }
import ./rules { Bed, Loop, Needle, Pass, Row, tidy_needles }
import ./waypoints
import ./weaving { Cable, Room, Step, Strand, Tie }

// Returns a plan, or none if it doesn't find one. The row must have no obstacle.
pub fn find_plan(row: Row, edit effort: Effort) -> List<Pass>? {
  weave(row, edit effort) catch OutOfEffort(_) { none }
}

fn weave(row: Row, edit effort: Effort) -> List<Pass>? {
  effort.spend_on_layout(8 * row.loops.size)
  var pending = features.cut(row).filter(feature => is_cable(row.loops[feature.from..feature.to]))
  if pending.is_empty() or has_facing_loops(row) { return none }

  // Without layers, the beam does better on a cable that has just two parts.
  if not row.has_layers() and not pending.any(each => has_center(row.loops[each.from..each.to])) {
    return none
  }

  // The row as it stands between cables. Its loops may be on other beds for the time being.
  var rest = copy row, draft = Draft { passes: [], layout: row.starts() }
  while not pending.is_empty() {
    effort.spend_on_layout(row.loops.size)
    cable = cable_at(rest, pending[0])
    alike = take_alike(rest, cable, edit pending)
    steps = try weaving.cross(cable, room_around(row), edit effort)

    var parts = List.filled(row.loops.size, cable.strands.size)
    for feature in alike {
      for i in feature.from..feature.to {
        parts[i] = i - feature.from
        rest.loops[i].start = row.loops[i].target
      }
    }

    var shift = 0
    for step in steps {
      draft.put_on(row, parts.map(part => step.bed_of(part)), shift, edit effort)
      shift = step.shift
    }
  }

  draft.put_on(row, rest.loops.map(each => each.start.bed), 0, edit effort)
  draft.passes + try waypoints.find_plan(rest, edit effort)
}

// Returns whether some of these loops change sides, and none is stacked or faces another.
fn is_cable(loops: [Loop]) -> Bool {
  loops.size <= weaving.max_strands
    and Set.of(loops.map(each => each.start.index)).size == loops.size
    and Set.of(loops.map(each => each.target.index)).size == loops.size
    and loops.any(a => loops.any(b => goes_by(a, b)))
}

fn goes_by(left: Loop, right: Loop) -> Bool {
  left.start.index < right.start.index and left.target.index > right.target.index
}

// Returns whether some loop is passed from both sides.
fn has_center(loops: [Loop]) -> Bool {
  loops.any(
    each => loops.any(left => goes_by(left, each)) and loops.any(right => goes_by(each, right))
  )
}

// Such loops would be stacked, if the ground were put on one bed.
fn has_facing_loops(row: Row) -> Bool {
  Set.of(row.starts()).size > Set.of(row.loops.map(each => each.start.index)).size
}

fn room_around(row: Row) -> Room {
  (left, right) = edges(row.loops)
  Room { max_shift: row.max_shift, left, right: row.needle_count - 1 - right }
}

// Returns the lowest and highest needles that these loops start or end on.
fn edges(loops: [Loop]) -> (Int, Int) {
  var low = u16.max_value(), high: u16 = 0
  for each in loops {
    low = min(low, min(each.start.index, each.target.index))
    high = max(high, max(each.start.index, each.target.index))
  }

  (low, high)
}

fn cable_at(row: Row, feature: Feature) -> Cable {
  loops = row.loops[feature.from..feature.to]
  (left, _) = edges(loops)
  Cable {
    strands: loops.map(each => Strand {
      start: u16(each.start.index - left),
      target: u16(each.target.index - left),
      slack: each.slack,
      layer: each.layer,
    }),
    before: row.loops.get(feature.from - 1)
      .map(each => Tie { place: each.start.index - left, slack: each.slack }),
    after: row.loops.get(feature.to)
      .map(each => Tie { place: each.start.index - left, slack: row.loops[feature.to - 1].slack }),
  }
}

// Removes and returns the features that can all be woven at once, as this cable. Two that touch
// can't be, since each is tied to the other as part of its ground.
fn take_alike(row: Row, cable: Cable, edit pending: List<Feature>) -> List<Feature> {
  var alike = List<Feature>(), others = List<Feature>()
  for feature in pending {
    if alike.last()?.to != feature.from and cable_at(row, feature) == cable {
      alike.push(feature)
    } else {
      others.push(feature)
    }
  }

  pending = others
  alike
}

// A plan's beginning, and where it leaves the loops.
data Draft { passes: List<Pass>, layout: List<Needle> }

// Adds the passes that put each loop on its bed, at this shift.
fn Draft.put_on(edit self, row: Row, beds: [Bed], shift: Int, edit effort: Effort) {
  for from in Bed.all {
    effort.spend_on_layout(beds.size)
    var needles = List<u16>()
    for i, needle in @layout {
      if needle.bed == from and beds[i] != from { needles.push(needle.index) }
    }

    if needles.is_empty() { continue }
    pass = Pass { shift, from, needles: tidy_needles(needles) }
    @layout = row.after(@layout, pass)
    @passes.push(pass)
  }
}
