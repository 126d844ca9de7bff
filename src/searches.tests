import /knit { plan }
import ./model
import ./rules { Loop }
import ./samples { back, flat_row, front, to_back, to_front }
import ./scrambles { scramble, with_layers }
import ./small_rows { small_row }

test "of two plans, the one that's shorter once it's trimmed is kept" {
  row = flat_row([1, 0, 0, 0, -1], 2, 1)
  left = [to_back(0, [0]), to_front(1, [0])]
  right = [to_back(0, [4]), to_front(-1, [4])]
  detour = [to_back(0, [2]), to_front(0, [2])]
  finds: List<List<Pass>?> = [left[..] + detour + right, none, left[..] + right]

  var nothing = Effort.new(0), plenty = Effort.new(1_000_000)
  expect shortest_trimmed(row, finds, edit nothing)?.size == 4
  expect shortest_trimmed(row, finds, edit plenty)?.size == 3
}

test "a cramped row that defeats the other searches gets the maze's plan, trimmed" {
  row = small_row(488)
  var effort = Effort.new(1_000_000)
  expect find_any_plan(row, 0, edit effort) is none

  // The maze's own plan has 18 passes.
  :unproven(best) = plan(row, 1_000_000) else panic("expected an unproven plan")
  expect model.replays_well(row, best.passes) and best.passes.size <= 16
}

test "the maze's plan is dropped if it's plaited" {
  loops: List<Loop> = [
    Loop { start: front(0), target: back(3), slack: 2, layer: 1 },
    Loop { start: back(1), target: front(2), slack: 3, layer: 2 },
    Loop { start: back(3), target: back(0), slack: 4, layer: 2 },
    Loop { start: front(1), target: back(4), slack: 0, layer: 1 },
  ]

  row = Row { needle_count: 5, max_shift: 1, loops }
  var effort = Effort.new(10_000_000)
  expect maze.explore(row, edit effort) is :solved(passes) and not model.replays_well(row, passes)
  expect explore_maze(row, edit effort) is :undecided and effort.left > 0
}

// How many of 40 wide rows each search has to find a plan for.
table RoughSearch | least_found: Int {
  // One row takes more effort than the test gives.
  beam            | 39
  // Of the rest, 13 can't be cut into stages, and 4 have a stage that gets no plan at this effort.
  stages          | 23
  // The rest get no plan at this effort. Their yarn is only just long enough for the one they came
  // from.
  waypoints       | 29
}

test "each search that proves nothing finds safe plans for wide rows, on both beds and with stacks" {
  set_time_limit(360s)
  search = each(RoughSearch.all)
  var found_count = 0
  for seed in 0..40 {
    made = scramble(u64(seed), 2 + seed % 4)
    row = if search is :waypoints { with_layers(made).row } else { made.row }
    var effort = Effort.new(2_000_000)
    found = match search {
      :beam => beam.find_plan(row, 0, edit effort)
      :stages => stages.find_plan(row, edit effort)
      :waypoints => waypoints.find_plan(row, edit effort)
    }

    passes = found else continue
    expect model.replays_well(row, passes)
    found_count += 1
  }

  expect found_count >= search.least_found
}
