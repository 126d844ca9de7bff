#include "checks.h"

#include <time.h>

// A call may take a byte for each step of effort, and a little for the row itself, up to `most`.
static size_t memory_limit(knit_Row row, uint64_t effort, size_t most) {
  size_t paid_for = effort < most ? effort + 128 * row.loops.size + (64 << 10) : most;
  return paid_for < most ? paid_for : most;
}

// A step takes about 10 ns. This allows 20 times that, for a slow machine, so it only catches a
// search that has stopped paying for its work.
double seconds_limit(uint64_t effort) { return 1 + 200e-9 * (double)effort; }

// The carriage meets the needles in order, and each pass is worth its trip.
static bool is_tidy(knit_Pass pass) {
  for (size_t n = 1; n < pass.needles.size; n++) {
    if (pass.needles.data[n - 1] >= pass.needles.data[n]) return false;
  }
  return pass.needles.size > 0;
}

static int compare_needles(const void *a, const void *b) { return *(const uint16_t *)a - *(const uint16_t *)b; }

// Moves a loop across if a tidy pass names its needle, and returns whether it did.
static bool carry(knit_Pass pass, knit_Needle *at) {
  if (at->bed != pass.from) return false;
  if (!bsearch(&at->index, pass.needles.data, pass.needles.size, sizeof at->index, compare_needles)) return false;
  *at = at->bed == knit_Bed_front ? (knit_Needle){knit_Bed_back, (uint16_t)(at->index - pass.shift)}
                                  : (knit_Needle){knit_Bed_front, (uint16_t)(at->index + pass.shift)};
  return true;
}

// Each loop is transferred in the same passes as the one a repeat before it.
static bool repeats_in_step(knit_Row row, knit_PassList passes) {
  for (uint64_t i = row.repeat; i < row.loops.size; i++) {
    knit_Needle earlier = row.loops.data[i - row.repeat].start, later = row.loops.data[i].start;
    for (size_t k = 0; k < passes.size; k++) {
      if (carry(passes.data[k], &earlier) != carry(passes.data[k], &later)) return false;
    }
  }
  return true;
}

Outcome plan_in_memory(knit_Row row, uint64_t effort, size_t most_memory) {
  knit_Heap heap = {.limit = memory_limit(row, effort, most_memory)};
  knit_AnswerOrNoSuchNeedle result;
  clock_t began = clock();
  EXPECT(knit_try_plan(&heap, &row, effort, &result) == knit_RETURNED);
  EXPECT((double)(clock() - began) / CLOCKS_PER_SEC <= seconds_limit(effort));
  EXPECT(result.kind == knit_AnswerOrNoSuchNeedle_ok);

  Outcome outcome = {.kind = result.ok.kind};
  if (outcome.kind == knit_Answer_shortest || outcome.kind == knit_Answer_unproven) {
    knit_PassList passes = outcome.kind == knit_Answer_shortest ? result.ok.shortest : result.ok.unproven.passes;
    EXPECT(machine_replay(&row, passes, NULL) == NULL);
    EXPECT(knit_is_safe_plan(&row, (knit_PassSlice){passes.data, passes.size}));
    outcome.pass_count = passes.size;
    outcome.min_passes = outcome.kind == knit_Answer_shortest ? passes.size : (size_t)result.ok.unproven.min_passes;
    for (size_t k = 0; k < passes.size; k++) {
      EXPECT(is_tidy(passes.data[k]));
      outcome.transfer_count += passes.data[k].needles.size;
    }
    outcome.is_in_step = row.repeat > 0 && repeats_in_step(row, passes);
  } else if (outcome.kind == knit_Answer_gave_up) {
    outcome.min_passes = (size_t)result.ok.gave_up;
  } else if (result.ok.impossible.kind == knit_Obstacle_stuck) {
    outcome.stuck_count = (size_t)(result.ok.impossible.stuck.second - result.ok.impossible.stuck.first + 1);
  }

  knit_free_heap(&heap);
  return outcome;
}

Outcome plan_row(knit_Row row, uint64_t effort) {
  bool is_real = row.needle_count <= 216 && row.max_shift <= 4 && effort <= knit_default_effort;
  return plan_in_memory(row, effort, is_real ? USUAL_MEMORY : MOST_MEMORY);
}

Outcome plan_and_free(knit_Row row, uint64_t effort) {
  Outcome outcome = plan_row(row, effort);
  free(row.loops.data);
  return outcome;
}

bool is_shortest(Outcome outcome, size_t pass_count) {
  return outcome.kind == knit_Answer_shortest && outcome.pass_count == pass_count;
}

bool has_plan(Outcome outcome) {
  return outcome.kind == knit_Answer_shortest || outcome.kind == knit_Answer_unproven;
}

bool has_plan_within(Outcome outcome, size_t pass_count) {
  return has_plan(outcome) && outcome.pass_count <= pass_count;
}

bool is_as_good(Outcome ours, Outcome theirs) {
  if (ours.kind == knit_Answer_impossible) return !has_plan(theirs);
  if (theirs.kind == knit_Answer_impossible || ours.min_passes < theirs.min_passes) return false;
  return !has_plan(theirs) || has_plan_within(ours, theirs.pass_count);
}

bool is_safe(knit_Row row, const knit_Pass *passes, size_t count) {
  knit_Heap heap = {0};
  bool verdict;
  EXPECT(knit_try_is_safe_plan(&heap, &row, (knit_PassSlice){passes, count}, &verdict) == knit_RETURNED);
  knit_free_heap(&heap);
  return verdict;
}
