// Tests the library when it's short of effort or memory, at the ends of its ranges, and when it's misused.
#include <time.h>
#include "../rows.h"
#include "checks.h"

static void test_running_out_of_effort(void) {
  Outcome outcome = plan_and_free(long_walk(), 1000000);
  EXPECT(outcome.kind == knit_Answer_unproven && outcome.pass_count == 30);
  EXPECT(outcome.min_passes < knit_max_lower_bound);
}

static void test_more_than_the_default_effort(void) {
  // The one step more is too little for a plan, so the first attempt's has to be kept.
  Outcome usual = plan_and_free(long_walk(), knit_default_effort);
  Outcome more = plan_and_free(long_walk(), knit_default_effort + 1);
  EXPECT(has_plan(more) && more.pass_count == usual.pass_count && more.min_passes == usual.min_passes);

  clock_t began = clock();
  EXPECT(plan_and_free(tight_cable(8, 2, 1), UINT64_MAX).kind == knit_Answer_impossible);
  EXPECT((double)(clock() - began) / CLOCKS_PER_SEC <= seconds_limit(knit_default_effort));
}

// These rows keep the searches busy until the effort is gone, and `plan_row` holds them to its limits.
static void test_effort_limits_memory(void) {
  for (uint64_t effort = 1000; effort <= 10000000; effort *= 10) {
    seed_rows(1);
    plan_and_free(aran(1000, 3, 4), effort);
    plan_and_free(aran(200, 3, 1000), effort);
    plan_and_free(in_drawn_layers(aran(1000, 3, 4)), effort);
    plan_and_free(in_drawn_layers(gather(1000, 4)), effort);
    plan_and_free(flat_row((int[]){30000}, 1, 0, 1, 30000), effort);
    plan_and_free(flat_row((int[]){7, 5, 3, 1, -1, -3, -5, -7}, 8, 1, 20, 300), effort);
  }
}

// A cable whose yarn is too tight to cross takes the most memory of any real row that we know, since
// its layouts are listed all along the bed.
static void test_tight_cables(void) {
  seed_rows(14937417242839812629u);
  for (int width = 2; width <= 6; width += 2) {
    knit_Row row = tight_cable(200, width, 1);
    for (uint64_t effort = 1000; effort < knit_default_effort; effort *= 4) {
      plan_in_memory(row, effort, TIGHT_CABLE_MEMORY);
    }

    EXPECT(plan_in_memory(row, knit_default_effort, TIGHT_CABLE_MEMORY).kind == knit_Answer_impossible);
    row = in_drawn_layers(row);
    EXPECT(plan_in_memory(row, knit_default_effort, TIGHT_CABLE_MEMORY).kind == knit_Answer_impossible);
    free(row.loops.data);
  }
}

static void test_trying_again_after_the_cap(void) {
  knit_Row row = flat_row((int[200]){[100] = 2, 2, -2, -2}, 200, 1, 1, 8);
  row.loops.data[99].slack = row.loops.data[101].slack = row.loops.data[103].slack = 3;

  knit_AnswerOrNoSuchNeedle result;
  knit_Heap heap = {.limit = 1000000};
  EXPECT(knit_try_plan(&heap, &row, knit_default_effort, &result) == knit_OUT_OF_MEMORY);
  EXPECT(knit_try_plan(&heap, &row, 500000, &result) == knit_HEAP_LOST);

  knit_Heap new_heap = {.limit = 1000000};
  EXPECT(knit_try_plan(&new_heap, &row, 500000, &result) == knit_RETURNED);
  EXPECT(result.kind == knit_AnswerOrNoSuchNeedle_ok && result.ok.kind == knit_Answer_gave_up);
  knit_free_heap(&new_heap);
  free(row.loops.data);
}

// These are far beyond any real machine. They only have to be answered, within the memory limit.
static void test_largest_rows(void) {
  seed_rows(18028742422194414629u);
  plan_and_free(sleeve(MAX_NEEDLES, 1), knit_default_effort);
  plan_and_free(aran(MAX_NEEDLES - 16, 3, UINT16_MAX), knit_default_effort);

  plan_and_free(flat_row((int[]){5, 3, 1, -1, -3, -5}, 6, UINT16_MAX, UINT16_MAX, 30000), knit_default_effort);
  plan_and_free(flat_row((int[]){30000}, 1, 0, 1, 30000), knit_default_effort);
  EXPECT(is_shortest(plan_and_free(flat_row((int[]){30000}, 1, 0, UINT16_MAX, 30000), UINT64_MAX), 2));
}

static void test_bad_calls(void) {
  knit_Row row = sleeve(200, 4);
  knit_AnswerOrNoSuchNeedle result;
  knit_Heap small = {.limit = 1000};
  EXPECT(knit_try_plan(&small, &row, knit_default_effort, &result) == knit_OUT_OF_MEMORY);

  row.loops.data[7].target.index = row.needle_count;
  result = knit_plan(&row, knit_default_effort);
  EXPECT(result.kind == knit_AnswerOrNoSuchNeedle_failed && result.failed.loop_index == 7);

  knit_Heap heap = {0};
  row.loops.data[7].target = (knit_Needle){.bed = 2, .index = 7};
  EXPECT(knit_try_plan(&heap, &row, knit_default_effort, &result) != knit_RETURNED);
  free(row.loops.data);
}

int main(void) {
  test_running_out_of_effort();
  test_more_than_the_default_effort();
  test_effort_limits_memory();
  test_tight_cables();
  test_trying_again_after_the_cap();
  test_largest_rows();
  test_bad_calls();
}
