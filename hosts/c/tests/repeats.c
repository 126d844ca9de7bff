// Tests wide rows that say that they repeat.
#include <time.h>
#include "../rows.h"
#include "checks.h"

static void test_wide_rows_that_repeat(void) {
  EXPECT(plan_and_free(without_layers(mixed_panel(8, 4)), 500000).kind == knit_Answer_gave_up);
  Outcome copied = plan_and_free(with_repeat(without_layers(mixed_panel(8, 4)), 18), 500000);
  EXPECT(has_plan_within(copied, 7) && copied.is_in_step);
  EXPECT(is_shortest(plan_and_free(with_repeat(without_layers(mixed_panel(8, 4)), 18), knit_default_effort), 6));
  EXPECT(is_shortest(plan_and_free(with_repeat(mirrored_ropes(500, 3, 4), 16), knit_default_effort), 4));
  EXPECT(is_shortest(plan_and_free(with_repeat(mirrored_ropes(16, 3, 4), UINT64_MAX), knit_default_effort), 4));
}

// Whether or not the copies clash, the plan is safe and stays within its effort, and the answer squares
// with the one that the row gets with no repeat, and is as good.
static void test_made_up_repeats(void) {
  int decided_count = 0, decided_whole_count = 0;
  seed_rows(4);
  for (int round = 0; round < 600; round++) {
    int repeat = 4 + random_below(14), size = 1 + random_below(3), max_shift = random_below(5);
    Pattern *pattern = (Pattern *[]){aran, lace, cables_on_purl, stacked_lace, rib_to_plain}[round % 5];
    knit_Row row = pattern(repeat + 1, size, max_shift);
    if (random_below(2)) row = in_drawn_layers(row);
    row = repeated(row, repeat, repeat + 1 + random_below(160), random_below(4));

    uint64_t effort = (uint64_t)1 << (12 + random_below(11));
    Outcome hinted = plan_row(row, effort), whole = plan_and_free(with_repeat(row, 0), effort);
    if (has_plan(hinted)) EXPECT(whole.kind != knit_Answer_impossible && whole.min_passes <= hinted.pass_count);
    if (has_plan(whole)) EXPECT(hinted.kind != knit_Answer_impossible && hinted.min_passes <= whole.pass_count);
    EXPECT(is_as_good(hinted, whole));
    decided_count += hinted.kind != knit_Answer_gave_up;
    decided_whole_count += whole.kind != knit_Answer_gave_up;
  }

  EXPECT(decided_count > decided_whole_count);
}

static void test_stuck_row_that_repeats(void) {
  knit_Row row = repeated(tight_cable(20, 5, 1), 18, 198, 8);
  clock_t began = clock();
  EXPECT(plan_in_memory(row, knit_default_effort, TIGHT_CABLE_MEMORY).stuck_count == 3);
  clock_t usual = clock() - began;

  began = clock();
  EXPECT(plan_in_memory(row, UINT64_MAX, TIGHT_CABLE_MEMORY).stuck_count == 3);
  EXPECT(clock() - began <= 3 * usual);
  free(row.loops.data);
}

// Copying a plan along such a row, and checking it, can be far more work than finding it.
static void test_largest_rows_that_repeat(void) {
  EXPECT(is_shortest(plan_and_free(with_repeat(mirrored_ropes(2000, 3, 4), 16), knit_default_effort), 4));
  for (uint64_t effort = 100; effort <= knit_default_effort; effort *= 100) {
    // The simulated machine would take too long over these, if the effort were enough for a plan.
    if (effort < knit_default_effort) plan_and_free(with_repeat(mirrored_ropes(8000, 3, 4), 16), effort);
    plan_and_free(with_repeat(mirrored_ropes(8000, 3, UINT16_MAX), 32000), effort);

    // One loop has a plan of 2 passes, but every two of its copies would have to be compared.
    plan_and_free(in_one_layer(repeated(flat_row((int[]){30000}, 1, 2, UINT16_MAX, 0), 1, 30000, 0)), effort);

    // One loop has a plan of 2,000 passes.
    plan_and_free(repeated(flat_row((int[]){2000}, 1, 2, 1, 2000), 1, 60000, 0), effort);
  }
}

// This row's copied plan takes about 12 MB, and is kept while the row is planned whole. The simulated
// machine would take too long to replay it.
static void test_memory_for_a_huge_copied_plan(void) {
  knit_Row row = repeated(flat_row((int[]){100}, 1, 2, 1, 100), 1, 60000, 0);
  knit_Heap heap = {.limit = WORST_ROW_MEMORY};
  knit_AnswerOrNoSuchNeedle result;
  EXPECT(knit_try_plan(&heap, &row, knit_default_effort, &result) == knit_RETURNED);
  EXPECT(result.kind == knit_AnswerOrNoSuchNeedle_ok && result.ok.kind == knit_Answer_unproven);

  knit_PassList passes = result.ok.unproven.passes;
  EXPECT(passes.size == 100 && is_safe(row, passes.data, passes.size));
  knit_free_heap(&heap);
  free(row.loops.data);
}

int main(void) {
  test_wide_rows_that_repeat();
  test_made_up_repeats();
  test_stuck_row_that_repeats();
  test_largest_rows_that_repeat();
  test_memory_for_a_huge_copied_plan();
}
