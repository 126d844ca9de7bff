// Tests the library as the firmware sees it: on wide rows, at the ends of its ranges, and when it's
// misused or short of memory. Every plan is replayed on the simulated machine.
#include <stdlib.h>
#include <string.h>
#include <time.h>
#include "rows.h"
#include "tests/checks.h"

static void test_real_rows(void) {
  seed_rows(1);
  EXPECT(is_shortest(plan_and_free(sleeve(1000, 4), knit_default_effort), 3));
  EXPECT(plan_and_free(sleeve(200, UINT16_MAX), knit_default_effort).pass_count == 3);
  EXPECT(is_shortest(plan_and_free(aran(1000, 1, 4), knit_default_effort), 3));
  EXPECT(plan_and_free(lace(200, 2, 4), knit_default_effort).kind == knit_Answer_shortest);
  EXPECT(has_plan(plan_and_free(lace(200, 4, 4), knit_default_effort)));
  EXPECT(has_plan(plan_and_free(aran(200, 3, 4), knit_default_effort)));

  Outcome gathered = plan_and_free(gather(200, 4), knit_default_effort);
  EXPECT(has_plan(gathered) && gathered.pass_count <= 80);
}

// An unsafe plan from any of the searches would stop the call. Which search has the last word
// depends on the effort, so that's drawn too.
static void test_both_beds_and_stacks(void) {
  seed_rows(2);
  for (int round = 0; round < 50 * TWO_BED_PATTERN_COUNT; round++) {
    int count = 24 + 2 * random_below(60), size = 1 + random_below(3), max_shift = 1 + random_below(4);
    Pattern *pattern = two_bed_patterns[round % TWO_BED_PATTERN_COUNT];
    plan_and_free(pattern(count, size, max_shift), (uint64_t)1 << (15 + random_below(9)));
  }

  for (int i = 0; i < TWO_BED_PATTERN_COUNT; i++) {
    EXPECT(has_plan(plan_and_free(two_bed_patterns[i](200, 1, 2), knit_default_effort)));
  }
}

// The best that the default effort has done for a wide row.
typedef struct {
  Pattern *pattern;
  int count, size, max_shift;
  size_t pass_count, transfer_count, min_passes;
} Record;

static const Record records[] = {
    // pattern, count, size, max_shift, passes, transfers, lower bound
    {cables_on_purl, 140, 2, 1, 11, 228, 8},
    {cables_on_purl, 140, 3, 1, 26, 510, 9},
    {cables_on_purl, 140, 3, 2, 14, 478, 7},
    {cables_on_purl, 140, 3, 4, 9, 554, 6},
    {cables_on_purl, 200, 3, 8, 7, 374, 5},
    {aran, 200, 2, 1, 8, 642, 8},
    {aran, 200, 3, 2, 17, 408, 7},
    {aran, 200, 3, 4, 10, 328, 6},
    {lace, 200, 4, 1, 9, 523, 9},
    {lace, 200, 4, 4, 8, 437, 6},
    {lace, 200, 3, 16, 7, 405, 5},
    {lace, 200, 2, 50, 5, 295, 4},
    {stacked_lace, 200, 4, 2, 7, 459, 7},
    {stacked_lace, 200, 4, 4, 8, 364, 6},
    {rib, 200, 1, 1, 6, 13, 6},
    {rib, 200, 2, 2, 6, 212, 6},
    {rib_to_plain, 200, 1, 1, 11, 640, 9},
    {rib_to_plain, 200, 2, 2, 8, 688, 7},
    {narrowed_tube, 200, 3, 4, 5, 33, 5},
    {turned_tube, 200, 1, 1, 7, 798, 7},
    {turned_tube, 200, 3, 2, 18, 1192, 8},
};

// Nothing else notices if plans grow longer, move more loops or are proven less often. A row always
// gets the same answer, so there's no allowance. If you beat a record, write in the new one.
static void test_records(void) {
  bool is_worse = false;
  for (size_t i = 0; i < sizeof records / sizeof *records; i++) {
    Record best = records[i];
    seed_rows(1);
    Outcome now = plan_and_free(best.pattern(best.count, best.size, best.max_shift), knit_default_effort);
    EXPECT(has_plan(now));

    // Passes come first, so a shorter plan may make more transfers.
    if (now.pass_count > best.pass_count || now.min_passes < best.min_passes ||
        (now.pass_count == best.pass_count && now.transfer_count > best.transfer_count)) {
      printf("records[%zu]: %zu passes, %zu transfers and a lower bound of %zu, where it had %zu, %zu and %zu\n", i,
             now.pass_count, now.transfer_count, now.min_passes, best.pass_count, best.transfer_count, best.min_passes);
      is_worse = true;
    }
  }

  EXPECT(!is_worse);
}

// Plans a row, with more effort each time that the search gives up, as far as the default.
static Outcome plan_until_decided(knit_Row row, uint64_t effort) {
  Outcome outcome = plan_row(row, effort);
  while (outcome.kind == knit_Answer_gave_up && effort < knit_default_effort) {
    effort = 8 * effort < knit_default_effort ? 8 * effort : knit_default_effort;
    outcome = plan_row(row, effort);
  }
  return outcome;
}

static bool moves_sideways(knit_Row row) {
  for (size_t i = 0; i < row.loops.size; i++) {
    if (row.loops.data[i].start.index != row.loops.data[i].target.index) return true;
  }
  return false;
}

// Whatever the effort and however busy the row, the call returns and any plan is safe. With the
// default effort at most, each row that's known to have a plan gets one.
static void test_made_up_rows(void) {
  int undecided_count = 0;
  seed_rows(1636530350863846069u);
  for (int round = 0; round < 300; round++) {
    int count = 8 + random_below(40), size = 1 + random_below(4), max_shift = random_below(5);
    bool has_cables = round % 2;
    knit_Row row = has_cables ? aran(count, size, max_shift) : lace(count, size, max_shift);
    Outcome outcome = plan_until_decided(row, (uint64_t)1 << random_below(23));

    if (max_shift == 0 && moves_sideways(row)) {
      EXPECT(outcome.kind == knit_Answer_impossible);
    } else if (outcome.kind == knit_Answer_gave_up) {
      // Two rows, with the widest cables on a bed that barely slides, need 20 times the effort.
      EXPECT(has_cables && size == 4 && max_shift == 1 && ++undecided_count <= 2);
    } else {
      EXPECT(has_plan(outcome));
    }

    free(row.loops.data);
  }
}

// One loop walks along a bed that slides 1, which takes a pass for each needle.
static Outcome walk(int distance, uint64_t effort) {
  knit_Row row = flat_row(&distance, 1, 0, 1, 0);
  row.needle_count = 40;
  return plan_and_free(row, effort);
}

static void test_running_out_of_effort(void) {
  Outcome outcome = walk(30, 1000000);
  EXPECT(outcome.kind == knit_Answer_unproven && outcome.pass_count == 30);
  EXPECT(outcome.min_passes < knit_max_lower_bound);
}

static void test_more_than_the_default_effort(void) {
  // The one step more is too little for a plan, so the first attempt's has to be kept.
  Outcome usual = walk(30, knit_default_effort), more = walk(30, knit_default_effort + 1);
  EXPECT(has_plan(more) && more.pass_count == usual.pass_count && more.min_passes == usual.min_passes);

  clock_t began = clock();
  EXPECT(plan_and_free(tight_cable(8, 2, 1), UINT64_MAX).kind == knit_Answer_impossible);
  EXPECT((double)(clock() - began) / CLOCKS_PER_SEC <= seconds_limit(knit_default_effort));
}

// This tries every schedule that there is, which takes about half a minute.
static void test_limit_of_proofs(void) {
  Outcome outcome = walk(30, UINT64_MAX);
  EXPECT(outcome.kind == knit_Answer_unproven && outcome.pass_count == 30);
  EXPECT(outcome.min_passes == knit_max_lower_bound);
}

// These are far beyond any real machine. They only have to be answered, within the memory limit.
static void test_largest_rows(void) {
  seed_rows(18028742422194414629u);
  plan_and_free(sleeve(MAX_NEEDLES, 1), knit_default_effort);
  plan_and_free(aran(MAX_NEEDLES - 16, 3, UINT16_MAX), knit_default_effort);

  plan_and_free(flat_row((int[]){5, 3, 1, -1, -3, -5}, 6, UINT16_MAX, UINT16_MAX, 30000), knit_default_effort);
  plan_and_free(flat_row((int[]){30000}, 1, 0, 1, 30000), knit_default_effort);
  EXPECT(is_shortest(plan_and_free(flat_row((int[]){30000}, 1, 0, UINT16_MAX, 30000), UINT64_MAX), 2));
}

// These rows keep the searches busy until the effort is gone, and `plan_row` holds them to its limits.
static void test_effort_limits_memory(void) {
  for (uint64_t effort = 1000; effort <= 10000000; effort *= 10) {
    seed_rows(1);
    plan_and_free(aran(1000, 3, 4), effort);
    plan_and_free(aran(200, 3, 1000), effort);
    plan_and_free(in_drawn_layers(aran(1000, 3, 4)), effort);
    plan_and_free(in_drawn_layers(gather(1000, 4)), effort);
    plan_and_free(flat_row((int[]){30000}, 1, 0, 1, 30000), effort);
    plan_and_free(flat_row((int[]){7, 5, 3, 1, -1, -3, -5, -7}, 8, 1, 20, 300), effort);
  }
}

// A cable whose yarn is too tight to cross takes the most memory of any real row that we know, since
// its layouts are listed all along the bed.
static void test_tight_cables(void) {
  seed_rows(14937417242839812629u);
  for (int width = 2; width <= 6; width += 2) {
    knit_Row row = tight_cable(200, width, 1);
    for (uint64_t effort = 1000; effort < knit_default_effort; effort *= 4) {
      plan_in_memory(row, effort, TIGHT_CABLE_MEMORY);
    }

    EXPECT(plan_in_memory(row, knit_default_effort, TIGHT_CABLE_MEMORY).kind == knit_Answer_impossible);
    row = in_drawn_layers(row);
    EXPECT(plan_in_memory(row, knit_default_effort, TIGHT_CABLE_MEMORY).kind == knit_Answer_impossible);
    free(row.loops.data);
  }
}

static void test_trying_again_after_the_cap(void) {
  knit_Row row = flat_row((int[200]){[100] = 2, 2, -2, -2}, 200, 1, 1, 8);
  row.loops.data[99].slack = row.loops.data[101].slack = row.loops.data[103].slack = 3;

  knit_AnswerOrNoSuchNeedle result;
  knit_Heap heap = {.limit = 1000000};
  EXPECT(knit_try_plan(&heap, &row, knit_default_effort, &result) == knit_OUT_OF_MEMORY);
  EXPECT(knit_try_plan(&heap, &row, 500000, &result) == knit_HEAP_LOST);

  knit_Heap new_heap = {.limit = 1000000};
  EXPECT(knit_try_plan(&new_heap, &row, 500000, &result) == knit_RETURNED);
  EXPECT(result.kind == knit_AnswerOrNoSuchNeedle_ok && result.ok.kind == knit_Answer_gave_up);
  knit_free_heap(&new_heap);
  free(row.loops.data);
}

static void test_bad_calls(void) {
  knit_Row row = sleeve(200, 4);
  knit_AnswerOrNoSuchNeedle result;
  knit_Heap small = {.limit = 1000};
  EXPECT(knit_try_plan(&small, &row, knit_default_effort, &result) == knit_OUT_OF_MEMORY);

  row.loops.data[7].target.index = row.needle_count;
  result = knit_plan(&row, knit_default_effort);
  EXPECT(result.kind == knit_AnswerOrNoSuchNeedle_failed && result.failed.loop_index == 7);

  knit_Heap heap = {0};
  row.loops.data[7].target = (knit_Needle){.bed = 2, .index = 7};
  EXPECT(knit_try_plan(&heap, &row, knit_default_effort, &result) != knit_RETURNED);
  free(row.loops.data);
}

int main(int argc, char **argv) {
  test_bad_calls();
  test_trying_again_after_the_cap();
  test_real_rows();
  test_made_up_rows();
  test_largest_rows();
  test_both_beds_and_stacks();
  test_records();
  test_effort_limits_memory();
  test_tight_cables();
  test_running_out_of_effort();
  test_more_than_the_default_effort();
  if (argc > 1 && !strcmp(argv[1], "--slow")) test_limit_of_proofs();
  puts("The C tests passed.");
}
