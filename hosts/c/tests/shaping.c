// Tests that wide rows with no layers get safe plans, and that those are as good as they've been.
#include "../rows.h"
#include "checks.h"

static void test_real_rows(void) {
  seed_rows(1);
  EXPECT(is_shortest(plan_and_free(sleeve(1000, 4), knit_default_effort), 3));
  EXPECT(plan_and_free(sleeve(200, UINT16_MAX), knit_default_effort).pass_count == 3);
  EXPECT(is_shortest(plan_and_free(aran(1000, 1, 4), knit_default_effort), 3));
  EXPECT(plan_and_free(lace(200, 2, 4), knit_default_effort).kind == knit_Answer_shortest);
  EXPECT(has_plan(plan_and_free(lace(200, 4, 4), knit_default_effort)));
  EXPECT(has_plan(plan_and_free(aran(200, 3, 4), knit_default_effort)));

  Outcome gathered = plan_and_free(gather(200, 4), knit_default_effort);
  EXPECT(has_plan(gathered) && gathered.pass_count <= 80);
}

// An unsafe plan from any of the searches would stop the call. Which search has the last word
// depends on the effort, so that's drawn too.
static void test_both_beds_and_stacks(void) {
  seed_rows(2);
  for (int round = 0; round < 50 * TWO_BED_PATTERN_COUNT; round++) {
    int count = 24 + 2 * random_below(60), size = 1 + random_below(3), max_shift = 1 + random_below(4);
    Pattern *pattern = two_bed_patterns[round % TWO_BED_PATTERN_COUNT];
    plan_and_free(pattern(count, size, max_shift), (uint64_t)1 << (15 + random_below(9)));
  }

  for (int i = 0; i < TWO_BED_PATTERN_COUNT; i++) {
    EXPECT(has_plan(plan_and_free(two_bed_patterns[i](200, 1, 2), knit_default_effort)));
  }
}

// The best that the default effort has done for a wide row.
typedef struct {
  Pattern *pattern;
  int count, size, max_shift;
  size_t pass_count, transfer_count, min_passes;
} Record;

static const Record records[] = {
    // pattern, count, size, max_shift, passes, transfers, lower bound
    {cables_on_purl, 140, 2, 1, 11, 228, 8},
    {cables_on_purl, 140, 3, 1, 26, 510, 9},
    {cables_on_purl, 140, 3, 2, 14, 478, 7},
    {cables_on_purl, 140, 3, 4, 9, 554, 6},
    {cables_on_purl, 200, 3, 8, 7, 374, 5},
    {aran, 200, 2, 1, 8, 642, 8},
    {aran, 200, 3, 2, 17, 408, 7},
    {aran, 200, 3, 4, 10, 328, 6},
    {lace, 200, 4, 1, 9, 523, 9},
    {lace, 200, 4, 4, 8, 437, 6},
    {lace, 200, 3, 16, 7, 405, 5},
    {lace, 200, 2, 50, 5, 295, 4},
    {stacked_lace, 200, 4, 2, 7, 459, 7},
    {stacked_lace, 200, 4, 4, 8, 364, 6},
    {rib, 200, 1, 1, 6, 13, 6},
    {rib, 200, 2, 2, 6, 212, 6},
    {rib_to_plain, 200, 1, 1, 11, 640, 9},
    {rib_to_plain, 200, 2, 2, 8, 688, 7},
    {narrowed_tube, 200, 3, 4, 5, 33, 5},
    {turned_tube, 200, 1, 1, 7, 798, 7},
    {turned_tube, 200, 3, 2, 18, 1192, 8},
};

// Nothing else notices if plans grow longer, move more loops or are proven less often. A row always
// gets the same answer, so there's no allowance. If you beat a record, write in the new one.
static void test_records(void) {
  bool is_worse = false;
  for (size_t i = 0; i < sizeof records / sizeof *records; i++) {
    Record best = records[i];
    seed_rows(1);
    Outcome now = plan_and_free(best.pattern(best.count, best.size, best.max_shift), knit_default_effort);
    EXPECT(has_plan(now));

    // Passes come first, so a shorter plan may make more transfers.
    if (now.pass_count > best.pass_count || now.min_passes < best.min_passes ||
        (now.pass_count == best.pass_count && now.transfer_count > best.transfer_count)) {
      printf("records[%zu]: %zu passes, %zu transfers and a lower bound of %zu, where it had %zu, %zu and %zu\n", i,
             now.pass_count, now.transfer_count, now.min_passes, best.pass_count, best.transfer_count, best.min_passes);
      is_worse = true;
    }
  }

  EXPECT(!is_worse);
}

// Plans a row, with more effort each time that the search gives up, as far as the default.
static Outcome plan_until_decided(knit_Row row, uint64_t effort) {
  Outcome outcome = plan_row(row, effort);
  while (outcome.kind == knit_Answer_gave_up && effort < knit_default_effort) {
    effort = 8 * effort < knit_default_effort ? 8 * effort : knit_default_effort;
    outcome = plan_row(row, effort);
  }
  return outcome;
}

static bool moves_sideways(knit_Row row) {
  for (size_t i = 0; i < row.loops.size; i++) {
    if (row.loops.data[i].start.index != row.loops.data[i].target.index) return true;
  }
  return false;
}

// Whatever the effort and however busy the row, the call returns and any plan is safe. With the
// default effort at most, each row that's known to have a plan gets one.
static void test_made_up_rows(void) {
  int undecided_count = 0;
  seed_rows(1636530350863846069u);
  for (int round = 0; round < 300; round++) {
    int count = 8 + random_below(40), size = 1 + random_below(4), max_shift = random_below(5);
    bool has_cables = round % 2;
    knit_Row row = has_cables ? aran(count, size, max_shift) : lace(count, size, max_shift);
    Outcome outcome = plan_until_decided(row, (uint64_t)1 << random_below(23));

    if (max_shift == 0 && moves_sideways(row)) {
      EXPECT(outcome.kind == knit_Answer_impossible);
    } else if (outcome.kind == knit_Answer_gave_up) {
      // Two rows, with the widest cables on a bed that barely slides, need 20 times the effort.
      EXPECT(has_cables && size == 4 && max_shift == 1 && ++undecided_count <= 2);
    } else {
      EXPECT(has_plan(outcome));
    }

    free(row.loops.data);
  }
}

int main(void) {
  test_real_rows();
  test_both_beds_and_stacks();
  test_records();
  test_made_up_rows();
}
