// Tests panels of many cables, with and without a repeat, and from either end.
#include "../rows.h"
#include "checks.h"

// These need far more effort than most made-up rows do, and their copies often clash.
static void test_made_up_panels(void) {
  seed_rows(6);
  for (int round = 0; round < 60; round++) {
    Panel panel = {.groups = 4 + random_below(6)};
    for (int i = random_below(3); i >= 0; i--) panel.widths[i] = 1 + random_below(4);
    panel.max_shift = 1 + random_below(4);
    panel.slack = 2 + random_below(2);
    panel.has_purls = random_below(2);

    knit_Row row = repeating_panel(panel);
    uint64_t effort = (uint64_t)1 << (20 + random_below(5));
    Outcome hinted = plan_row(row, effort), whole = plan_and_free(with_repeat(row, 0), effort);
    EXPECT(is_as_good(hinted, whole));
  }
}

// The limits are what these rows get with no repeat.
static void test_panels_that_are_best_planned_whole(void) {
  EXPECT(has_plan_within(plan_and_free(repeating_panel((Panel){8, {1, 2, 3}, 2, 2, false}), knit_default_effort), 18));
  EXPECT(has_plan_within(plan_and_free(repeating_panel((Panel){8, {2, 4}, 3, 3, false}), knit_default_effort), 25));
  EXPECT(has_plan_within(plan_and_free(repeating_panel((Panel){6, {3, 2, 3}, 4, 3, true}), knit_default_effort), 9));
}

static void test_panels_from_either_end(void) {
  for (uint64_t repeat = 0; repeat <= 36; repeat += 36) {
    knit_Row row = with_repeat(mixed_panel(8, 4), repeat);
    EXPECT(has_plan_within(plan_row(row, knit_default_effort), 9));
    EXPECT(has_plan_within(plan_and_free(from_other_end(row), knit_default_effort), 9));
  }

  EXPECT(has_plan_within(plan_and_free(graded_panel(6, 4), knit_default_effort), 7));
  EXPECT(has_plan_within(plan_and_free(from_other_end(graded_panel(6, 4)), knit_default_effort), 7));
}

static void test_ropes_at_other_efforts(void) {
  knit_Row row = repeating_panel((Panel){18, {3}, 2, 2, false});
  EXPECT(row.loops.size == 146 && row.repeat == 16);
  EXPECT(has_plan_within(plan_row(row, 5000000), 21));
  EXPECT(has_plan_within(plan_row(row, 10000000), 21));
  EXPECT(has_plan_within(plan_row(row, 20000000), 19));
  EXPECT(has_plan_within(plan_row(row, knit_default_effort), 18));

  // The copied plan is as short as the whole row's, but only the whole row gives that lower bound.
  Outcome most = plan_and_free(row, 300000000);
  EXPECT(has_plan_within(most, 18) && most.min_passes >= 8);
  EXPECT(most.pass_count < 18 || most.is_in_step);
}

int main(void) {
  test_made_up_panels();
  test_panels_that_are_best_planned_whole();
  test_panels_from_either_end();
  test_ropes_at_other_efforts();
}
