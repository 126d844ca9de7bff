// Tests wide rows that have layers.
#include "../rows.h"
#include "checks.h"

static void test_wide_rows_with_layers(void) {
  EXPECT(is_shortest(plan_and_free(mirrored_ropes(16, 3, 4), knit_default_effort), 4));
  EXPECT(has_plan_within(plan_and_free(mixed_panel(8, 4), knit_default_effort), 12));
  EXPECT(has_plan_within(plan_and_free(in_one_layer(feather_and_fan(8, 2)), knit_default_effort), 7));

  // These are planned in legs. The limits are the best that has been done.
  seed_rows(1);
  EXPECT(has_plan_within(plan_and_free(mixed_panel(8, 2), knit_default_effort), 18));
  EXPECT(has_plan_within(plan_and_free(in_drawn_layers(aran(200, 3, 1)), knit_default_effort), 19));
  EXPECT(has_plan_within(plan_and_free(in_drawn_layers(lace(200, 4, 4)), knit_default_effort), 12));
  EXPECT(has_plan_within(plan_and_free(in_drawn_layers(gather(200, 4)), knit_default_effort), 110));
}

// The row is as it should be, but for one pair of facing loops that would have to change places.
static void test_a_fault_in_a_wide_row(void) {
  knit_Row row = in_one_layer(flat_row((int[200]){0}, 200, 2, 0, 8));
  row.loops.data[100].layer = 2;
  row.loops.data[101].start = (knit_Needle){knit_Bed_back, row.loops.data[100].start.index};
  row.loops.data[101].target = row.loops.data[100].target;

  knit_AnswerOrNoSuchNeedle result = knit_plan(&row, knit_default_effort);
  EXPECT(result.kind == knit_AnswerOrNoSuchNeedle_ok && result.ok.kind == knit_Answer_impossible);
  EXPECT(result.ok.impossible.kind == knit_Obstacle_stuck);
  EXPECT(result.ok.impossible.stuck.first == 100 && result.ok.impossible.stuck.second == 101);
  free(row.loops.data);
}

// Whichever search has the last word, its plan keeps the layers, and it stays within its effort.
static void test_made_up_layers(void) {
  seed_rows(3);
  for (int round = 0; round < 400; round++) {
    int count = 12 + 2 * random_below(30), size = 1 + random_below(3), max_shift = random_below(5);
    int kind = round % (TWO_BED_PATTERN_COUNT + 2);
    Pattern *pattern = kind == 0 ? aran : kind == 1 ? lace : two_bed_patterns[kind - 2];
    knit_Row row = in_drawn_layers(pattern(count, size, max_shift));
    for (int slips = random_below(8); slips > 0; slips--) row.loops.data[random_below(count)].layer = (uint16_t)random_below(3);
    plan_and_free(row, (uint64_t)1 << (12 + random_below(12)));
  }
}

// Comparing every two loops of such a row would take far longer than the effort allows.
static void test_largest_rows_with_layers(void) {
  EXPECT(is_shortest(plan_and_free(mirrored_ropes(125, 3, 4), knit_default_effort), 4));
  for (uint64_t effort = 100; effort <= knit_default_effort; effort *= 100) {
    plan_and_free(in_one_layer(sleeve(MAX_NEEDLES, 1)), effort);
    plan_and_free(mirrored_ropes(8000, 3, UINT16_MAX), effort);
    plan_and_free(in_one_layer(flat_row((int[]){30000}, 1, 0, 1, 30000)), effort);
    plan_and_free(in_one_layer(flat_row((int[]){5, 3, 1, -1, -3, -5}, 6, UINT16_MAX, UINT16_MAX, 30000)), effort);

    // Every two loops of a stack have to be compared.
    knit_Row stack = in_one_layer(sleeve(MAX_NEEDLES, 1));
    for (int i = 1; i < MAX_NEEDLES; i++) stack.loops.data[i] = stack.loops.data[0];
    plan_and_free(stack, effort);
  }
}

int main(void) {
  test_wide_rows_with_layers();
  test_a_fault_in_a_wide_row();
  test_made_up_layers();
  test_largest_rows_with_layers();
}
