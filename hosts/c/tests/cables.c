// Tests cables that cross center stitches.
#include "../rows.h"
#include "checks.h"

static bool gets_plan(CenterCable cable, int max_shift) {
  return has_plan(plan_and_free(center_cables(1, cable, max_shift), knit_default_effort));
}

static void test_common_center_cables(void) {
  for (int has_purls = 0; has_purls <= 1; has_purls++) {
    EXPECT(gets_plan((CenterCable){2, 2, 2, has_purls, {1, 3, 2}}, 2));
    EXPECT(gets_plan((CenterCable){2, 2, 2, has_purls, {2, 3, 1}}, 2));
  }

  EXPECT(gets_plan((CenterCable){3, 1, 3, false, {1, 3, 2}}, 3));
  EXPECT(gets_plan((CenterCable){3, 2, 3, true, {1, 1, 1}}, 3));
}

// The replay of this one's plan would refuse a plait.
static void test_cable_that_is_easy_to_plait(void) { EXPECT(gets_plan((CenterCable){3, 1, 3, false, {1, 1, 1}}, 2)); }

// Draws up to three over three across three, with its parts in any order from front to back, alone or
// in a panel. Each has to get a plan.
static void test_made_up_center_cables(void) {
  seed_rows(5);
  for (int round = 0; round < 24; round++) {
    int left = 2 + random_below(2), center = 1 + random_below(3), right = 1 + random_below(3);
    CenterCable cable = {left, center, right, random_below(2), {0}};
    for (int part = 0; part < 3; part++) cable.layers[part] = (uint16_t)(1 + random_below(3));

    // The hardest of these have many layouts to list, as a cable in tight yarn does.
    knit_Row row = center_cables(round % 3 ? 1 : 2 + random_below(15), cable, 1 + round % 4);
    EXPECT(has_plan(plan_in_memory(row, knit_default_effort, TIGHT_CABLE_MEMORY)));
    free(row.loops.data);
  }
}

int main(void) {
  test_common_center_cables();
  test_cable_that_is_easy_to_plait();
  test_made_up_center_cables();
}
