// Tests what's too slow for the gate.
#include "../rows.h"
#include "checks.h"

// This tries every schedule that there is, which takes about half a minute.
static void test_limit_of_proofs(void) {
  Outcome outcome = plan_and_free(long_walk(), UINT64_MAX);
  EXPECT(outcome.kind == knit_Answer_unproven && outcome.pass_count == 30);
  EXPECT(outcome.min_passes == knit_max_lower_bound);
}

int main(void) {
  test_limit_of_proofs();
}
