// What the C tests share. They call the library as the firmware does, hold each call to limits on time
// and memory, and replay every plan on the simulated machine.
#ifndef CHECKS_H
#define CHECKS_H

#include <stdlib.h>
#include "../machine.h"

// The most bytes that a call may take, however great its effort.
enum {
  USUAL_MEMORY = 4 << 20,         // For a real machine's row.
  TIGHT_CABLE_MEMORY = 16 << 20,  // For one with a cable whose layouts are listed all along the bed.
  WORST_ROW_MEMORY = 29 << 20,    // The most that the README says any row has taken.
  MOST_MEMORY = 64 << 20,         // For any other row.
};

#define EXPECT(condition) \
  do { \
    if (!(condition)) { \
      printf("%s:%d: failed: %s\n", __FILE__, __LINE__, #condition); \
      exit(1); \
    } \
  } while (0)

typedef struct {
  int kind;
  size_t pass_count, transfer_count, min_passes;
  size_t stuck_count;  // How many loops are named as stuck.
  bool is_in_step;     // Whether there's a plan in which the repeats make the same transfers.
} Outcome;

// Plans a row in no more time and memory than its effort pays for, and never more than `most_memory`.
// Replays the plan if there is one.
Outcome plan_in_memory(knit_Row row, uint64_t effort, size_t most_memory);

// Does the same in USUAL_MEMORY if it's a real machine's row, and otherwise in MOST_MEMORY.
Outcome plan_row(knit_Row row, uint64_t effort);

// Calls `plan_row`, and then frees the row's loops.
Outcome plan_and_free(knit_Row row, uint64_t effort);

// How long a call with this effort may take.
double seconds_limit(uint64_t effort);

bool has_plan(Outcome outcome);
bool has_plan_within(Outcome outcome, size_t pass_count);
bool is_shortest(Outcome outcome, size_t pass_count);

// Whether `ours` has no more passes than `theirs` and a lower bound that's no lower, or is a refusal too.
bool is_as_good(Outcome ours, Outcome theirs);

// Asks the library whether a plan is safe, and expects an answer and not a stop.
bool is_safe(knit_Row row, const knit_Pass *passes, size_t count);

#endif
