// Asks the library to plan some made-up rows, and replays each plan as text diagrams.
#include <inttypes.h>
#include <stdlib.h>
#include "machine.h"

typedef struct {
  const char *name;
  int slack, max_shift, margin, count;
  int offsets[26];
  uint16_t layers[26];  // Lower layers go in front, and 0 is none.
  int repeat;           // How many loops one repeat has, and 0 is none.
} Sample;

static const Sample samples[] = {
    {"Narrow a sleeve at both edges", 2, 2, 1, 10, {1, 1, 1, 0, 0, 0, 0, -1, -1, -1}, {0}, 0},

    // A cable or a decrease is named for the way that its front loops lean.
    {"Cross a left cable, two over two", 3, 2, 1, 6, {0, 2, 2, -2, -2, 0}, {0, 2, 2, 1, 1, 0}, 0},
    {"Cross a right cable, two over two", 3, 2, 1, 6, {0, 2, 2, -2, -2, 0}, {0, 1, 1, 2, 2, 0}, 0},
    {"Decrease, leaning left", 3, 2, 2, 2, {1, 0}, {2, 1}, 0},
    {"Decrease, leaning right", 3, 2, 2, 2, {1, 0}, {1, 2}, 0},

    {"Cross two cables, as one repeat twice over", 3, 2, 1, 12, {0, 2, 2, -2, -2, 0, 0, 2, 2, -2, -2, 0},
     {0, 1, 1, 2, 2, 0, 0, 1, 1, 2, 2, 0}, 6},

    {"Make eyelets", 2, 2, 1, 9, {0, 1, 0, -1, 0, 0, 1, 0, 0}, {0}, 0},
    {"Cross a cable with tight yarn", 2, 2, 1, 6, {0, 2, 2, -2, -2, 0}, {0}, 0},
    {"Decrease on a bed that's jammed", 2, 0, 1, 4, {1, 0, 0, 0}, {0}, 0},
    {"Walk a strap across the bed", 1, 1, 9, 3, {9, 9, 9}, {0}, 0},
};

// Gives the row the sample's layers, and says what they are if there are any.
static void set_layers(knit_Row *row, const Sample *sample) {
  int shown = 0;
  for (size_t i = 0; i < row->loops.size; i++) {
    row->loops.data[i].layer = sample->layers[i];
    if (sample->layers[i]) printf("%s %c %d", shown++ ? "," : "  Layers:", letter(i), sample->layers[i]);
  }
  if (shown) putchar('\n');
}

static void explain(knit_Obstacle obstacle) {
  printf("  Impossible: ");
  switch (obstacle.kind) {
    case knit_Obstacle_stretched_at_start:
      printf("the yarn after loop %c is overstretched already.\n", letter(obstacle.stretched_at_start));
      break;
    case knit_Obstacle_stretched_at_target:
      printf("the yarn after loop %c would end up overstretched.\n", letter(obstacle.stretched_at_target));
      break;
    case knit_Obstacle_parts_a_stack:
      printf("loops %c and %c share a needle, and can't be parted.\n",
             letter(obstacle.parts_a_stack.first), letter(obstacle.parts_a_stack.second));
      break;
    case knit_Obstacle_stuck:
      if (obstacle.stuck.first == obstacle.stuck.second) {
        printf("loop %c can't reach its target.\n", letter(obstacle.stuck.first));
      } else {
        printf("loops %c to %c can't all reach their targets, lying as asked.\n", letter(obstacle.stuck.first),
               letter(obstacle.stuck.second));
      }
      break;
  }
}

// Plans a row and runs the plan. Returns NULL, or what went wrong.
static const char *shape(const knit_Row *row) {
  // With a heap, a call that runs out of memory returns a status and doesn't abort.
  knit_Heap heap = {.limit = 64 << 20};
  knit_AnswerOrNoSuchNeedle result;
  if (knit_try_plan(&heap, row, knit_default_effort, &result) != knit_RETURNED) return knit_stopped();
  if (result.kind == knit_AnswerOrNoSuchNeedle_failed) {
    knit_free_heap(&heap);
    return "a loop is past the end of the bed";
  }

  const knit_Answer *answer = &result.ok;
  const char *harm = NULL;
  switch (answer->kind) {
    case knit_Answer_shortest:
      harm = machine_replay(row, answer->shortest, stdout);
      printf("  Passes: %zu, proven shortest.\n", answer->shortest.size);
      break;
    case knit_Answer_unproven:
      harm = machine_replay(row, answer->unproven.passes, stdout);
      printf("  Passes: %zu. %s, so a plan of as few as %" PRId64 " wasn't ruled out.\n",
             answer->unproven.passes.size,
             answer->unproven.min_passes < knit_max_lower_bound ? "Out of effort" : "Too long to prove",
             answer->unproven.min_passes);
      break;
    case knit_Answer_impossible:
      explain(answer->impossible);
      break;
    case knit_Answer_gave_up:
      printf("  Out of effort. Any plan needs at least %" PRId64 " passes.\n", answer->gave_up);
      break;
  }

  knit_free_heap(&heap);  // This frees the answer too.
  return harm;
}

int main(void) {
  for (size_t i = 0; i < sizeof samples / sizeof *samples; i++) {
    const Sample *sample = &samples[i];
    printf("%s%s (slack %d, shifts up to %d)\n", i ? "\n" : "", sample->name, sample->slack, sample->max_shift);
    knit_Row row = flat_row(sample->offsets, sample->count, sample->slack, sample->max_shift, sample->margin);
    set_layers(&row, sample);
    row.repeat = (uint64_t)sample->repeat;
    if (sample->repeat) printf("  Repeat: %d loops\n", sample->repeat);
    const char *problem = shape(&row);
    free(row.loops.data);
    if (problem) {
      fprintf(stderr, "Stopped: %s.\n", problem);
      return 1;
    }
  }
}
