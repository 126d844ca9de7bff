// Tests that both the library's check and the simulated machine judge a given plan rightly.
#include <string.h>
#include <time.h>
#include "../rows.h"
#include "checks.h"

#define COUNT(type, ...) (sizeof(type[]){__VA_ARGS__} / sizeof(type))
#define PASS(shift, bed, ...) {shift, knit_Bed_##bed, {(uint16_t[]){__VA_ARGS__}, COUNT(uint16_t, __VA_ARGS__), 0}}
#define PLAN(...) {(knit_Pass[]){__VA_ARGS__}, COUNT(knit_Pass, __VA_ARGS__), 0}

// The other tests lean on the simulated machine, so it has to notice harm.
static void test_machine(void) {
  uint16_t first = 0, second = 1;
  knit_Pass passes[] = {
      {.shift = 0, .from = knit_Bed_front, .needles = {&first, 1, 0}},
      {.shift = 1, .from = knit_Bed_back, .needles = {&first, 1, 0}},
  };
  knit_PassList plan = {passes, 2, 0};
  knit_Row row = flat_row((int[]){0, 0}, 2, 1, 1, 0);
  EXPECT(!strcmp(machine_replay(&row, plan, NULL), "two loops were stacked by mistake"));

  passes[0].needles.data = &second;
  EXPECT(!strcmp(machine_replay(&row, plan, NULL), "the yarn broke"));

  row.max_shift = 0;
  EXPECT(!strcmp(machine_replay(&row, plan, NULL), "the bed hit its stop"));

  plan.size = 1;
  EXPECT(!strcmp(machine_replay(&row, plan, NULL), "a loop missed its target"));

  plan.size = 0;
  row.needle_count = 1;
  EXPECT(!strcmp(machine_replay(&row, plan, NULL), "a loop fell off the bed"));
  free(row.loops.data);
}

// Returns what the simulated machine says of a plan for two loops with these layers. The library's
// own check has to agree.
static const char *verdict(const int *offsets, int first_layer, int second_layer, knit_PassList plan) {
  knit_Row row = flat_row(offsets, 2, 3, 2, 3);
  row.loops.data[0].layer = (uint16_t)first_layer;
  row.loops.data[1].layer = (uint16_t)second_layer;
  const char *harm = machine_replay(&row, plan, NULL);
  EXPECT(is_safe(row, plan.data, plan.size) == !harm);
  free(row.loops.data);
  return harm ? harm : "safe";
}

static void test_machine_sees_layers(void) {
  int cross[] = {1, -1}, stack[] = {1, 0}, stay[] = {0, 0};

  knit_PassList left_in_front = PLAN(PASS(0, front, 3, 4), PASS(1, back, 3), PASS(-1, back, 4));
  EXPECT(!strcmp(verdict(cross, 1, 2, left_in_front), "safe"));
  EXPECT(!strcmp(verdict(cross, 2, 0, left_in_front), "safe"));
  EXPECT(!strcmp(verdict(cross, UINT16_MAX, 2, left_in_front), "a cable crossed the wrong way"));

  knit_PassList left_behind = PLAN(PASS(0, front, 3), PASS(1, back, 3));
  EXPECT(!strcmp(verdict(stack, 2, 1, left_behind), "safe"));
  EXPECT(!strcmp(verdict(stack, 1, 2, left_behind), "a stack lies the wrong way"));

  knit_PassList there_and_back = PLAN(PASS(0, front, 4), PASS(-2, back, 4), PASS(-2, front, 2), PASS(0, back, 4));
  EXPECT(!strcmp(verdict(stay, 2, 1, there_and_back), "safe"));

  knit_PassList whole_turn = PLAN(PASS(0, front, 4), PASS(-2, back, 4), PASS(2, front, 3), PASS(0, back, 1),
                                  PASS(-1, front, 1, 2), PASS(1, back, 2, 3));
  EXPECT(!strcmp(verdict(stay, 0, 0, whole_turn), "safe"));
  EXPECT(!strcmp(verdict(stay, 0, 1, whole_turn), "two loops were left wrapped"));
}

static void test_machine_sees_plaits(void) {
  knit_Row row = center_cables(1, (CenterCable){3, 1, 3, false, {1, 1, 1}}, 2);
  knit_PassList plaiting = PLAN(PASS(-1, front, 14, 15, 16), PASS(-2, front, 10, 11, 12), PASS(2, back, 12, 13, 14),
                                PASS(0, front, 9, 14), PASS(-2, back, 16), PASS(1, front, 14), PASS(0, back, 9, 14),
                                PASS(-1, front, 13, 15), PASS(-2, back, 13, 15, 17), PASS(2, front, 13, 15),
                                PASS(-1, back, 11, 13, 14, 16));
  const char *harm = machine_replay(&row, plaiting, NULL);
  EXPECT(harm && !strcmp(harm, "three loops were left plaited"));
  EXPECT(!is_safe(row, plaiting.data, plaiting.size));

  row.loops.data[5].layer = 0;
  EXPECT(!machine_replay(&row, plaiting, NULL) && is_safe(row, plaiting.data, plaiting.size));
  free(row.loops.data);
}

// With no layers, nothing asks for no wraps, and feather and fan's shortest plan leaves one.
static void test_a_wrap_is_noticed(void) {
  knit_Row row = feather_and_fan(8, 2);
  knit_AnswerOrNoSuchNeedle result = knit_plan(&row, knit_default_effort);
  EXPECT(result.kind == knit_AnswerOrNoSuchNeedle_ok && result.ok.kind == knit_Answer_shortest);

  knit_PassList passes = result.ok.shortest;
  row.loops.data[8].layer = 1;
  EXPECT(!knit_is_safe_plan(&row, (knit_PassSlice){passes.data, passes.size}));
  EXPECT(!strcmp(machine_replay(&row, passes, NULL), "two loops were left wrapped"));
  knit_drop_Answer(&result.ok);
  free(row.loops.data);
}

static void test_damaged_plans(void) {
  uint16_t first = 0;
  knit_Pass passes[] = {
      {.shift = 0, .from = knit_Bed_front, .needles = {&first, 1, 0}},
      {.shift = 1, .from = knit_Bed_back, .needles = {&first, 1, 0}},
  };
  knit_Row row = flat_row((int[]){1, 0}, 2, 2, 1, 0);
  EXPECT(is_safe(row, passes, 2));

  // Whichever bit of a stored shift or needle is flipped, the plan is refused.
  for (knit_Pass *pass = passes; pass < passes + 2; pass++) {
    knit_Pass stored = *pass;
    for (int bit = 0; bit < 64; bit++) {
      pass->shift = stored.shift ^ (int64_t)((uint64_t)1 << bit);
      EXPECT(!is_safe(row, passes, 2));
    }

    *pass = stored;
    for (int bit = 0; bit < 16; bit++) {
      pass->needles.data = &(uint16_t){(uint16_t)(1 << bit)};
      EXPECT(!is_safe(row, passes, 2));
    }

    *pass = stored;
  }

  // A bed that's neither front nor back can't be let in, so that's reported by the status.
  knit_Heap heap = {0};
  bool verdict;
  passes[1].from = 2;
  EXPECT(knit_try_is_safe_plan(&heap, &row, (knit_PassSlice){passes, 2}, &verdict) != knit_RETURNED);
  free(row.loops.data);
}

// A stored plan for the widest row is checked at once, since few of its loops can meet.
static void test_widest_stored_plan(void) {
  knit_Row row = in_one_layer(sleeve(MAX_NEEDLES, 1));
  uint16_t left[] = {0, 1, 2}, right[] = {MAX_NEEDLES - 3, MAX_NEEDLES - 2, MAX_NEEDLES - 1};
  knit_Pass passes[] = {
      {0, knit_Bed_front, {left, 3, 0}},
      {1, knit_Bed_back, {left, 3, 0}},
      {0, knit_Bed_front, {right, 3, 0}},
      {-1, knit_Bed_back, {right, 3, 0}},
  };

  clock_t began = clock();
  EXPECT(is_safe(row, passes, 4));
  row.loops.data[MAX_NEEDLES - 4].layer = 2;
  EXPECT(!is_safe(row, passes, 4));
  EXPECT((double)(clock() - began) / CLOCKS_PER_SEC <= 1);
  free(row.loops.data);
}

int main(void) {
  test_machine();
  test_machine_sees_layers();
  test_machine_sees_plaits();
  test_a_wrap_is_noticed();
  test_damaged_plans();
  test_widest_stored_plan();
}
