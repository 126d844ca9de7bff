#include "rows.h"

#include <stdlib.h>

enum { MARGIN = 8 };

static uint64_t state = 1;

void seed_rows(uint64_t seed) { state = seed; }

int random_below(int limit) {
  state = state * 6364136223846793005u + 1442695040888963407u;
  return (int)(state >> 33) % limit;
}

static knit_Needle front(int index) { return (knit_Needle){knit_Bed_front, (uint16_t)index}; }

// Makes a row of front loops, side by side, that stay where they are.
static knit_Row plain_row(int count, int max_shift, int margin) {
  knit_Loop *loops = calloc((size_t)count, sizeof *loops);
  if (!loops) abort();
  for (int i = 0; i < count; i++) loops[i] = (knit_Loop){front(margin + i), front(margin + i), 2};
  return (knit_Row){
      .needle_count = (uint16_t)(count + 2 * margin),
      .max_shift = (uint16_t)max_shift,
      .loops = {.data = loops, .size = (size_t)count},
  };
}

static void loosen(knit_Loop *loop, int span) {
  if (abs(span) > loop->slack) loop->slack = (uint16_t)abs(span);
}

// Lets out the yarn where it wouldn't reach at the start or at the targets.
static knit_Row with_enough_yarn(knit_Row row) {
  knit_Loop *loops = row.loops.data;
  for (size_t i = 1; i < row.loops.size; i++) {
    loosen(&loops[i - 1], loops[i].start.index - loops[i - 1].start.index);
    loosen(&loops[i - 1], loops[i].target.index - loops[i - 1].target.index);
  }
  return row;
}

static void move_by(knit_Loop *loop, int offset) { loop->target.index = (uint16_t)(loop->start.index + offset); }

// Crosses up to `widest` loops over as many, starting at loop `at`. Returns the loop after them.
static int cross_cable(knit_Row row, int at, int widest) {
  int left = 1 + random_below(widest), right = 1 + random_below(widest);
  for (int i = 0; i < left; i++) move_by(&row.loops.data[at++], right);
  for (int i = 0; i < right; i++) move_by(&row.loops.data[at++], -left);
  return at;
}

knit_Row sleeve(int count, int max_shift) {
  knit_Row row = plain_row(count, max_shift, 0);
  for (int i = 0; i < 3; i++) {
    move_by(&row.loops.data[i], 1);
    move_by(&row.loops.data[count - 1 - i], -1);
  }
  return row;
}

knit_Row gather(int count, int max_shift) {
  knit_Row row = plain_row(count, max_shift, 0);
  for (int i = 0; i < count; i++) move_by(&row.loops.data[i], -(i / 2));
  return row;
}

knit_Row aran(int count, int widest, int max_shift) {
  knit_Row row = plain_row(count, max_shift, MARGIN);
  for (int at = 1; at + 2 * widest < count; at++) at = cross_cable(row, at, widest);
  return with_enough_yarn(row);
}

knit_Row lace(int count, int farthest, int max_shift) {
  knit_Row row = plain_row(count, max_shift, MARGIN);
  for (int i = 1, offset = 0; i < count; i++) {
    int next = offset + random_below(3) - 1;
    if (abs(next) <= farthest) offset = next;
    move_by(&row.loops.data[i], offset);
  }
  return with_enough_yarn(row);
}
