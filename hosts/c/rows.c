#include "rows.h"

#include <stdlib.h>

enum { MARGIN = 8 };

static uint64_t state = 1;

void seed_rows(uint64_t seed) { state = seed; }

int random_below(int limit) {
  state = state * 6364136223846793005u + 1442695040888963407u;
  return (int)(state >> 33) % limit;
}

static knit_Needle front(int index) { return (knit_Needle){knit_Bed_front, (uint16_t)index}; }
static knit_Needle back(int index) { return (knit_Needle){knit_Bed_back, (uint16_t)index}; }

// Makes a row of front loops, side by side, that stay where they are.
static knit_Row plain_row(int count, int max_shift, int margin) {
  knit_Loop *loops = calloc((size_t)count, sizeof *loops);
  if (!loops) abort();
  for (int i = 0; i < count; i++) loops[i] = (knit_Loop){front(margin + i), front(margin + i), 2, 0};
  return (knit_Row){
      .needle_count = (uint16_t)(count + 2 * margin),
      .max_shift = (uint16_t)max_shift,
      .loops = {.data = loops, .size = (size_t)count},
  };
}

static void loosen(knit_Loop *loop, int span) {
  if (abs(span) > loop->slack) loop->slack = (uint16_t)abs(span);
}

// Lets out the yarn where it wouldn't reach at the start or at the targets.
static knit_Row with_enough_yarn(knit_Row row) {
  knit_Loop *loops = row.loops.data;
  for (size_t i = 1; i < row.loops.size; i++) {
    loosen(&loops[i - 1], loops[i].start.index - loops[i - 1].start.index);
    loosen(&loops[i - 1], loops[i].target.index - loops[i - 1].target.index);
  }
  return row;
}

static void move_by(knit_Loop *loop, int offset) { loop->target.index = (uint16_t)(loop->start.index + offset); }

// Crosses up to `widest` loops over as many, starting at loop `at`. Returns the loop after them.
static int cross_cable(knit_Row row, int at, int widest) {
  int left = 1 + random_below(widest), right = 1 + random_below(widest);
  for (int i = 0; i < left; i++) move_by(&row.loops.data[at++], right);
  for (int i = 0; i < right; i++) move_by(&row.loops.data[at++], -left);
  return at;
}

knit_Row sleeve(int count, int max_shift) {
  knit_Row row = plain_row(count, max_shift, 0);
  for (int i = 0; i < 3; i++) {
    move_by(&row.loops.data[i], 1);
    move_by(&row.loops.data[count - 1 - i], -1);
  }
  return row;
}

knit_Row gather(int count, int max_shift) {
  knit_Row row = plain_row(count, max_shift, 0);
  for (int i = 0; i < count; i++) move_by(&row.loops.data[i], -(i / 2));
  return row;
}

knit_Row aran(int count, int widest, int max_shift) {
  knit_Row row = plain_row(count, max_shift, MARGIN);
  for (int at = 1; at + 2 * widest < count; at++) at = cross_cable(row, at, widest);
  return with_enough_yarn(row);
}

knit_Row tight_cable(int count, int width, int max_shift) {
  knit_Row row = plain_row(count, max_shift, MARGIN);
  for (int i = 0; i < count; i++) row.loops.data[i].slack = 1;
  for (int i = 0; i < width; i++) {
    move_by(&row.loops.data[count / 10 + i], width);
    move_by(&row.loops.data[count / 10 + width + i], -width);
  }
  return with_enough_yarn(row);
}

knit_Row lace(int count, int farthest, int max_shift) {
  knit_Row row = plain_row(count, max_shift, MARGIN);
  for (int i = 1, offset = 0; i < count; i++) {
    int next = offset + random_below(3) - 1;
    if (abs(next) <= farthest) offset = next;
    move_by(&row.loops.data[i], offset);
  }
  return with_enough_yarn(row);
}

static void make_purl(knit_Loop *loop) { loop->start.bed = loop->target.bed = knit_Bed_back; }

knit_Row cables_on_purl(int count, int widest, int max_shift) {
  knit_Row row = plain_row(count, max_shift, MARGIN);
  for (int at = 0; at < count;) {
    for (int i = 0; i < 2 && at < count; i++) make_purl(&row.loops.data[at++]);
    if (at + 2 * widest < count) at = cross_cable(row, at, widest);
  }
  return with_enough_yarn(row);
}

knit_Row rib(int count, int width, int max_shift) {
  knit_Row row = plain_row(count, max_shift, MARGIN);
  for (int i = 0; i < count; i++) {
    if (i / width % 2) make_purl(&row.loops.data[i]);
    if (i < 2 * width) move_by(&row.loops.data[i], 2 * width);
    if (i >= count - 2 * width) move_by(&row.loops.data[i], -2 * width);
  }
  return with_enough_yarn(row);
}

knit_Row rib_to_plain(int count, int width, int max_shift) {
  knit_Row row = plain_row(count, max_shift, MARGIN);
  for (int i = 0; i < count; i++) {
    if (i / width % 2) row.loops.data[i].start.bed = knit_Bed_back;
    move_by(&row.loops.data[i], i / 20 - count / 40);
  }
  return with_enough_yarn(row);
}

// Returns the needle that's this far around a tube, which has `half` loops on each bed.
static knit_Needle around_tube(int half, int at) {
  return at < half ? front(MARGIN + 2 * at) : back(MARGIN + 2 * (2 * half - 1 - at) + 1);
}

static knit_Row plain_tube(int count, int max_shift) {
  knit_Row row = plain_row(count, max_shift, MARGIN);
  for (int i = 0; i < count; i++) {
    row.loops.data[i] = (knit_Loop){around_tube(count / 2, i), around_tube(count / 2, i), 3, 0};
  }
  return row;
}

knit_Row narrowed_tube(int count, int depth, int max_shift) {
  knit_Row row = plain_tube(count, max_shift);
  for (int i = 0, half = count / 2; i < count; i++) {
    int inward = i < half ? 2 : -2;
    if (i % half < depth) move_by(&row.loops.data[i], inward);
    if (i % half >= half - depth) move_by(&row.loops.data[i], -inward);
  }
  return row;
}

knit_Row turned_tube(int count, int turn, int max_shift) {
  knit_Row row = plain_tube(count, max_shift);
  for (int i = 0; i < count; i++) row.loops.data[i].target = around_tube(count / 2, (i + turn) % count);
  return row;
}

knit_Row stacked_lace(int count, int farthest, int max_shift) {
  knit_Row row = lace(count, farthest, max_shift);
  for (int i = 1; i < count; i++) {
    knit_Loop *loop = &row.loops.data[i];
    if (random_below(4) == 0) *loop = (knit_Loop){loop[-1].start, loop[-1].target, loop->slack, 0};
  }
  return with_enough_yarn(row);
}

Pattern *const two_bed_patterns[TWO_BED_PATTERN_COUNT] = {
    cables_on_purl, rib, rib_to_plain, stacked_lace, narrowed_tube, turned_tube,
};

knit_Row in_one_layer(knit_Row row) {
  for (size_t i = 0; i < row.loops.size; i++) row.loops.data[i].layer = 1;
  return row;
}

knit_Row in_drawn_layers(knit_Row row) {
  knit_Loop *loops = row.loops.data;
  for (int i = 0, sign = 1; i < (int)row.loops.size; i++) {
    // Layers rise or fall along each run of loops that cross or meet.
    bool is_apart = true;
    for (int before = 0; before < i; before++) {
      for (int after = i; after < i + 8 && after < (int)row.loops.size; after++) {
        if (loops[before].target.index >= loops[after].target.index) is_apart = false;
      }
    }

    if (is_apart) sign = random_below(2) ? 1 : -1;
    loops[i].layer = (uint16_t)(32768 + sign * loops[i].start.index);
  }
  return row;
}

knit_Row without_layers(knit_Row row) {
  for (size_t i = 0; i < row.loops.size; i++) row.loops.data[i].layer = 0;
  return row;
}

knit_Row from_other_end(knit_Row row) {
  knit_Loop *loops = row.loops.data;
  for (size_t i = 0; i < row.loops.size / 2; i++) {
    knit_Loop first = loops[i];
    loops[i] = loops[row.loops.size - 1 - i];
    loops[row.loops.size - 1 - i] = first;
  }

  for (size_t i = 1; i < row.loops.size; i++) loops[i - 1].slack = loops[i].slack;
  return row;
}

knit_Row with_repeat(knit_Row row, uint64_t repeat) {
  row.repeat = repeat;
  return row;
}

knit_Row repeated(knit_Row row, int repeat, int count, int margin) {
  int lowest = UINT16_MAX, highest = 0;
  for (int i = 0; i < repeat; i++) {
    if (row.loops.data[i].start.index < lowest) lowest = row.loops.data[i].start.index;
    if (row.loops.data[i].target.index < lowest) lowest = row.loops.data[i].target.index;
  }

  knit_Row whole = with_repeat(plain_row(count, row.max_shift, 0), (uint64_t)repeat);
  for (int i = 0; i < count; i++) {
    knit_Loop *loop = &whole.loops.data[i];
    int distance = margin - lowest + i / repeat * repeat;
    *loop = row.loops.data[i % repeat];
    loop->start.index = (uint16_t)(loop->start.index + distance);
    loop->target.index = (uint16_t)(loop->target.index + distance);
    if (loop->start.index > highest) highest = loop->start.index;
    if (loop->target.index > highest) highest = loop->target.index;
  }

  free(row.loops.data);
  whole.needle_count = (uint16_t)(highest + 1 + margin);
  return with_enough_yarn(whole);
}

// Adds two plain loops and a cable of `width` over `width`, at loop `at`. Returns the loop after them.
static int add_rope(knit_Row row, int at, int width, bool is_left_in_front) {
  knit_Loop *left = &row.loops.data[at + 2], *right = left + width;
  for (int i = 0; i < width; i++) {
    move_by(&left[i], width);
    move_by(&right[i], -width);
    (is_left_in_front ? right : left)[i].layer = 2;
  }
  return at + 2 + 2 * width;
}

static int group_size(Panel panel) {
  int size = 0;
  for (int i = 0; i < MAX_GROUP_CABLES; i++) size += panel.widths[i] ? 2 + 2 * panel.widths[i] : 0;
  return size;
}

static knit_Row cable_panel(Panel panel) {
  knit_Row row = in_one_layer(plain_row(panel.groups * group_size(panel) + 2, panel.max_shift, MARGIN));
  for (int k = 0, at = 0; k < panel.groups; k++) {
    for (int i = 0; i < MAX_GROUP_CABLES; i++) {
      if (panel.widths[i]) at = add_rope(row, at, panel.widths[i], k % 2 == 0);
    }
  }

  for (size_t i = 0; i < row.loops.size; i++) {
    knit_Loop *loop = &row.loops.data[i];
    loop->slack = (uint16_t)panel.slack;
    if (panel.has_purls && loop->start.index == loop->target.index) make_purl(loop);
  }
  return with_enough_yarn(row);
}

knit_Row repeating_panel(Panel panel) { return with_repeat(cable_panel(panel), 2 * (uint64_t)group_size(panel)); }

knit_Row mirrored_ropes(int groups, int width, int max_shift) {
  return cable_panel((Panel){groups, {width}, max_shift, 2, false});
}

knit_Row mixed_panel(int groups, int max_shift) { return cable_panel((Panel){groups, {1, 2, 3}, max_shift, 2, false}); }

knit_Row graded_panel(int groups, int max_shift) {
  return without_layers(cable_panel((Panel){groups, {1, 2, 3, 4}, max_shift, 2, false}));
}

knit_Row center_cables(int count, CenterCable cable, int max_shift) {
  int width = cable.left + cable.center + cable.right;
  int offsets[] = {width - cable.left, cable.right - cable.left, cable.right - width};
  knit_Row row = in_one_layer(plain_row(count * (2 + width) + 2, max_shift, MARGIN));
  for (int i = 0; i < (int)row.loops.size; i++) {
    knit_Loop *loop = &row.loops.data[i];
    loop->slack = 4;
    int at = i % (2 + width) - 2;
    if (at < 0) continue;

    int part = (at >= cable.left) + (at >= cable.left + cable.center);
    move_by(loop, offsets[part]);
    loop->layer = cable.layers[part];
    if (part == 1 && cable.has_purls) make_purl(loop);
  }
  return with_enough_yarn(row);
}

knit_Row feather_and_fan(int repeats, int max_shift) {
  static const int offsets[18] = {0, -1, -1, -2, -2, -3, -3, -2, -1, 1, 2, 3, 3, 2, 2, 1, 1, 0};
  knit_Row row = plain_row(repeats * 18, max_shift, MARGIN);
  for (int i = 0; i < repeats * 18; i++) move_by(&row.loops.data[i], offsets[i % 18]);
  return with_enough_yarn(row);
}

knit_Row long_walk(void) {
  knit_Row row = plain_row(1, 1, 0);
  row.loops.data[0] = (knit_Loop){front(0), front(30), 0, 0};
  row.needle_count = 40;
  return row;
}
