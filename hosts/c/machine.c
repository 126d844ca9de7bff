#include "machine.h"

#include <stdlib.h>
#include <string.h>

// A quarter turn, as two loops on different beds came level in a slide, or drew apart. It's positive
// if the one in front was going right.
typedef struct { size_t first, second; long turn; size_t time; } Passing;

typedef struct {
  const knit_Row *row;
  knit_Needle *holders;  // The needle that each loop is on.
  size_t *depths;        // How many loops are in front of each one, on its needle.
  long shift;
  const char *harm;
  bool is_watching;  // Whether the passings are noted, which is slow.
  Passing *passings;
  size_t passing_count, passing_room;
} Machine;

static void *allocate(size_t count, size_t size) {
  void *block = calloc(count + 1, size);
  if (!block) abort();
  return block;
}

static bool is_same(knit_Needle a, knit_Needle b) { return a.bed == b.bed && a.index == b.index; }

static long position(const Machine *machine, knit_Needle needle) {
  return needle.index + (needle.bed == knit_Bed_back ? machine->shift : 0);
}

static void report(Machine *machine, const char *harm) {
  if (!machine->harm) machine->harm = harm;
}

static void feel_yarn(Machine *machine) {
  for (size_t i = 1; i < machine->row->loops.size; i++) {
    long span = position(machine, machine->holders[i]) - position(machine, machine->holders[i - 1]);
    if (labs(span) > machine->row->loops.data[i - 1].slack) report(machine, "the yarn broke");
  }
}

static void note_passing(Machine *machine, size_t i, size_t j, long turn) {
  if (machine->passing_count == machine->passing_room) {
    machine->passing_room = 2 * machine->passing_room + 64;
    machine->passings = realloc(machine->passings, machine->passing_room * sizeof(Passing));
    if (!machine->passings) abort();
  }
  size_t time = machine->passing_count++;
  machine->passings[time] = (Passing){i < j ? i : j, i < j ? j : i, turn, time};
}

// Notes a quarter turn for each two loops that face each other now.
static void note_facing(Machine *machine, long turn) {
  if (!machine->is_watching) return;
  const knit_Row *row = machine->row;

  // A list of the loops on each front needle. They're counted from 1 here, and 0 ends a list.
  size_t *heads = allocate(row->needle_count, sizeof(size_t)), *next = allocate(row->loops.size, sizeof(size_t));
  for (size_t i = 0; i < row->loops.size; i++) {
    if (machine->holders[i].bed != knit_Bed_front) continue;
    next[i] = heads[machine->holders[i].index];
    heads[machine->holders[i].index] = i + 1;
  }

  for (size_t j = 0; j < row->loops.size; j++) {
    long across = position(machine, machine->holders[j]);
    if (machine->holders[j].bed == knit_Bed_front || across < 0 || across >= row->needle_count) continue;
    for (size_t i = heads[across]; i; i = next[i - 1]) note_passing(machine, i - 1, j, turn);
  }

  free(heads);
  free(next);
}

static void slide_to(Machine *machine, long shift) {
  while (machine->shift != shift && !machine->harm) {
    long step = machine->shift < shift ? 1 : -1;
    note_facing(machine, -step);
    machine->shift += step;
    note_facing(machine, -step);
    if (labs(machine->shift) > machine->row->max_shift) report(machine, "the bed hit its stop");
    feel_yarn(machine);
  }
}

// Two facing needles' loops are about to be stacked. Those from the back bed will be behind.
static void stack_up(Machine *machine, knit_Needle front, knit_Needle back) {
  size_t height = 0;
  for (size_t i = 0; i < machine->row->loops.size; i++) height += is_same(machine->holders[i], front);
  for (size_t i = 0; height && i < machine->row->loops.size; i++) {
    if (is_same(machine->holders[i], back)) machine->depths[i] += height;
  }
}

static void transfer(Machine *machine, knit_Needle from) {
  const knit_Row *row = machine->row;
  bool is_to_back = from.bed == knit_Bed_front;
  long index = from.index + (is_to_back ? -machine->shift : machine->shift);
  if (index < 0 || index >= row->needle_count) {
    report(machine, "a loop fell off the bed");
    return;
  }

  knit_Needle to = {.bed = is_to_back ? knit_Bed_back : knit_Bed_front, .index = (uint16_t)index};
  if (machine->is_watching) stack_up(machine, is_to_back ? from : to, is_to_back ? to : from);

  const knit_Loop *stacked = NULL;
  for (size_t i = 0; i < row->loops.size; i++) {
    if (is_same(machine->holders[i], from)) machine->holders[i] = to;
    if (!is_same(machine->holders[i], to)) continue;
    if (stacked && !is_same(stacked->target, row->loops.data[i].target)) {
      report(machine, "two loops were stacked by mistake");
    }
    stacked = &row->loops.data[i];
  }
  feel_yarn(machine);
}

static int by_pair(const void *left, const void *right) {
  const Passing *a = left, *b = right;
  if (a->first != b->first) return a->first < b->first ? -1 : 1;
  return (a->second > b->second) - (a->second < b->second);
}

static int by_time(const void *left, const void *right) {
  const Passing *a = left, *b = right;
  return (a->time > b->time) - (a->time < b->time);
}

static int by_pair_and_time(const void *a, const void *b) { return by_pair(a, b) ? by_pair(a, b) : by_time(a, b); }

// Loop `near` has ended up in front of loop `far`, or has crossed it in front.
static bool defies_layers(const knit_Row *row, size_t near, size_t far) {
  return row->loops.data[near].layer > row->loops.data[far].layer && row->loops.data[far].layer > 0;
}

// Says how two loops have crossed, going by their net turn.
static void inspect_pair(Machine *machine, Passing net, FILE *out) {
  const knit_Loop *loops = machine->row->loops.data;
  bool is_first_left = loops[net.first].start.index < loops[net.second].start.index;
  size_t left = is_first_left ? net.first : net.second, right = is_first_left ? net.second : net.first;

  if (labs(net.turn) > 2) {
    if (out) fprintf(out, "  Wrapped: %c and %c.\n", letter(net.first), letter(net.second));
    if (loops[left].layer || loops[right].layer) report(machine, "two loops were left wrapped");
  } else if (loops[left].start.index < loops[right].start.index && loops[left].target.index > loops[right].target.index) {
    size_t near = net.turn > 0 ? left : right, far = net.turn > 0 ? right : left;
    if (out) fprintf(out, "  Crossed: %c in front of %c.\n", letter(near), letter(far));
    if (defies_layers(machine->row, near, far)) report(machine, "a cable crossed the wrong way");
  }
}

static void inspect_crossings(Machine *machine, FILE *out) {
  if (!machine->passing_count) return;
  qsort(machine->passings, machine->passing_count, sizeof(Passing), by_pair_and_time);
  for (size_t at = 0; at < machine->passing_count;) {
    Passing net = machine->passings[at++];
    while (at < machine->passing_count && !by_pair(&net, &machine->passings[at])) net.turn += machine->passings[at++].turn;
    inspect_pair(machine, net, out);
  }
}

// Two braids of three loops can be pulled into each other just if they have the same matrix, which is
// Burau's at -1, and the same sum of their crossings' signs.
typedef struct { long a, b, c, d, signs; } Braid;

static const Braid straight = {1, 0, 0, 1, 0};

// The left two loops cross, or the right two. The sign is 1 if the one in front goes right.
static Braid crossed(Braid old, bool is_left, long sign) {
  if (is_left) return (Braid){old.a, old.b + sign * old.a, old.c, old.d + sign * old.c, old.signs + sign};
  return (Braid){old.a - sign * old.b, old.b, old.c - sign * old.d, old.d, old.signs + sign};
}

// If each two loops cross once at most, the left two and the right two take turns, three times at most.
static bool can_reach(Braid from, Braid to, bool is_left, int crossings_left) {
  if (!memcmp(&from, &to, sizeof to)) return true;
  return crossings_left > 0 && (can_reach(crossed(from, is_left, 1), to, !is_left, crossings_left - 1) ||
                                can_reach(crossed(from, is_left, -1), to, !is_left, crossings_left - 1));
}

static bool can_be_plaited(const knit_Row *row, size_t i, size_t j) {
  knit_Loop a = row->loops.data[i], b = row->loops.data[j];
  return a.layer && b.layer && a.start.index != b.start.index && a.target.index != b.target.index;
}

// Lists each time that two loops that could be plaited got right past each other, once under each of
// them. The passings have to be sorted. Returns how many there are.
static size_t list_crossings(const Machine *machine, Passing *crossings) {
  size_t count = 0;
  long turn = 0;
  for (size_t at = 0; at < machine->passing_count; at++) {
    Passing each = machine->passings[at];
    if (at > 0 && by_pair(&each, &machine->passings[at - 1])) turn = 0;
    turn += each.turn;
    if (labs(turn) < 2 || !can_be_plaited(machine->row, each.first, each.second)) continue;
    crossings[count++] = each;
    crossings[count++] = (Passing){each.second, each.first, each.turn, each.time};
    turn = 0;
  }

  qsort(crossings, count, sizeof(Passing), by_pair);
  return count;
}

// Follows three loops through their crossings. `own` has room to list those.
static bool is_plaited(const knit_Row *row, const size_t trio[3], const Passing *crossings, size_t count, Passing *own) {
  size_t own_count = 0, order[3];
  for (int k = 0; k < 3; k++) {
    Passing pair = {.first = trio[k], .second = trio[(k + 1) % 3]};
    const Passing *found = bsearch(&pair, crossings, count, sizeof(Passing), by_pair);
    while (found && found > crossings && !by_pair(&pair, found - 1)) found--;
    while (found && found < crossings + count && !by_pair(&pair, found)) own[own_count++] = *found++;

    int rank = 0;
    for (int other = 0; other < 3; other++) rank += row->loops.data[trio[other]].start.index < row->loops.data[trio[k]].start.index;
    order[rank] = trio[k];
  }

  qsort(own, own_count, sizeof(Passing), by_time);
  Braid braid = straight;
  for (size_t at = 0; at < own_count; at++) {
    bool is_left = own[at].first == order[0] || own[at].second == order[0];
    size_t middle = order[1], outer = is_left ? 0 : 2;
    order[1] = order[outer];
    order[outer] = middle;
    braid = crossed(braid, is_left, own[at].turn);
  }

  return !can_reach(straight, braid, true, 3) && !can_reach(straight, braid, false, 3);
}

// Unless one of three loops crosses each of the others, they can only be wrapped.
static void inspect_plaits(Machine *machine) {
  Passing *crossings = allocate(machine->passing_count, sizeof(Passing));
  size_t count = list_crossings(machine, crossings);
  Passing *own = allocate(count, sizeof(Passing));
  for (size_t p = 0; p < count; p++) {
    if (p > 0 && !by_pair(&crossings[p - 1], &crossings[p])) continue;
    for (size_t q = p + 1; q < count && crossings[q].first == crossings[p].first; q++) {
      size_t trio[3] = {crossings[p].first, crossings[p].second, crossings[q].second};
      if (!by_pair(&crossings[q - 1], &crossings[q]) || !can_be_plaited(machine->row, trio[1], trio[2])) continue;
      if (is_plaited(machine->row, trio, crossings, count, own)) report(machine, "three loops were left plaited");
    }
  }

  free(crossings);
  free(own);
}

// Says how a needle's loops lie. `stack` has room to list them.
static void inspect_stack(Machine *machine, knit_Needle needle, size_t *stack, FILE *out) {
  const knit_Row *row = machine->row;
  size_t height = 0;
  for (size_t i = 0; i < row->loops.size; i++) {
    if (is_same(machine->holders[i], needle)) {
      stack[machine->depths[i]] = i;
      height++;
    }
  }

  for (size_t far = 1; far < height; far++) {
    for (size_t near = 0; near < far; near++) {
      bool began_apart = !is_same(row->loops.data[stack[near]].start, row->loops.data[stack[far]].start);
      if (began_apart && defies_layers(row, stack[near], stack[far])) report(machine, "a stack lies the wrong way");
    }
  }

  if (!out) return;
  fprintf(out, "  Stacked on %s %d, from front to back:", needle.bed == knit_Bed_front ? "front" : "back", needle.index);
  for (size_t at = 0; at < height; at++) fprintf(out, " %c", letter(stack[at]));
  fputs(".\n", out);
}

static void inspect_stacks(Machine *machine, FILE *out) {
  size_t *stack = allocate(machine->row->loops.size, sizeof(size_t));
  for (size_t i = 0; i < machine->row->loops.size; i++) {
    if (machine->depths[i] == 1) inspect_stack(machine, machine->holders[i], stack, out);
  }
  free(stack);
}

// Draws an empty needle as a dot, a loop or two as their letters, front one first, and a taller stack
// as its height.
static void draw_needle(const Machine *machine, knit_Needle needle, FILE *out) {
  char letters[3] = ".";
  size_t height = 0;
  for (size_t i = 0; i < machine->row->loops.size; i++) {
    if (!is_same(machine->holders[i], needle)) continue;
    if (machine->depths[i] < 2) letters[machine->depths[i]] = letter(i);
    height++;
  }

  if (height > 2) fprintf(out, "%3zu", height);
  else fprintf(out, "%3s", letters);
}

static void draw_bed(const Machine *machine, knit_Bed bed, FILE *out) {
  long indent = machine->row->max_shift + (bed == knit_Bed_back ? machine->shift : 0);
  fprintf(out, "    %-5s%*s", bed == knit_Bed_back ? "back" : "front", (int)(3 * indent), "");
  for (int index = 0; index < machine->row->needle_count; index++) {
    draw_needle(machine, (knit_Needle){.bed = bed, .index = (uint16_t)index}, out);
  }
  fputc('\n', out);
}

static void draw(const Machine *machine, const char *title, FILE *out) {
  if (!out) return;
  fprintf(out, "  %s\n", title);
  draw_bed(machine, knit_Bed_back, out);
  draw_bed(machine, knit_Bed_front, out);
}

const char *machine_replay(const knit_Row *row, knit_PassList passes, FILE *diagrams) {
  Machine machine = {
      .row = row,
      .holders = allocate(row->loops.size, sizeof(knit_Needle)),
      .depths = allocate(row->loops.size, sizeof(size_t)),
      .is_watching = diagrams != NULL,
  };

  // The row doesn't say how its stacks lie to begin with, so we put the earlier loops in front.
  size_t *heights = allocate(2 * (UINT16_MAX + 1), sizeof(size_t));
  for (size_t i = 0; i < row->loops.size; i++) {
    machine.holders[i] = row->loops.data[i].start;
    if (machine.holders[i].index >= row->needle_count) report(&machine, "a loop fell off the bed");
    machine.depths[i] = heights[2 * machine.holders[i].index + machine.holders[i].bed]++;
    if (row->loops.data[i].layer) machine.is_watching = true;
  }

  free(heights);
  feel_yarn(&machine);
  draw(&machine, "Start", diagrams);

  for (size_t k = 0; k < passes.size && !machine.harm; k++) {
    const knit_Pass *pass = &passes.data[k];
    slide_to(&machine, pass->shift);
    for (size_t n = 0; n < pass->needles.size; n++) {
      transfer(&machine, (knit_Needle){.bed = pass->from, .index = pass->needles.data[n]});
    }

    char title[100];
    snprintf(title, sizeof title, "Pass %zu: shift %ld, move %zu to the %s", k + 1, machine.shift,
             pass->needles.size, pass->from == knit_Bed_front ? "back" : "front");
    draw(&machine, title, diagrams);
  }

  slide_to(&machine, 0);
  for (size_t i = 0; i < row->loops.size; i++) {
    if (!is_same(machine.holders[i], row->loops.data[i].target)) report(&machine, "a loop missed its target");
  }

  if (machine.is_watching && !machine.harm) {
    inspect_crossings(&machine, diagrams);
    inspect_plaits(&machine);
    inspect_stacks(&machine, diagrams);
  }

  free(machine.holders);
  free(machine.depths);
  free(machine.passings);
  return machine.harm;
}

knit_Row flat_row(const int *offsets, int count, int slack, int max_shift, int margin) {
  knit_Loop *loops = allocate((size_t)count, sizeof(knit_Loop));
  for (int i = 0; i < count; i++) {
    loops[i] = (knit_Loop){
        .start = {.bed = knit_Bed_front, .index = (uint16_t)(margin + i)},
        .target = {.bed = knit_Bed_front, .index = (uint16_t)(margin + i + offsets[i])},
        .slack = (uint16_t)slack,
    };
  }

  return (knit_Row){
      .needle_count = (uint16_t)(count + 2 * margin),
      .max_shift = (uint16_t)max_shift,
      .loops = {.data = loops, .size = (size_t)count, .capacity = 0},
  };
}
