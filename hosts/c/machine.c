#include "machine.h"

#include <stdlib.h>

typedef struct {
  const knit_Row *row;
  knit_Needle *holders;  // The needle that each loop is on.
  long shift;
  const char *harm;
} Machine;

static void *allocate(size_t count, size_t size) {
  void *block = calloc(count + 1, size);
  if (!block) abort();
  return block;
}

static bool is_same(knit_Needle a, knit_Needle b) { return a.bed == b.bed && a.index == b.index; }

static long position(const Machine *machine, knit_Needle needle) {
  return needle.index + (needle.bed == knit_Bed_back ? machine->shift : 0);
}

static void report(Machine *machine, const char *harm) {
  if (!machine->harm) machine->harm = harm;
}

static void feel_yarn(Machine *machine) {
  for (size_t i = 1; i < machine->row->loops.size; i++) {
    long span = position(machine, machine->holders[i]) - position(machine, machine->holders[i - 1]);
    if (labs(span) > machine->row->loops.data[i - 1].slack) report(machine, "the yarn broke");
  }
}

static void slide_to(Machine *machine, long shift) {
  while (machine->shift != shift) {
    machine->shift += machine->shift < shift ? 1 : -1;
    if (labs(machine->shift) > machine->row->max_shift) report(machine, "the bed hit its stop");
    feel_yarn(machine);
  }
}

static void transfer(Machine *machine, knit_Needle from) {
  const knit_Row *row = machine->row;
  bool is_to_back = from.bed == knit_Bed_front;
  long index = from.index + (is_to_back ? -machine->shift : machine->shift);
  if (index < 0 || index >= row->needle_count) {
    report(machine, "a loop fell off the bed");
    return;
  }

  knit_Needle to = {.bed = is_to_back ? knit_Bed_back : knit_Bed_front, .index = (uint16_t)index};
  const knit_Loop *stacked = NULL;
  for (size_t i = 0; i < row->loops.size; i++) {
    if (is_same(machine->holders[i], from)) machine->holders[i] = to;
    if (!is_same(machine->holders[i], to)) continue;
    if (stacked && !is_same(stacked->target, row->loops.data[i].target)) {
      report(machine, "two loops were stacked by mistake");
    }
    stacked = &row->loops.data[i];
  }
  feel_yarn(machine);
}

// Draws an empty needle as a dot, a loop or two as their letters, and a taller stack as its height.
static void draw_needle(const Machine *machine, knit_Needle needle, FILE *out) {
  char letters[3] = ".";
  size_t height = 0;
  for (size_t i = 0; i < machine->row->loops.size; i++) {
    if (!is_same(machine->holders[i], needle)) continue;
    if (height < 2) letters[height] = letter(i);
    height++;
  }

  if (height > 2) fprintf(out, "%3zu", height);
  else fprintf(out, "%3s", letters);
}

static void draw_bed(const Machine *machine, knit_Bed bed, FILE *out) {
  long indent = machine->row->max_shift + (bed == knit_Bed_back ? machine->shift : 0);
  fprintf(out, "    %-5s%*s", bed == knit_Bed_back ? "back" : "front", (int)(3 * indent), "");
  for (int index = 0; index < machine->row->needle_count; index++) {
    draw_needle(machine, (knit_Needle){.bed = bed, .index = (uint16_t)index}, out);
  }
  fputc('\n', out);
}

static void draw(const Machine *machine, const char *title, FILE *out) {
  if (!out) return;
  fprintf(out, "  %s\n", title);
  draw_bed(machine, knit_Bed_back, out);
  draw_bed(machine, knit_Bed_front, out);
}

const char *machine_replay(const knit_Row *row, knit_PassList passes, FILE *diagrams) {
  Machine machine = {.row = row, .holders = allocate(row->loops.size, sizeof(knit_Needle))};
  for (size_t i = 0; i < row->loops.size; i++) {
    machine.holders[i] = row->loops.data[i].start;
    if (machine.holders[i].index >= row->needle_count) report(&machine, "a loop fell off the bed");
  }

  feel_yarn(&machine);
  draw(&machine, "Start", diagrams);

  for (size_t k = 0; k < passes.size && !machine.harm; k++) {
    const knit_Pass *pass = &passes.data[k];
    slide_to(&machine, pass->shift);
    for (size_t n = 0; n < pass->needles.size; n++) {
      transfer(&machine, (knit_Needle){.bed = pass->from, .index = pass->needles.data[n]});
    }

    char title[100];
    snprintf(title, sizeof title, "Pass %zu: shift %ld, move %zu to the %s", k + 1, machine.shift,
             pass->needles.size, pass->from == knit_Bed_front ? "back" : "front");
    draw(&machine, title, diagrams);
  }

  slide_to(&machine, 0);
  for (size_t i = 0; i < row->loops.size; i++) {
    if (!is_same(machine.holders[i], row->loops.data[i].target)) report(&machine, "a loop missed its target");
  }

  free(machine.holders);
  return machine.harm;
}

knit_Row flat_row(const int *offsets, int count, int slack, int max_shift, int margin) {
  knit_Loop *loops = allocate((size_t)count, sizeof(knit_Loop));
  for (int i = 0; i < count; i++) {
    loops[i] = (knit_Loop){
        .start = {.bed = knit_Bed_front, .index = (uint16_t)(margin + i)},
        .target = {.bed = knit_Bed_front, .index = (uint16_t)(margin + i + offsets[i])},
        .slack = (uint16_t)slack,
    };
  }

  return (knit_Row){
      .needle_count = (uint16_t)(count + 2 * margin),
      .max_shift = (uint16_t)max_shift,
      .loops = {.data = loops, .size = (size_t)count, .capacity = 0},
  };
}
