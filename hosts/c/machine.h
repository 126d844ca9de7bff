// A simulated knitting machine, in place of the carriage and the needles.
#ifndef MACHINE_H
#define MACHINE_H

#include <stdio.h>
#include "knit.h"

// Runs the passes on a machine that holds the row's loops, sliding a needle at a time and making one
// transfer at a time. Returns NULL if all went well, or else the first harm that was done. Draws
// each step on `diagrams`, unless that's NULL, and then says there which loops crossed in front and
// how each stack lies.
const char *machine_replay(const knit_Row *row, knit_PassList passes, FILE *diagrams);

// What a loop is called in the diagrams.
static inline char letter(size_t loop_index) { return (char)('a' + loop_index % 26); }

// Makes a row of front loops, side by side, that are each to move by an offset. There are `margin`
// free needles at each end. Free its `loops.data` afterward.
knit_Row flat_row(const int *offsets, int count, int slack, int max_shift, int margin);

#endif
