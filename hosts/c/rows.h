// Makes up rows for the tests. Free each row's `loops.data` afterward.
#ifndef ROWS_H
#define ROWS_H

#include "knit.h"

// The rows are drawn from one sequence of numbers, which this starts afresh.
void seed_rows(uint64_t seed);
int random_below(int limit);

// Each of these makes about `count` loops. Their slack is 2, or just what the start or the targets
// need if that's more.

// Three loops at each edge move in by one.
knit_Row sleeve(int count, int max_shift);

// Every two loops are knitted together, which halves the row.
knit_Row gather(int count, int max_shift);

// Cables of up to `widest` over `widest`, with a plain loop between them.
knit_Row aran(int count, int widest, int max_shift);

// Each loop moves by about as much as its neighbor, and by `farthest` at most.
knit_Row lace(int count, int farthest, int max_shift);

#endif
