// Makes up rows for the tests. Free each row's `loops.data` afterward.
#ifndef ROWS_H
#define ROWS_H

#include "knit.h"

enum { MAX_NEEDLES = UINT16_MAX };

// The rows are drawn from one sequence of numbers, which this starts afresh. A test that draws any
// begins with it, so that its rows don't depend on the tests before it.
void seed_rows(uint64_t seed);
int random_below(int limit);

// ---- Flat rows of `count` loops, with no layers ----
// Each slack is 2 unless it says otherwise, or what the start or the targets need if that's more.

// Three loops at each edge move in by one.
knit_Row sleeve(int count, int max_shift);

// Every two loops are knitted together, which halves the row.
knit_Row gather(int count, int max_shift);

// Cables of up to `widest` over `widest`, with a plain loop between them.
knit_Row aran(int count, int widest, int max_shift);

// One cable of `width` over `width`, in a row whose slack is 1 and not 2.
knit_Row tight_cable(int count, int width, int max_shift);

// Each loop moves by about as much as its neighbor, and by `farthest` at most.
knit_Row lace(int count, int farthest, int max_shift);

// Cables of up to `widest` over `widest`, with two loops on the back bed between them.
knit_Row cables_on_purl(int count, int widest, int max_shift);

// Ribs of `width` loops on each bed in turn. One repeat at each edge is stacked on the next.
knit_Row rib(int count, int width, int max_shift);

// The same ribs all come to the front bed, and a gap opens after every 20 loops.
knit_Row rib_to_plain(int count, int width, int max_shift);

// Lace in which about one loop in four starts on its neighbor's needle.
knit_Row stacked_lace(int count, int farthest, int max_shift);

// ---- Tubes of `count` loops, with no layers ----
// A tube runs along the front bed and returns along the back. It's on every other needle, so that
// each loop faces a free one, and its slack is 3. `count` has to be even.

// On both beds, `depth` loops at each edge move in by one stitch.
knit_Row narrowed_tube(int count, int depth, int max_shift);

// Each loop moves `turn` stitches around the tube.
knit_Row turned_tube(int count, int turn, int max_shift);

// ---- Any of those that take a size ----

typedef knit_Row Pattern(int count, int size, int max_shift);

// The patterns whose loops are on both beds, or start in stacks.
enum { TWO_BED_PATTERN_COUNT = 6 };
extern Pattern *const two_bed_patterns[TWO_BED_PATTERN_COUNT];

// ---- Rows of a motif several times over ----
// Each slack is 2 unless it says otherwise, or what the targets need if that's more.

// Lace that repeats every 18 loops, with no layers.
knit_Row feather_and_fan(int repeats, int max_shift);

enum { MAX_GROUP_CABLES = 4 };

// Groups of cables, each after two plain loops, and then two plain loops more. The first group has its
// left halves in front, the next its right halves, and so on.
typedef struct {
  int groups;
  int widths[MAX_GROUP_CABLES];  // Those of one group's cables. 0 is no cable.
  int max_shift, slack;
  bool has_purls;  // Whether the plain loops are on the back bed.
} Panel;

// A panel that says that it repeats every two groups.
knit_Row repeating_panel(Panel panel);

// A panel whose groups are one cable of `width` over `width`.
knit_Row mirrored_ropes(int groups, int width, int max_shift);

// A panel whose groups have cables of one over one up to three over three.
knit_Row mixed_panel(int groups, int max_shift);

// A panel whose groups have cables of one over one up to four over four, with no layers.
knit_Row graded_panel(int groups, int max_shift);

// A cable whose halves change places across some center stitches, which may be purls.
typedef struct {
  int left, center, right;  // How many loops each part has.
  bool has_purls;
  uint16_t layers[3];  // Those of the three parts, from the left.
} CenterCable;

// `count` such cables, between pairs of plain loops in layer 1. Their slack is 4, and not 2.
knit_Row center_cables(int count, CenterCable cable, int max_shift);

// ---- A row of one loop ----

// It walks 30 needles along a bed that slides 1, which takes a pass for each needle.
knit_Row long_walk(void);

// ---- Changes to a row ----
// Use the row that each returns in place of the one that it was given.

// Gives every loop layer 1, which only asks that none is left wrapped.
knit_Row in_one_layer(knit_Row row);

// Gives the loops layers so that each cable and each decrease leans a way that's drawn for it.
knit_Row in_drawn_layers(knit_Row row);

// Takes the loops' layers away.
knit_Row without_layers(knit_Row row);

// Lists the same loops and yarn from the other end.
knit_Row from_other_end(knit_Row row);

// Says that the row repeats every `repeat` loops, whether it does or not.
knit_Row with_repeat(knit_Row row, uint64_t repeat);

// Returns `count` loops that repeat the row's first `repeat`, side by side, with `margin` free needles
// beyond the furthest start or target at each end. It frees the row that it's given.
knit_Row repeated(knit_Row row, int repeat, int count, int margin);

#endif
