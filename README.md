# Knitting Transfer Planner
This is a library for a flatbed knitting machine's C firmware. To narrow a sleeve or cross a cable, the machine passes loops between two facing needle beds, sliding the back one sideways to line them up. You tell the library where each loop of a row is, where it should end up, how far the bed slides and how far the yarn stretches. It finds a safe sequence of shifts and transfers, in as few passes as it can.

## Plan a row
This program crosses a cable of two over two. Save it as example.c in this folder.

```c
#include <stdio.h>
#include "knit.h"

int main(void) {
  // The loops on front needles 2 and 3 change places with those on 4 and 5, which go by in front.
  knit_Loop loops[] = {
      {.start = {knit_Bed_front, 2}, .target = {knit_Bed_front, 4}, .slack = 3, .layer = 2},
      {.start = {knit_Bed_front, 3}, .target = {knit_Bed_front, 5}, .slack = 3, .layer = 2},
      {.start = {knit_Bed_front, 4}, .target = {knit_Bed_front, 2}, .slack = 3, .layer = 1},
      {.start = {knit_Bed_front, 5}, .target = {knit_Bed_front, 3}, .slack = 3, .layer = 1},
  };
  knit_Row row = {.needle_count = 8, .max_shift = 2, .loops = {.data = loops, .size = 4}};

  knit_AnswerOrNoSuchNeedle result = knit_plan(&row, knit_default_effort);
  if (result.kind != knit_AnswerOrNoSuchNeedle_ok) return 1;  // A loop is past the end of the bed.

  knit_PassList passes = {0};
  if (result.ok.kind == knit_Answer_shortest) passes = result.ok.shortest;
  else if (result.ok.kind == knit_Answer_unproven) passes = result.ok.unproven.passes;
  else puts(result.ok.kind == knit_Answer_impossible ? "impossible" : "gave up");

  for (size_t k = 0; k < passes.size; k++) {
    knit_Pass pass = passes.data[k];
    printf("shift %d, from the %s:", (int)pass.shift, pass.from == knit_Bed_front ? "front" : "back");
    for (size_t n = 0; n < pass.needles.size; n++) printf(" %d", pass.needles.data[n]);
    putchar('\n');
  }

  knit_drop_Answer(&result.ok);
}
```

Then build the library and run the program. For firmware that you ship, write `release` in place of `build`.

```sh
stet build --lib c knit.stet -o dist/c
cc -O2 -Idist/c example.c dist/c/knit_rt.c dist/c/knit_try.c dist/c/libknit.a -pthread -o dist/example
dist/example
```
```text
shift 0, from the front: 2 3 4 5
shift -2, from the back: 4 5
shift 2, from the back: 2 3
```

Each line is a pass. Slide the back bed to the `shift`, and move all that's on the listed needles straight across. At a shift of 1, back needle 4 faces front needle 5. Start with the beds lined up, and line them up again after the last pass.

To see more rows planned and drawn on a simulated machine, run `sh hosts/c/run.sh firmware`.

## Describe your row
List the loops in the order that the yarn runs through them, from either end. A loop's `slack` is how many needles apart it and the next may ever be, and the last loop's is ignored. Give loops the same target to stack them. **For a tube, list the first loop again at the end,** or a plan may overstretch the seam. Needle numbers, the bed's travel, slack and layers all fit in 16 bits.

### Layers
A loop's `layer` says where it lies. Lower layers go in front, which is the front bed's side, and 0 means none. Without layers, a plan may cross or stack loops either way, or leave them wound round each other. To prevent just the winding, give every loop layer 1. A safe plan keeps these four rules, whether or not the loops are neighbors.

- **Cables.** If two loops have different layers and change sides, the lower layer goes by in front.
- **Stacks.** If two loops have different layers and come from different needles to the same one, the lower layer ends in front.
- **Wraps.** If either of two loops has a layer, they end up having gone no more than half a turn round each other.
- **Plaits.** Any three loops can be pulled, with their ends held, so that each two cross once at most. This only applies if all three have layers, start at three different needle numbers and end at three different ones.

Layers ask nothing else. Two loops cross or stack either way if their layers are equal or one has none, and loops that start on one needle stay as they lie. Layers can cost passes, or rule a row out.

### Repeats
If a row is one pattern several times over, list every loop as usual, and set the row's `repeat` to the number of loops in one repeat, counting from the first. The library then plans that repeat and copies the plan along the bed, which often takes far less effort.

Each later loop has to be a copy of the one a repeat before it, with the same beds, slack and layer, and its start and target moved left or right by one distance for the whole row. The last repeat may be cut short, and the last loop's slack doesn't matter. Any other repeat is ignored, as is one that's 0 or isn't less than the number of loops.

Safety and fewer passes come before copying, so the repeats may not all move alike, and the row may take more passes than one repeat would. Unless its repeat settles it, the row is also planned with none. You get the better answer, and the copied plan wins a tie.

## Read the answer
| Answer | Meaning |
|-|-|
| `shortest` | This is a safe plan, and none has fewer passes. |
| `unproven` | This is a safe plan, but there may be a shorter one. Any plan needs at least `min_passes`. |
| `impossible` | There's no safe plan. The answer names the loops at fault, counting from 0. |
| `gave_up` | The effort ran out, or the search could go no further, with no safe plan found. Any plan needs at least the number of passes that it gives. |

To check a plan that was stored or written by hand, call `knit_is_safe_plan`.

## Effort and memory
`effort` is counted in steps and not in time, so the same row and effort always get the same answer. The default is about a second on a desktop, though everyday shaping takes a few milliseconds. A row that really repeats may take twice its effort.

If you get `gave_up`, try several times the default. The row is first tried with just the default, so an `impossible` comes back as quickly. A row that isn't settled then gets the better of that answer and a second try, which may take all that you give.

Effort also limits memory, to about a byte for each step plus 64 KB and 128 bytes a loop, or twice that on a bed that slides thousands of needles. With the default, most rows of 200 loops take under 4 MB, but a cable in very tight yarn can take 16 MB, and the worst row that we know takes 29 MB.

`knit_plan` and `knit_is_safe_plan` abort if they run out of memory, or are given a bed that's neither front nor back. `knit_try_plan` and `knit_try_is_safe_plan` return a status instead, and take a `knit_Heap` that can cap the memory. If the cap is reached, try again with less effort **and a new `knit_Heap`.** Once a call has stopped, every later call with its heap gives `knit_HEAP_LOST`.

```c
knit_AnswerOrNoSuchNeedle result;
knit_Heap heap = {.limit = 1000000};
knit_TryStatus status = knit_try_plan(&heap, &row, knit_default_effort, &result);
if (status == knit_OUT_OF_MEMORY) {
  heap = (knit_Heap){.limit = 1000000};
  status = knit_try_plan(&heap, &row, 500000, &result);
}
// Use the result if the status is knit_RETURNED, and then free both.
knit_free_heap(&heap);
```

Leave a call 1 MB of stack if you can. The demo runs with 128 KB.

## Limits
- Plans of more than 5 to 8 passes are usually `unproven`. No effort raises a lower bound above `knit_max_lower_bound`, which is 12, though more may still find a shorter plan.
- Wide, busy rows may get `gave_up` if the yarn is very tight, the bed barely slides, or they have thousands of loops and no repeat. So may a row that only its layers rule out.
- Cables that cross center stitches get long plans. They may get `gave_up` if they're four over four or wider, have a slack below 4 or have stacks of their own. The same goes if the row has no empty needle at one end of the bed, or has loops that start facing each other.
- Plaits never raise a lower bound or make a row `impossible`. So if the plans that the search finds are plaited, the row may stay `unproven` or `gave_up` whatever the effort.
- More travel sometimes gives a longer `unproven` plan. You can pass a smaller `max_shift`, though `shortest` and `impossible` then hold only for that travel.
- The search is after few passes, and only then few transfers. To save a pass, it may move every loop across and back.
- `knit_is_safe_plan` has no effort to limit it. It's quick for real rows, but can take many seconds or minutes if hundreds or thousands of layered loops all cross each other.

## What's proved
These hold for every row, repeat and effort.

- **A safe plan does no harm.** The yarn is never overstretched, even partway through a slide or a pass. Every loop ends on its target, and two only ever share a needle if they have the same target. The bed stays within its travel, and no loop is dropped.
- **A safe plan keeps the rules for cables, stacks and wraps,** and leaves no plait by the count that src/plaits.stet gives.
- **`knit_is_safe_plan` accepts exactly the safe plans,** whatever the repeat.
- **A plan is only called shortest if no safe plan has fewer passes,** and each lower bound is true.
- **A row is only called impossible if it has no safe plan,** and the loops that it names are at fault. If they're named as `stuck`, they'd have no plan even with the bed to themselves, and any shorter run would have one, if plaits are allowed. But if they'd be stuck without their layers, the layers may also rule out a shorter run.
- **The search doesn't stop early.** If `unproven` or `gave_up` comes with a lower bound below 12, no effort was left, or else that many passes would do if plaits were allowed.
- **With no repeat, either end of a row gets the same plan and lower bound,** or both get `impossible`.
- **A repeat never costs a plan, a pass, a lower bound or an `impossible`.** It's taken for real exactly when the row really repeats, and a wrong one gets the same answer as none.
- **`knit_plan` refuses a row exactly when a start or a target is past the end of the bed,** and names such a loop.

The proofs speak of calls that return, and of a model of the machine. It measures stretch along the bed in whole needles, and doesn't count the gap between the beds.

**That the plan you get is safe is checked on every call.** The searches aren't proved to make safe plans, so the proved checker replays each one, and the call would stop instead of returning one that's unsafe. The evidence that some loops are stuck is checked in the same way.

## What's only tested
- **The model is the machine that SPEC.md describes, and its count of plaits is right.** Plans are replayed on two separate simulated machines, one in Stet and one in C.
- **A row that has a plan gets one, and an `unproven` plan is reasonably short.** Small rows are compared with an exhaustive planner, and wide ones with known plans and past records.
- **Effort limits time and memory, and more of it doesn't put off a refusal.**
- **Repeats move alike where they can and save effort,** and the copied plan wins a tie.
- **`knit_plan` doesn't stop on a valid row** that it has the memory for.

## Work on it
`stet prove` checks the proofs, and `stet test --scripts` runs the tests, including those in C. `sh slow/unlimited_effort.sh` runs one more that takes too long for that. NOTES.md has the rules that must always hold, and the finer ones that this page leaves out.

| Where | What it does |
|-|-|
| knit.stet, src/answers.stet | They are the public interface. |
| src/rules.stet, layers.stet, plaits.stet | They say what a safe plan is, and check one. proved.stet shows that such a plan does no harm. |
| src/tries.stet, searches.stet | They share out the effort, and give each search its turn. Start reading here. |
| src/sampling.stet, repeats.stet | They plan one repeat, and copy it along the row. |
| src/schedules.stet | It finds shortest plans and lower bounds. |
| src/beam.stet, stages.stet, waypoints.stet, cables.stet | They look for any plan, which trimming.stet then shortens. |
| src/obstacles.stet, maze.stet | They show that a row is impossible. |
| tests/, hosts/c/tests/ | They test the whole library by subject, in Stet and in C. The scripts in test/ run the C ones. |
