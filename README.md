# Knitting Transfer Planner
A library for a flatbed knitting machine's C firmware. Tell it where each loop of a row is and where it should end up, which loops go in front, how far the bed slides and how far the yarn stretches. It finds a safe sequence of bed shifts and loop transfers, in as few passes as it can.

## Try it
This builds the library, and a simulated machine that plans some made-up rows and draws each pass. For firmware that you ship, write `release` in place of `build`.

```sh
stet build --lib c knit.stet -o dist/c
cc -O2 -Idist/c hosts/c/firmware.c hosts/c/machine.c dist/c/knit_rt.c dist/c/knit_try.c dist/c/libknit.a -pthread -o dist/firmware
dist/firmware
```
```text
Cross a left cable, two over two (slack 3, shifts up to 2)
  Layers: b 2, c 2, d 1, e 1
  Start
    back         .  .  .  .  .  .  .  .
    front        .  a  b  c  d  e  f  .
  Pass 1: shift 0, move 4 to the back
    back         .  .  b  c  d  e  .  .
    front        .  a  .  .  .  .  f  .
  Pass 2: shift -2, move 2 to the front
    back   .  .  b  c  .  .  .  .
    front        .  a  d  e  .  .  f  .
  Pass 3: shift 2, move 2 to the front
    back               .  .  .  .  .  .  .  .
    front        .  a  d  e  b  c  f  .
  Crossed: d in front of b.
  Crossed: e in front of b.
  Crossed: d in front of c.
  Crossed: e in front of c.
  Passes: 3, proven shortest.
```

## Call it
```c
#include <stdio.h>
#include "knit.h"

int main(void) {
  // Move the edge loop onto its neighbor.
  knit_Loop loops[] = {
      {.start = {knit_Bed_front, 0}, .target = {knit_Bed_front, 1}, .slack = 2},
      {.start = {knit_Bed_front, 1}, .target = {knit_Bed_front, 1}, .slack = 2},
  };
  knit_Row row = {.needle_count = 200, .max_shift = 4, .loops = {.data = loops, .size = 2}};

  knit_AnswerOrNoSuchNeedle result = knit_plan(&row, knit_default_effort);
  if (result.kind != knit_AnswerOrNoSuchNeedle_ok) return 1;

  knit_PassList passes = {0};
  if (result.ok.kind == knit_Answer_shortest) passes = result.ok.shortest;
  else if (result.ok.kind == knit_Answer_unproven) passes = result.ok.unproven.passes;
  else puts(result.ok.kind == knit_Answer_impossible ? "impossible" : "out of effort");

  for (size_t k = 0; k < passes.size; k++) {
    knit_Pass pass = passes.data[k];
    printf("shift %d, from the %s:", (int)pass.shift, pass.from == knit_Bed_front ? "front" : "back");
    for (size_t n = 0; n < pass.needles.size; n++) printf(" %d", pass.needles.data[n]);
    putchar('\n');
  }

  knit_drop_Answer(&result.ok);
}
```
- **List the loops in the order that the yarn runs through them.** A loop's `slack` is how many needles apart it and the next may ever be. Give loops the same target to stack them. With no repeat, it doesn't matter which end you list from: you get the same plan.
- **For a tube, list the first loop again at the end.** Otherwise the last loop's `slack` is ignored, and a plan may overstretch the seam.
- **For each pass,** slide the back bed to `shift`, and transfer the listed needles of the bed `from` straight across. At a shift of 1, back needle 4 faces front needle 5. Start with the beds lined up, and line them up again after the last pass.
- **To say which loops go in front, give them layers,** as below. Without any, a plan may cross or stack loops either way, or leave them wrapped or plaited.
- `knit_plan` aborts if it runs out of memory or is given a bed that's neither front nor back. `knit_try_plan` returns a status instead, and can cap the memory, as hosts/c/firmware.c shows.
- Leave `knit_plan` 1 MB of stack if you can, as the toolchain advises. Its one recursion is at most 12 deep, and the demo ran with 128 KB but not with 64.
- `knit_is_safe_plan` checks a plan that was stored or written by hand, layers included. It too aborts if it runs out of memory or meets a bed that's neither front nor back, so if the plan may be damaged, call `knit_try_is_safe_plan`.

| Answer | Meaning |
|-|-|
| `shortest` | A safe plan. None has fewer passes. |
| `unproven` | A safe plan, which may not be the shortest. Any plan needs at least `min_passes`. If that's below `knit_max_lower_bound`, which is 12, the effort ran out, or the plans that were found of that size are plaited. If it's 12, no effort can raise it, though more might still find a shorter plan. |
| `impossible` | There's no safe plan. It names the loops at fault, counting from 0. |
| `gave_up` | The effort ran out, or the search could go no further, with no safe plan found. Any plan needs at least this many passes. |

## Say which loop goes in front
Give each loop a `layer`, from 1 to 65,535. **Lower layers go in front,** which is the front bed's side. A layer of 0, which is what you get if you leave it out, means that the loop has none.

```c
// A decrease that leans left: the right loop ends in front.
knit_Loop loops[] = {
    {.start = {knit_Bed_front, 2}, .target = {knit_Bed_front, 3}, .slack = 3, .layer = 2},
    {.start = {knit_Bed_front, 3}, .target = {knit_Bed_front, 3}, .slack = 3, .layer = 1},
};
```

| To ask for | Loops on front needles | Go to | With layers |
|-|-|-|-|
| A left cable, whose right half crosses in front | 2, 3, 4, 5 | 4, 5, 2, 3 | 2, 2, 1, 1 |
| A right cable, whose left half crosses in front | 2, 3, 4, 5 | 4, 5, 2, 3 | 1, 1, 2, 2 |
| A decrease that leans left | 2, 3 | 3, 3 | 2, 1 |
| A decrease that leans right | 2, 3 | 3, 3 | 1, 2 |
| Just that no loop is left wrapped or plaited | any | any | 1 for every loop |

`dist/firmware` draws the first four, and says from its own replay which loops crossed in front and how each stack lies.

A safe plan keeps three rules for every two loops, neighbors or not. NOTES.md says how turns are counted.
- **Wraps.** If either has a layer, they end up having gone no more than half a turn round each other.
- **Cables.** If both have layers, which differ, and they change sides, the lower layer goes by in front.
- **Stacks.** If both have layers, which differ, and they come from different needles to the same one, the lower layer ends in front.

It keeps one more for every three.
- **Plaits.** With their starts and ends held, and the other loops ignored, they can be pulled so that each two cross once at most. **This only applies if all three have layers, start at three different needle numbers and end at three different needle numbers.** So three loops may be left plaited if one has no layer, or if two start or end stacked or facing each other.

Lower bounds and stuck runs are worked out as if plaits were allowed. So where the plans that the search finds are plaited, a row may be left `unproven`, or get `gave_up`, whatever the effort. We've only seen that with a few loops on a cramped bed.

Equal layers cross or stack either way, and loops that start on one needle stay as they lie. Layers can cost passes, and `shortest` and `min_passes` then speak of plans that keep them. If they rule a row out, it's `impossible` with a `stuck` run of loops where that's proven, and `gave_up` otherwise.

## Say that a row repeats
If a row is one pattern several times over, set its `repeat` to the number of loops in one repeat, counting from the first loop. The library then plans just that repeat and copies the plan along the bed, which often takes far less effort. 0, which is what you get if you leave it out, means none.

```c
// Two cables of two over two, on front needles 1 to 12. You still list every loop.
static const int offsets[6] = {0, 2, 2, -2, -2, 0};
static const uint16_t layers[6] = {0, 1, 1, 2, 2, 0};

knit_Loop loops[12];
for (int i = 0; i < 12; i++) {
  loops[i] = (knit_Loop){.start = {knit_Bed_front, 1 + i}, .target = {knit_Bed_front, 1 + i + offsets[i % 6]},
                         .slack = 3, .layer = layers[i % 6]};
}

knit_Row row = {.needle_count = 14, .max_shift = 2, .loops = {.data = loops, .size = 12}, .repeat = 6};
```

`dist/firmware` draws that row. The plan comes back in the usual form, and lists the needles of every repeat.

- **Each loop after the first repeat has to be a copy of the one a repeat before it:** the same beds, slack and layer, with its start and its target moved along by one distance, to the left or the right. The last repeat may be cut short, and the last loop's slack doesn't matter.
- **A wrong repeat is never an error.** The row is planned whole, and gets the answer that it would with none. `knit_is_safe_plan` ignores the repeat.
- **Safety comes before copying.** Copies of a plan can overstretch the yarn between two repeats, land on, wrap or plait each other's loops, or run off the end of the bed. If they do, the search goes on for a shorter plan of the first repeat, whose copies may be safe. That can take up to 25,000,000 steps, and half of any more that are left. Then, if the row has more than three repeats, three are planned together and the middle one is copied. Failing that, the row is planned whole, with the effort that's left. So such a row may take more passes than its first repeat, and its repeats may not all move alike.
- **A repeat never costs a plan or a pass.** Unless all that proves the row `shortest` or `impossible`, it's also planned as if it had no repeat, with the full effort again. You get the shorter plan and the higher lower bound, or `impossible` if either way finds it so. If the plans are as short, you get the copied one. **So a row that really repeats may take up to twice the steps that its effort gives.**
- `shortest`, `min_passes` and `impossible` still speak of the whole row.

At an effort of 500,000, a panel of 24 mixed cables gives up with no repeat, and gets a plan of 7 passes with one. With the default, 500 mirrored ropes get a shortest plan of 4. The copied plan is checked on the whole row, so a very wide row still needs some effort for each loop.

## Effort
`effort` is counted in steps and not in time, so a row always gets the same answer. On a desktop, a step took about 10 ns, so the default is about a second for a row that uses it all. A row that really repeats may take twice its effort, so about two seconds.

If you give more than the default, the row is first tried with just the default. An `impossible` or a `shortest` then comes back as quickly as it would have. Any other row is tried again with the rest, and gets the better of the two answers. That only helps if you give several times the default, and it may take all that you give.

A row that really repeats gets those two tries with its repeat, and two without. If it's `impossible` at the default, that still comes back as quickly. So does a `shortest` that its repeat proves, but one that's only proven without the repeat waits for the repeat's second try, which may find a copied plan that's as short.

Effort is also the only limit on memory. Most rows of 200 loops take under 4 MB with the default, but **one with a cable in very tight yarn took 15 MB,** and the worst row that we tried took 29 MB. If memory is short, call `knit_try_plan` with a cap, and try again with less effort if it's reached. On a bed of 216 needles, no row that we tried took more than a byte for each step, plus 64 KB and 128 bytes a loop. Beds that slide thousands of needles took about twice that. A row that really repeats keeps to the same limits, though if it's planned both ways, it may take a little more than either way would alone.

With the default, decreases and simple cables on 1,000 loops are proven shortest in a few milliseconds. Proofs reach about 8 passes if the bed slides 1 needle each way, and about 5 or 6 if it slides 4. Longer plans are usually `unproven`. Wide rows of assorted cables, ribs or tubes on a bed that barely slides may get `gave_up`, and so did 4 of 150 rows with tight yarn that were known to have a plan of 8 passes. If you get `gave_up`, try more effort: those 4 were answered with 10 times the default.

With layers, on a bed that slides 4, 16 mirrored ropes of three over three get a shortest plan of 4 passes, and a panel of 24 mixed cables gets 9. Feather and fan on 144 loops gets a shortest plan of 6, on a bed that slides 2. Rows whose cables and decreases lean every way get longer plans, and may get `gave_up` if their yarn is very tight or they have thousands of loops and no repeat. `knit_is_safe_plan` has no effort to limit it, and compares each two loops whose ranges of needles overlap, and each three of which two cross more than once. That's quick for real rows, but took 2 minutes for 65,534 loops of which one half crossed the other, and 15 seconds for 800 of which one half crossed the other and came back.

Cables that cross over center stitches get a plan with the default, though often a long one: 14 to 20 passes for two over two across two, on a bed that slides 2, and hundreds for a wide panel of many kinds. We tried halves of 2 to 4 loops across 1 to 3 knits or purls, in each order from front to back, with a slack of 4, on beds that slide 1 to 4. These may still get `gave_up`:
- Four over four across two, if the center lies between the halves from front to back.
- Four over four across three, unless the center is at the back and the bed slides at least 2.
- Wider cables than those, and those in tighter yarn.
- Any such cable in a row that has no empty needle at one end of the bed, or has loops that start facing each other.
- One whose own loops start or end in a stack.

On a bed that slides further than 4, a row that's still unproven is planned again as if it slid 4, and the shorter plan is kept. Even so, more travel sometimes gives a longer `unproven` plan. You can always pass a smaller `max_shift`, though `shortest` and `impossible` then hold only for that travel.

The search is after few passes, and only then few transfers. To save a pass, it may move every loop of a row across and back.

## How it searches
| File in src/ | Its job |
|-|-|
| rules.stet, layers.stet, plaits.stet | Say what a safe plan is, and check one |
| obstacles.stet | Spots the rows that are plainly impossible |
| listing.stet | Turns a row round, if need be, so that the searches see both of its listings alike |
| repeats.stet | Tells whether a row really repeats, and copies one repeat's plan along it |
| schedules.stet | Tries every sequence of shifts and directions, shortest first |
| fitting.stet, routes.stet | Decide whether the loops can all travel on one such sequence |
| beam.stet, stages.stet | Look for any plan, if that's taking too long |
| waypoints.stet | Does the same for a row with layers, as a series of short legs |
| cables.stet, weaving.stet | If those find nothing, cross each kind of cable by itself, a needle at a time |
| trimming.stet, ledger.stet | Shorten such a plan, and keep its layers |
| maze.stet, knots.stet | Failing those, explore every layout of a few neighbors, and how they've turned, to show that they're stuck |

## What's proved
These hold for every row, with any repeat and any effort. A safe plan is one that also keeps the layers, and leaves no plait.
- **A plan is only called shortest if no safe plan has fewer passes,** and each "at least" is true.
- **A row is only called impossible if it has no safe plan,** of any length.
- **The loops that an `impossible` names are at fault,** though the row may have other faults too. Their yarn doesn't reach, or they share a needle and have different targets, or they're `stuck`: they'd have no plan even with the bed to themselves.
- **No shorter run of loops is stuck than the one that's named,** if plaits are allowed. There's one exception. If the named loops would be stuck even without layers, the layers may also rule out a shorter run.
- **If `unproven` or `gave_up` comes with a lower bound below 12, the search had no effort left,** or else that many passes would do the row if plaits were allowed. That your effort all went on useful work is only tested.
- **A safe plan does no harm.** The yarn is never overstretched, even partway through a slide or a pass. Every loop ends on its target, and two loops only ever share a needle if they have the same target. The bed stays within its travel, each loop is always on a real needle, and one that's transferred lands straight across.
- **A safe plan lays the loops as you asked.** No loop that has a layer ends more than half a turn round another. If two loops both have layers, which differ, the lower one goes in front when they change sides or the plan stacks them. Two that start or end facing each other don't count as changing sides.
- **A safe plan leaves no plait,** by the count that src/plaits.stet gives. That this count finds just the loops that can't be pulled to cross once is only tested.
- **Of the plans that the search finds, you get the best.** Only two steps of this are proved: trimming a plan never lengthens it, and the step that picks among several picks a shortest. The rest is only tested.
- **With no repeat, a row gets the same answer from either end:** the same plan and lower bound, or `impossible` from both. The loops that an `impossible` names are counted in your order, and if a row has several faults, each end may be told of a different one.
- **A repeat never makes the answer worse.** If a row gets a plan with no repeat, then at the same effort it gets one of no more passes with a repeat. Its lower bound is no lower, and if it's `impossible` with no repeat, it is with one. That the copied plan wins a tie is only tested.
- **A repeat is taken for real exactly when the row really repeats,** and a wrong one gets the same answer as none.
- **`knit_is_safe_plan` accepts exactly the safe plans,** whatever the repeat.
- **`knit_plan` refuses a row exactly when a start or a target is past the end of the bed,** and names such a loop.

The proofs have these limits:
- They don't say that a row which has a plan will get one, that an `unproven` plan is anywhere near the shortest, or that effort limits time and memory. Those are only tested.
- They speak of calls that return. Either call stops if it runs out of memory, or meets a bed that's neither front nor back. That nothing else stops it is proved of `knit_is_safe_plan`, and only tested of `knit_plan`.
- They're about a model of the machine. Stretch is measured along the bed in whole needles, and the gap between the beds isn't counted. The only yarn is that from each listed loop to the next, so a tube's seam is only covered if you list its first loop again.

## What's checked on every call
**That the plan you get is safe.** The searches aren't proved to make safe plans. The proved checker replays the plan first, and if it were unsafe, the call would stop instead of returning it. A plan that was copied along the row is replayed too, and dropped if it's unsafe. The list of layouts and turns that shows some loops to be stuck is also checked, and a fault in it would stop the call.

## What's only tested
| What | How |
|-|-|
| The model is the machine that the spec describes | Plans are replayed on two other simulated machines, one in Stet and one in C. Each follows the turns and the stacks in its own way. Damaged plans are compared with the first |
| The count of plaits is right | Both simulated machines follow every three loops as a braid, and refuse a plait in any plan that they replay. 10,000 wandering plans, 300 of them plaited, are compared with the first |
| The searches make safe plans, and no call panics | Wide rows of cables, lace, ribs, purl grounds, tubes and stacks, with and without layers, at many efforts |
| Plans are found | Small rows are compared with an exhaustive planner that shares only its types with the library, and that allows plaits and lets loops with layers wind a turn and a half at most. Wide rows that were made from a plan of up to 5 passes have to get a shortest one, with or without layers. Without, they have to get one of no more than 5 passes if the bed is then made to slide much further. Of 300 rows of cables and lace, all but 2 have to be decided. 30 rows of cables that cross center stitches have to get a plan |
| How short the unproven plans are, and how many transfers a plan makes | 21 wide rows may do no worse than the records in hosts/c/test.c, and 7 with layers have limits on their passes |
| The repeats make the same transfers, and a repeat saves effort | Rows of cables and ropes of up to 16,002 loops, and rows whose copies clash. Small rows that repeat are compared with the exhaustive planner, 600 wide ones and 60 cable panels with their own answers with no repeat, and 400 kinds of lace with their first repeats' |
| A row that its repeat proves shortest isn't planned again | Two rows have to take no step without their repeat, and one of them needs more than the default effort |
| More effort doesn't put off a refusal | Small impossible rows have to take no more steps at a greater effort than at the default. A wide one that repeats is timed |
| Effort limits time and memory | Each row that hosts/c/test.c plans is allowed about a byte and 200 ns for a step, and 4 MB at most on a bed of up to 216 needles that slides up to 4. Cables in very tight yarn, and made-up ones across center stitches, are allowed 16 MB. A row that repeats gets no more |
| The C code | test/hosts.sh, test/layers.sh, test/repeats.sh, test/panels.sh and test/cables.sh run it |

`stet test --scripts` runs all of those. slow/hosts.sh also gives one row unlimited effort, to see its lower bound stop at 12.
