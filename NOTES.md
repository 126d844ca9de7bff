# Notes

## Open questions about the spec
None.

## Rules that must always hold
1. My yarn is never overstretched, even partway through a plan.
2. Every loop ends where I asked.
3. Loops are stacked only when I wanted them together.
4. The bed never slides further than it can, and no loop is sent off its end.
5. My cables cross and my stacks lie the way I asked, and no loop that has a layer is left wrapped round another.
6. A plan is called shortest only when no plan that keeps the layers has fewer passes.
7. A row is called impossible only when it has no plan at all that keeps the layers.
8. If the search ran out of effort, it says so.
9. A row with a wrong repeat gets the same answer as it does with none.
10. Effort limits time and memory, and the same row and effort always get the same answer.
11. A row that's impossible at the default effort is refused as quickly at any greater one.
12. With no repeat, the end that I list a row from never costs me a pass or a plan.
13. No plan leaves three of my layered loops plaited, if they start at three different needle numbers and end at three different ones.
14. Saying that a row repeats never costs me a plan or a pass. At any effort, its lower bound is no lower than with no repeat, and it's impossible if it would be with none.

## Other rules
- A pass is any number of transfers from one bed, at one shift.
- The beds start and end lined up, so the yarn has to reach there too.
- Fewer passes come before fewer transfers.
- The yarn is one strand, so a tube lists its first loop again at the end.
- The caller gives the bed's length, and any cap on memory.
- Loops may start or end on either bed, and may start in a stack. A stack can be of any height.
- A row whose yarn is overstretched already is impossible, even if no loop has to move.
- Needle numbers, the bed's travel, slack and layers fit in 16 bits.
- Each pass of a plan names at least one needle, and lists its needles once each, from left to right.
- Lower layers go in front, and a layer of 0 is none.
- Of two loops that face each other, even for a moment in a slide, the one on the front bed is in front. No transfer changes which is.
- Seen from one loop, another is to its left, in front, to its right or behind, and each step round is a quarter turn. Only the net turn counts, including the last slide that lines the beds up.
- Wraps: if either of two loops has a layer, their net turn is half a turn at most.
- Cables: if two loops have layers that differ, and the one that started to the left ends to the right, the lower layer goes by in front.
- Stacks: if two loops have layers that differ, and start on different needles and end on the same one, the lower layer ends in front.
- Layers ask nothing else, but for plaits. Equal layers cross or stack either way, loops that start on one needle stay as they lie, and two that start or end facing each other aren't a cable.
- Plaits never make a row `impossible`, or raise its lower bound.
- A row that only its layers rule out is `impossible`, with a `stuck` run of loops, where that's proven. Otherwise it's `gave_up`.
- If a row is stuck even without its layers, the run that's named may be one that's stuck without them, though its layers rule out a shorter one.
- Of several stuck runs that are equally short, the one that's named is the nearest to the end of the yarn that starts further left, whichever end the row is listed from.
- A cable or a decrease is named for the way that its front loops lean, seen from the front bed.
- The row doesn't say how a stack lies at the start, so the simulated machine draws its earlier loops in front.
- A row's repeat is how many loops one repeat has, counting from its first loop. 0 is none.
- A row really repeats if each loop after the first repeat is a copy of the loop one repeat before it: the same beds, slack and layer, with its start and target moved along by one distance for the whole row. That may be to the left, to the right or 0. The last repeat may be cut short, and the last loop's slack doesn't matter.
- For such a row, the first repeat is planned, and the others make the same transfers in the same passes on their own needles, if that's safe for the whole row. Safety and fewer passes both come before copying, so the repeats may move differently, and the row may take more passes than its first repeat. If the plan that the row gets with no repeat is no shorter, the copied one is kept.
- The first repeat is searched as it would be alone, even if the first plan that's found for it can't be copied. That gets 25,000,000 steps and half of any more that are left, so a first repeat that needs nearly all of a greater effort may not get its plan.
- A row that its repeat proves shortest isn't planned again with none. Rule 11 makes one exception: if the repeat finds no plan within the default effort, the row is tried with no repeat at the default before the repeat gets any more.
- A repeat that's 0, isn't less than the number of loops or isn't real is ignored, and is never an error. The check of a stored plan ignores any repeat.
- If the first repeat is stuck, the row is `impossible` once the fewest stuck loops in the whole row have been found, as with no repeat. If the effort runs out first, both with the repeat and without, it's `gave_up`.
