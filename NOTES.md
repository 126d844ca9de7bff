# Notes

## Open questions about the spec
- **Which side of a cable is in front, and which loop of a stack is on top?** The spec's inputs say only where each loop ends up, so a plan may cross or stack loops in either order. That shows in the fabric, so telling a left cross from a right one would need a new input.
- **What is one pass?** We take it to be any number of transfers at one shift, all from the same bed. A carriage that can transfer both ways at once might need fewer passes than our "shortest".
- **Where is the bed before and after?** We take the beds to be lined up (shift 0) before the plan, and slide them back after it, so the yarn has to reach there too.
- **Is a pass worth any number of transfers?** The spec asks only for few passes, so we take it that it is. But each transfer is a chance to drop a stitch. A decrease at each edge of a 200-loop rib gets 5 passes and 788 transfers on a bed that slides 2, where 6 passes can do it in 13.
- **Will you knit tubes?** We take the yarn to be one strand, from the first loop to the last, so a plan for a tube may overstretch the seam between those two. Listing the first loop again at the end prevents that. If tubes are common, a flag on the row would be harder to forget.
- **How much memory does the firmware have?** We let effort alone limit it, so one tight cable can take 15 MB. A fixed cap would turn some `impossible` answers into `gave_up`.
- **How long is the bed?** The spec doesn't pass this in. We ask for it, since a plan that runs off the end would drop loops.

## Rules that must always hold
1. My yarn is never overstretched, even partway through a plan.
2. Every loop ends where I asked.
3. Loops are stacked only when I wanted them together.
4. The bed never slides further than it can, and no loop is sent off its end.
5. A plan is called shortest only when no plan has fewer passes.
6. A row is called impossible only when it has no plan at all.
7. If the search ran out of effort, it says so.

## Other rules
- Loops may start or end on either bed, and may start in a stack. A stack can be of any height.
- A row whose yarn is overstretched already is impossible, even if no loop has to move.
- Needle numbers, the bed's travel and slack fit in 16 bits.
- Each pass of a plan names at least one needle, and lists its needles once each, from left to right.
