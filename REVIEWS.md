# Reviews

## 2027-01-06, of 3ae2a49
I found two bugs. Both cost passes or a plan. I saw no unsafe plan, no stopped call and no two answers that contradict each other.

### What I tried
It was all from C, and plans for rows of under 3,000 loops were replayed on the simulated machine.
- 400,000 random rows at small efforts: both beds, stacks, facing loops, layers, true and wrong repeats, repeats that overlap, and the ends of the bed. Also 33,000 rows of 2 to 6 loops at the default.
- 5,700 rows of up to 200 loops, watching time and memory. None took more memory than the README says, or over 1.6 seconds.
- 180,000 rows that repeat, 5,400 of them at the default effort. Those left unproven or undecided were compared with no repeat, and with the first repeat's plan copied by hand.
- Rows listed from each end, an empty row, rows of 65,000 and 1,000,000 loops, the ticket's cases 4 to 7, and the README's first example.

### Bugs
**1. A row listed from right to left can get twice the passes, or no plan.** The README says to list the loops in the order that the yarn runs, which is from right to left on every other row of flat knitting. Listing the same loops and yarn from the other end changes nothing on the machine, so the plan should be about as short. For the first and third rows below, I checked that `knit_is_safe_plan` accepts the left-to-right plan for the reversed list.

| Row, on a bed that slides 4, at the default effort | Left to right | Right to left |
|-|-|-|
| `mixed_panel(8, 4)` of hosts/c/rows.c, which the README says gets 9 | 9 passes | 18 passes |
| Cables of 1 over 1, 2 over 2, 3 over 3 and 4 over 4, each after two plain loops. That comes 6 times, then two plain loops. No layers, and the rest as in the ticket's case 4 | 7 passes | 17 passes |
| `aran(200, 4, 4)`, after `seed_rows(1)` | 16 passes | `gave_up` |

To reverse a row, reverse its list and keep each slack between the same two loops. The first row still gets 18 with its true repeat of 36, and 16 with 10 times the effort.

**2. A row that repeats can give up, though its first repeat has a plan whose copies are safe.** The bed has 148 needles and slides 3. There are 132 loops on f8 to f139, with slack 2 and no layers. They move along the front bed by 0, -1, 0, 1, 0, 1, 2, 3, 4, 4, 4, 3, eleven times over. The repeat is 12, and the effort is 500,000.
- The right answer is a plan of 5 passes. The first 12 loops alone get one at that effort, and `knit_is_safe_plan` accepts it when it's copied along the row by hand. The ticket and NOTES.md say that such a row takes its first repeat's plan.
- The library answers `gave_up`, as it does at each effort that I tried from 300,000 to 550,000. Yet it answers `shortest`, 5 passes, at 200,000 and 250,000, and at 500,000 with no repeat.
- The README warns that a repeat doesn't always help, but this is the very case that the ticket asks for. At 500,000, 781 of 177,519 rows did worse than copying by hand, though some may just have lacked the effort to copy. At the default, none of 5,400 did.

### For the owner to decide
- **A true repeat can turn `impossible` into `gave_up`,** as NOTES.md allows. Take two plain loops, a cable of 5 over 5 and six plain loops, 11 times, on f8 to f205 of 214 needles. The bed slides 1, and each slack is 1, or the distance between the targets if that's more. At the default effort, it's `impossible` (loops 5 to 7) with no repeat, and `gave_up` with a repeat of 18. Would you rather be told of the first repeat's stuck loops?
- **More effort makes a stuck row slower to refuse.** Loops on f8 to f15 of 24 needles move by 0, 0, 2, 2, -2, -2, 0, 0, with the same travel and rule for slack. That's `impossible` in 0.02 seconds at an effort of 10 million, and in 6.5 seconds at 10,000 million. With `UINT64_MAX`, I stopped it after 5 minutes. Firmware that passes that for "no limit" would seem to hang.
- **A tube's seam can break, with no warning, if its first loop isn't listed again.** The README says so. The plan for `turned_tube(16, 3, 4)`, at an effort of 10 million, overstretches a seam of slack 3.
- **A layer on just one half of a cable doesn't say which way it crosses,** since 0 is none. A cable of 2 over 2 gets the same plan with layers 1, 1, 0, 0 as with 0, 0, 1, 1. With no layers at all, `feather_and_fan(8, 2)` is left with a wrap. The README says both.
- **Nothing limits the time that `knit_is_safe_plan` takes.** The README's row of 65,534 crossing loops took 34 seconds. No real bed is that wide.

## 2027-01-06, of d1a8e6e
This second review is of the same code, so the two bugs above are still open. I found one more, which costs a plan. I saw no unsafe plan, no false verdict and no panic on a valid row. But a plan that counts as safe can leave three loops plaited, which is the first question below.

### What I tried
It was all from C, on a release build. Plans for the made-up rows were replayed on the simulated machine.
- 4,000 rows made from a known plan of up to 14 passes: flat, rib and tubes with their seams listed, with and without layers. None was called impossible, and no lower bound was above the known plan. 12 gave up.
- About 6,700 rows of cables, shuffles, lace and cables that cross over center stitches. Where they had layers, I followed every three loops as a braid, as well as every two.
- Changing one thing in 8 rows: the travel from 1 to 65,535, the slack, the empty needles, the bed and the effort. Also evenly spread shaping, tall stacks, full and jammed beds, and long walks.
- The C side: 461 caps on memory with a caller's own allocator, 8 threads at once, stacks down to 16 KB, damaged shifts and beds in a stored plan, and 6,000 calls watched for leaks. Each gave the usual answer or the right status, and nothing leaked.

In the rows below, the loops start side by side from needle 8, with 8 empty needles at each end. They're on the front bed, and the effort is the default, unless I say otherwise.

### Bugs
**1. One ordinary cable that crosses over center stitches gets no plan, even after minutes.** It's two over two across two purls, ten loops in all. The bed has 26 needles and slides 2.

| Start | f8 | f9 | f10 | f11 | b12 | b13 | f14 | f15 | f16 | f17 |
|-|-|-|-|-|-|-|-|-|-|-|
| Target | f8 | f9 | f14 | f15 | b12 | b13 | f10 | f11 | f16 | f17 |
| Slack | 4 | 5 | 4 | 4 | 4 | 4 | 4 | 5 | 4 | 4 |
| Layer | 1 | 1 | 1 | 1 | 3 | 3 | 2 | 2 | 1 | 1 |

- The right answer is a plan. `knit_is_safe_plan` and the simulated machine both accept this one of 11 passes, which I pieced together from the library's own plans for parts of the crossing: "shift 0, front 10 11; shift 2, back 10 11; shift -2, back 12 13; shift 0, front 10 11; shift 2, front 14 15; shift -1, front 13; shift -2, back 12 13; shift 0, front 12; shift 2, back 10 11 12; shift 0, front 12 13; shift 1, back 14".
- The library answers `gave_up`. It still does with 300 times the default effort, after 281 seconds. With no layers, it finds 13 passes at the default.
- `gave_up` is truthful. But the README only warns of it for wide rows or tight yarn, and says to try more effort. This is one common Aran stitch in loose yarn.
- It isn't alone. It also gives up with the center loops on the front bed, whichever half is in front, though each has a plan of 10. So does three over three across one knit loop, with the same layers and a slack of at least 4, on a bed that slides 3, which has a plan of 9. Of 1,536 single cables of this kind, on beds that slide 1 to 4, 410 gave up. I don't know how many of those have a plan.

### For the owner to decide
- **A safe plan can leave three loops plaited, though all three have layers.** The rules count only the net turn of each two loops, as you asked, and a plait adds nothing to that. So it isn't a bug by those rules, but a plait doesn't pull out, and `knit_is_safe_plan` and the simulated machine both accept it. Should it count as a wrap? It was rare: 13 of the plans above, all on beds that slide 1 or 2.
  - On a bed that slides 2, eleven loops move by 0, 0, 4, 4, 4, 0, -4, -4, -4, 0, 0, with slacks 4, 5, 4, 4, 4, 4, 4, 4, 5, 4, 4, all in layer 1. In the 11 passes that come back, the loop from f15 crosses in front of f14's, then f13's in front of f15's, f14's in front of f13's, and f15's in front of f14's again. Those last two were only asked to travel side by side.
  - On a bed that slides 1, eight loops move by 0, 0, 3, 0, 0, -3, 0, 0, with slacks 2, 4, 2, 2, 2, 4, 2, 2 and layers 1, 1, 1, 2, 2, 2, 1, 1. The plan of 21 passes plaits the loops from f10, f11 and f12. With 10 times the effort, there's one of 10 passes and no plait.
- **Giving every loop layer 1 can lose a plan that has no wraps.** On a bed that slides 3, twelve loops move by 0, 0, 5, 5, 5, 0, 0, -5, -5, -5, 0, 0, and the middle two are on the back bed. Each slack is 4, or the distance between the targets if that's more. With layer 1 it's `gave_up`, and 10 times the effort finds a plan. With no layers it gets 11 passes, which `knit_is_safe_plan` accepts for layer 1 too.
- **The README's "try again with less effort" needs a new `knit_Heap`, and it doesn't say so.** Once the cap is reached, every call with that heap gives `knit_HEAP_LOST`, even after `knit_free_heap`. So does checking a good plan after one with a damaged bed. That's how the toolchain's heaps work, and hosts/c/firmware.c makes a new one for each row, but firmware that keeps one heap would never plan again.
