# Reviews

## 2027-01-06, of 3ae2a49
I found two bugs. Both cost passes or a plan. I saw no unsafe plan, no stopped call and no two answers that contradict each other.

### What I tried
It was all from C, and plans for rows of under 3,000 loops were replayed on the simulated machine.
- 400,000 random rows at small efforts: both beds, stacks, facing loops, layers, true and wrong repeats, repeats that overlap, and the ends of the bed. Also 33,000 rows of 2 to 6 loops at the default.
- 5,700 rows of up to 200 loops, watching time and memory. None took more memory than the README says, or over 1.6 seconds.
- 180,000 rows that repeat, 5,400 of them at the default effort. Those left unproven or undecided were compared with no repeat, and with the first repeat's plan copied by hand.
- Rows listed from each end, an empty row, rows of 65,000 and 1,000,000 loops, the ticket's cases 4 to 7, and the README's first example.

### Bugs
**1. A row listed from right to left can get twice the passes, or no plan.** The README says to list the loops in the order that the yarn runs, which is from right to left on every other row of flat knitting. Listing the same loops and yarn from the other end changes nothing on the machine, so the plan should be about as short. For the first and third rows below, I checked that `knit_is_safe_plan` accepts the left-to-right plan for the reversed list.

| Row, on a bed that slides 4, at the default effort | Left to right | Right to left |
|-|-|-|
| `mixed_panel(8, 4)` of hosts/c/rows.c, which the README says gets 9 | 9 passes | 18 passes |
| Cables of 1 over 1, 2 over 2, 3 over 3 and 4 over 4, each after two plain loops. That comes 6 times, then two plain loops. No layers, and the rest as in the ticket's case 4 | 7 passes | 17 passes |
| `aran(200, 4, 4)`, after `seed_rows(1)` | 16 passes | `gave_up` |

To reverse a row, reverse its list and keep each slack between the same two loops. The first row still gets 18 with its true repeat of 36, and 16 with 10 times the effort.

**2. A row that repeats can give up, though its first repeat has a plan whose copies are safe.** The bed has 148 needles and slides 3. There are 132 loops on f8 to f139, with slack 2 and no layers. They move along the front bed by 0, -1, 0, 1, 0, 1, 2, 3, 4, 4, 4, 3, eleven times over. The repeat is 12, and the effort is 500,000.
- The right answer is a plan of 5 passes. The first 12 loops alone get one at that effort, and `knit_is_safe_plan` accepts it when it's copied along the row by hand. The ticket and NOTES.md say that such a row takes its first repeat's plan.
- The library answers `gave_up`, as it does at each effort that I tried from 300,000 to 550,000. Yet it answers `shortest`, 5 passes, at 200,000 and 250,000, and at 500,000 with no repeat.
- The README warns that a repeat doesn't always help, but this is the very case that the ticket asks for. At 500,000, 781 of 177,519 rows did worse than copying by hand, though some may just have lacked the effort to copy. At the default, none of 5,400 did.

### For the owner to decide
- **A true repeat can turn `impossible` into `gave_up`,** as NOTES.md allows. Take two plain loops, a cable of 5 over 5 and six plain loops, 11 times, on f8 to f205 of 214 needles. The bed slides 1, and each slack is 1, or the distance between the targets if that's more. At the default effort, it's `impossible` (loops 5 to 7) with no repeat, and `gave_up` with a repeat of 18. Would you rather be told of the first repeat's stuck loops?
- **More effort makes a stuck row slower to refuse.** Loops on f8 to f15 of 24 needles move by 0, 0, 2, 2, -2, -2, 0, 0, with the same travel and rule for slack. That's `impossible` in 0.02 seconds at an effort of 10 million, and in 6.5 seconds at 10,000 million. With `UINT64_MAX`, I stopped it after 5 minutes. Firmware that passes that for "no limit" would seem to hang.
- **A tube's seam can break, with no warning, if its first loop isn't listed again.** The README says so. The plan for `turned_tube(16, 3, 4)`, at an effort of 10 million, overstretches a seam of slack 3.
- **A layer on just one half of a cable doesn't say which way it crosses,** since 0 is none. A cable of 2 over 2 gets the same plan with layers 1, 1, 0, 0 as with 0, 0, 1, 1. With no layers at all, `feather_and_fan(8, 2)` is left with a wrap. The README says both.
- **Nothing limits the time that `knit_is_safe_plan` takes.** The README's row of 65,534 crossing loops took 34 seconds. No real bed is that wide.
