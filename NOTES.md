# Notes

## Open questions about the spec
None.

## Rules that must always hold
1. My yarn is never overstretched, even partway through a plan.
2. Every loop ends where I asked, and loops are stacked only when I wanted them together.
3. The bed never slides further than it can, and no loop is sent off its end.
4. My cables cross and my stacks lie the way I asked, and no loop that has a layer is left wrapped round another.
5. No plan leaves three of my layered loops plaited, if they start at three different needle numbers and end at three different ones.
6. A plan is called shortest only when no plan that keeps the layers has fewer passes, and a row is called impossible only when it has no such plan at all. If the search ran out of effort, it says so.
7. Effort limits time and memory, and the same row and effort always get the same answer.
8. A row that's impossible at the default effort is refused as quickly at any greater one.
9. With no repeat, the end that I list a row from never costs me a pass or a plan.
10. Saying that a row repeats never costs me a plan or a pass. At any effort, its lower bound is no lower than with no repeat, and it's impossible if it would be with none. A wrong repeat gets the same answer as none.

## Other rules
Rows and plans:
- Loops may start or end on either bed, and may start in a stack of any height. The row doesn't say how that stack lies, so the simulated machine draws its earlier loops in front.
- The yarn has to reach with the beds lined up, at the start and at the end. So a row whose yarn is overstretched already is impossible, even if no loop has to move.
- Each pass of a plan that the library makes names at least one needle, and lists its needles once each, from left to right.

Layers:
- Of two loops that face each other, even for a moment in a slide, the one on the front bed is in front. No transfer changes which is.
- Seen from one loop, another is to its left, in front, to its right or behind, and each step round is a quarter turn. Only the net turn counts, including the last slide that lines the beds up.
- Two loops that start or end facing each other aren't a cable.
- A cable or a decrease is named for the way that its front loops lean, seen from the front bed.

Stuck loops:
- Of several stuck runs that are equally short, the one that's named is the nearest to the end of the yarn that starts further left, whichever end the row is listed from.
- If the first repeat is stuck, the row is `impossible` once the fewest stuck loops in the whole row have been found. If the effort runs out first, both with the repeat and without, it's `gave_up`.

Repeats and effort:
- The distance from one repeat to the next may be 0.
- The first repeat is searched as it would be alone. If copies of the first plan that's found for it aren't safe, the search for a shorter one gets 25,000,000 steps and half of any more that are left. So a first repeat that needs nearly all of a greater effort may not get its plan.
- If no plan of the first repeat has been copied safely and the row has more than three repeats, three are planned together and the middle one is copied. Failing that, the row is planned whole with the effort that's left.
- A row that its repeat proves shortest isn't planned again with none. Rule 8 makes one exception: if the repeat finds no plan within the default effort, the row is tried with no repeat at the default before the repeat gets any more.
- Above the default effort, a `shortest` that's proven on the first try comes back as quickly as at the default. But one that's only proven without the repeat waits for the repeat's second try, which may find a copied plan that's as short.
