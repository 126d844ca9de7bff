Narrow a sleeve at both edges (slack 2, shifts up to 2)
  Start
    back         .  .  .  .  .  .  .  .  .  .  .  .
    front        .  a  b  c  d  e  f  g  h  i  j  .
  Pass 1: shift 0, move 6 to the back
    back         .  a  b  c  .  .  .  .  h  i  j  .
    front        .  .  .  .  d  e  f  g  .  .  .  .
  Pass 2: shift -1, move 3 to the front
    back      .  a  b  c  .  .  .  .  .  .  .  .
    front        .  .  .  .  d  e  f gh  i  j  .  .
  Pass 3: shift 1, move 3 to the front
    back            .  .  .  .  .  .  .  .  .  .  .  .
    front        .  .  a  b dc  e  f gh  i  j  .  .
  Stacked on front 4, from front to back: d c.
  Stacked on front 7, from front to back: g h.
  Passes: 3, proven shortest.

Cross a left cable, two over two (slack 3, shifts up to 2)
  Layers: b 2, c 2, d 1, e 1
  Start
    back         .  .  .  .  .  .  .  .
    front        .  a  b  c  d  e  f  .
  Pass 1: shift 0, move 4 to the back
    back         .  .  b  c  d  e  .  .
    front        .  a  .  .  .  .  f  .
  Pass 2: shift -2, move 2 to the front
    back   .  .  b  c  .  .  .  .
    front        .  a  d  e  .  .  f  .
  Pass 3: shift 2, move 2 to the front
    back               .  .  .  .  .  .  .  .
    front        .  a  d  e  b  c  f  .
  Crossed: d in front of b.
  Crossed: e in front of b.
  Crossed: d in front of c.
  Crossed: e in front of c.
  Passes: 3, proven shortest.

Cross a right cable, two over two (slack 3, shifts up to 2)
  Layers: b 1, c 1, d 2, e 2
  Start
    back         .  .  .  .  .  .  .  .
    front        .  a  b  c  d  e  f  .
  Pass 1: shift 0, move 4 to the back
    back         .  .  b  c  d  e  .  .
    front        .  a  .  .  .  .  f  .
  Pass 2: shift 2, move 2 to the front
    back               .  .  .  .  d  e  .  .
    front        .  a  .  .  b  c  f  .
  Pass 3: shift -2, move 2 to the front
    back   .  .  .  .  .  .  .  .
    front        .  a  d  e  b  c  f  .
  Crossed: b in front of d.
  Crossed: b in front of e.
  Crossed: c in front of d.
  Crossed: c in front of e.
  Passes: 3, proven shortest.

Decrease, leaning left (slack 3, shifts up to 2)
  Layers: a 2, b 1
  Start
    back         .  .  .  .  .  .
    front        .  .  a  b  .  .
  Pass 1: shift 0, move 1 to the back
    back         .  .  a  .  .  .
    front        .  .  .  b  .  .
  Pass 2: shift 1, move 1 to the front
    back            .  .  .  .  .  .
    front        .  .  . ba  .  .
  Stacked on front 3, from front to back: b a.
  Passes: 2, proven shortest.

Decrease, leaning right (slack 3, shifts up to 2)
  Layers: a 1, b 2
  Start
    back         .  .  .  .  .  .
    front        .  .  a  b  .  .
  Pass 1: shift 0, move 1 to the back
    back         .  .  .  b  .  .
    front        .  .  a  .  .  .
  Pass 2: shift -1, move 1 to the back
    back      .  .  . ab  .  .
    front        .  .  .  .  .  .
  Pass 3: shift 0, move 1 to the front
    back         .  .  .  .  .  .
    front        .  .  . ab  .  .
  Stacked on front 3, from front to back: a b.
  Passes: 3, proven shortest.

Cross two cables, as one repeat twice over (slack 3, shifts up to 2)
  Layers: b 1, c 1, d 2, e 2, h 1, i 1, j 2, k 2
  Repeat: 6 loops
  Start
    back         .  .  .  .  .  .  .  .  .  .  .  .  .  .
    front        .  a  b  c  d  e  f  g  h  i  j  k  l  .
  Pass 1: shift 0, move 8 to the back
    back         .  .  b  c  d  e  .  .  h  i  j  k  .  .
    front        .  a  .  .  .  .  f  g  .  .  .  .  l  .
  Pass 2: shift 2, move 4 to the front
    back               .  .  .  .  d  e  .  .  .  .  j  k  .  .
    front        .  a  .  .  b  c  f  g  .  .  h  i  l  .
  Pass 3: shift -2, move 4 to the front
    back   .  .  .  .  .  .  .  .  .  .  .  .  .  .
    front        .  a  d  e  b  c  f  g  j  k  h  i  l  .
  Crossed: b in front of d.
  Crossed: b in front of e.
  Crossed: c in front of d.
  Crossed: c in front of e.
  Crossed: h in front of j.
  Crossed: h in front of k.
  Crossed: i in front of j.
  Crossed: i in front of k.
  Passes: 3, proven shortest.

Make eyelets (slack 2, shifts up to 2)
  Start
    back         .  .  .  .  .  .  .  .  .  .  .
    front        .  a  b  c  d  e  f  g  h  i  .
  Pass 1: shift 0, move 3 to the back
    back         .  .  b  .  d  .  .  g  .  .  .
    front        .  a  .  c  .  e  f  .  h  i  .
  Pass 2: shift -1, move 1 to the front
    back      .  .  b  .  .  .  .  g  .  .  .
    front        .  a  . cd  .  e  f  .  h  i  .
  Pass 3: shift 1, move 2 to the front
    back            .  .  .  .  .  .  .  .  .  .  .
    front        .  a  .  3  .  e  f  . hg  i  .
  Stacked on front 3, from front to back: c d b.
  Stacked on front 8, from front to back: h g.
  Passes: 3, proven shortest.

Cross a cable with tight yarn (slack 2, shifts up to 2)
  Impossible: the yarn after loop a would end up overstretched.

Decrease on a bed that's jammed (slack 2, shifts up to 0)
  Impossible: loop a can't reach its target.

Walk a strap across the bed (slack 1, shifts up to 1)
  Start
    back      .  .  .  .  .  .  .  .  .  .  .  .  .  .  .  .  .  .  .  .  .
    front     .  .  .  .  .  .  .  .  .  a  b  c  .  .  .  .  .  .  .  .  .
  Pass 1: shift -1, move 3 to the back
    back   .  .  .  .  .  .  .  .  .  .  a  b  c  .  .  .  .  .  .  .  .
    front     .  .  .  .  .  .  .  .  .  .  .  .  .  .  .  .  .  .  .  .  .
  Pass 2: shift 1, move 3 to the front
    back         .  .  .  .  .  .  .  .  .  .  .  .  .  .  .  .  .  .  .  .  .
    front     .  .  .  .  .  .  .  .  .  .  .  a  b  c  .  .  .  .  .  .  .
  Pass 3: shift -1, move 3 to the back
    back   .  .  .  .  .  .  .  .  .  .  .  .  a  b  c  .  .  .  .  .  .
    front     .  .  .  .  .  .  .  .  .  .  .  .  .  .  .  .  .  .  .  .  .
  Pass 4: shift 1, move 3 to the front
    back         .  .  .  .  .  .  .  .  .  .  .  .  .  .  .  .  .  .  .  .  .
    front     .  .  .  .  .  .  .  .  .  .  .  .  .  a  b  c  .  .  .  .  .
  Pass 5: shift -1, move 3 to the back
    back   .  .  .  .  .  .  .  .  .  .  .  .  .  .  a  b  c  .  .  .  .
    front     .  .  .  .  .  .  .  .  .  .  .  .  .  .  .  .  .  .  .  .  .
  Pass 6: shift 1, move 3 to the front
    back         .  .  .  .  .  .  .  .  .  .  .  .  .  .  .  .  .  .  .  .  .
    front     .  .  .  .  .  .  .  .  .  .  .  .  .  .  .  a  b  c  .  .  .
  Pass 7: shift -1, move 3 to the back
    back   .  .  .  .  .  .  .  .  .  .  .  .  .  .  .  .  a  b  c  .  .
    front     .  .  .  .  .  .  .  .  .  .  .  .  .  .  .  .  .  .  .  .  .
  Pass 8: shift 1, move 3 to the front
    back         .  .  .  .  .  .  .  .  .  .  .  .  .  .  .  .  .  .  .  .  .
    front     .  .  .  .  .  .  .  .  .  .  .  .  .  .  .  .  .  a  b  c  .
  Pass 9: shift -1, move 3 to the back
    back   .  .  .  .  .  .  .  .  .  .  .  .  .  .  .  .  .  .  a  b  c
    front     .  .  .  .  .  .  .  .  .  .  .  .  .  .  .  .  .  .  .  .  .
  Pass 10: shift 0, move 3 to the front
    back      .  .  .  .  .  .  .  .  .  .  .  .  .  .  .  .  .  .  .  .  .
    front     .  .  .  .  .  .  .  .  .  .  .  .  .  .  .  .  .  .  a  b  c
  Passes: 10. Out of effort, so a plan of as few as 9 wasn't ruled out.
