Hearts
  17 repeats of 68 beads, 1,156 in all, 10 around, worked counterclockwise
  For beads 2.4 mm wide, in rounds 2.079 mm high
  196.1 mm (7.72 in) inside, for a wrist of 177.8 mm with 20.0 mm of ease
  The rope is 228.9 mm long, and closes with a twist of about 34°
  0 of 58 painted beads changed, 1 pin kept

Sequences
     beads  changes    inside
        47        5   twisted
        49        8  200.1 mm
        58        0   twisted
  >     68        0  196.1 mm

Lengths that close
     repeats  beads    inside  twist    fit
          16  1,088  182.7 mm   137°  tight
  >       17  1,156  196.1 mm    34°   fits
          18  1,224  209.6 mm   154°  loose

String this 17 times
  [ ] 2 cherry
  [ ] 5 cream
  [ ] 6 cherry
  [ ] 4 cream
  [ ] 1 cherry
  [ ] 1 rose
  [ ] 5 cherry
  [ ] 1 cream
  [ ] 1 cherry
  [ ] 2 cream
  [ ] 2 cherry
  [ ] 2 cream
  [ ] 2 cherry
  [ ] 1 cream
  [ ] 2 cherry
  [ ] 8 cream
  [ ] 3 cherry
  [ ] 7 cream
  [ ] 4 cherry
  [ ] 6 cream
  [ ] 3 cherry

Beads needed
  612 cream
  527 cherry
  17 rose

Sizes
        wrist  repeats  beads    inside  twist
  >  177.8 mm       17  1,156  196.1 mm    34°
     152.4 mm       15  1,020  169.2 mm    51°
     177.8 mm       17  1,156  196.1 mm    34°

Beads for the set
  612 + 540 + 612 = 1,764 cream
  527 + 465 + 527 = 1,519 cherry
  17 + 15 + 17 = 49 rose
