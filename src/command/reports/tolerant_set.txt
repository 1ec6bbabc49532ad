Forget-me-nots
  12 repeats of 58 beads, 696 in all, 6 around, worked counterclockwise
  For beads 2.1 mm wide, in rounds 1.819 mm high
  174.5 mm (6.87 in) inside, for a wrist of 150.0 mm with 20.0 mm of ease
  The rope is 194.8 mm long, and closes with a twist of about 27°
  0 of 58 painted beads changed, 2 pins kept

Sequences
     beads  changes       inside
        48        3      twisted
        49        1      twisted
        54        0  doesn't fit
  >     58        0     174.5 mm

Lengths that close
     repeats  beads    inside  twist    fit
          11    638  158.3 mm    55°  tight
  >       12    696  174.5 mm    27°   fits
          13    754  190.8 mm     0°  loose

String this 12 times
  [ ] 11 midnight
  [ ] 1 leaf green
  [ ] 4 midnight
  [ ] 2 sky blue
  [ ] 4 midnight
  [ ] 1 sky blue
  [ ] 1 yellow
  [ ] 1 sky blue
  [ ] 2 midnight
  [ ] 1 leaf green
  [ ] 1 midnight
  [ ] 2 sky blue
  [ ] 3 midnight
  [ ] 1 leaf green
  [ ] 2 midnight
  [ ] 1 leaf green
  [ ] 3 midnight
  [ ] 2 sky blue
  [ ] 1 midnight
  [ ] 1 leaf green
  [ ] 2 midnight
  [ ] 1 sky blue
  [ ] 1 yellow
  [ ] 1 sky blue
  [ ] 4 midnight
  [ ] 2 sky blue
  [ ] 2 midnight

Beads needed
  468 midnight
  144 sky blue
  60 leaf green
  24 yellow

Sizes
        wrist  repeats  beads    inside  twist
  >  150.0 mm       12    696  174.5 mm    27°
     170.0 mm       13    754  190.8 mm     0°
     190.0 mm       14    812  207.0 mm    27°

Beads for the set
  468 + 507 + 546 = 1,521 midnight
  144 + 156 + 168 = 468 sky blue
  60 + 65 + 70 = 195 leaf green
  24 + 26 + 28 = 78 yellow
