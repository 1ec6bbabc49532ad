Forget-me-nots
  14 repeats of 57 beads, 798 in all, 6 around, worked counterclockwise
  For beads 2.1 mm wide, in rounds 1.819 mm high
  203.1 mm (7.99 in) inside, for a wrist of 180.0 mm with 20.0 mm of ease
  The rope is 223.3 mm long, and closes with a twist of about 83°
  0 of 58 painted beads changed, 2 pins kept

Sequences
     beads  changes       inside
        49        1      twisted
        52        1     198.0 mm
        54        0  doesn't fit
  >     57        0     203.1 mm

Lengths that close
     repeats  beads    inside  twist    fit
          13    741  187.1 mm     0°  tight
  >       14    798  203.1 mm    83°   fits
          15    855  219.0 mm   166°  loose

String this 14 times
  [ ] 11 midnight
  [ ] 1 leaf green
  [ ] 4 midnight
  [ ] 2 sky blue
  [ ] 4 midnight
  [ ] 1 sky blue
  [ ] 1 yellow
  [ ] 1 sky blue
  [ ] 2 midnight
  [ ] 1 leaf green
  [ ] 1 midnight
  [ ] 2 sky blue
  [ ] 3 midnight
  [ ] 1 leaf green
  [ ] 2 midnight
  [ ] 1 leaf green
  [ ] 3 midnight
  [ ] 2 sky blue
  [ ] 1 midnight
  [ ] 1 leaf green
  [ ] 2 midnight
  [ ] 1 sky blue
  [ ] 1 yellow
  [ ] 1 sky blue
  [ ] 4 midnight
  [ ] 2 sky blue
  [ ] 1 midnight

Beads needed
  532 midnight
  168 sky blue
  70 leaf green
  28 yellow

Sizes
        wrist  repeats  beads    inside  twist
  >  180.0 mm       14    798  203.1 mm    83°
     150.0 mm       12    684  171.2 mm    83°

Beads for the set
  532 + 456 = 988 midnight
  168 + 144 = 312 sky blue
  70 + 60 = 130 leaf green
  28 + 24 = 52 yellow
