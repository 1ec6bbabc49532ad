Forget-me-nots
  14 repeats of 49 beads, 686 in all, 6 around, worked counterclockwise
  For beads 2.1 mm wide, in rounds 1.819 mm high
  171.7 mm (6.76 in) inside, for a wrist of 155.0 mm with 20.0 mm of ease
  The rope is 192.0 mm long, and closes with a twist of about 166°
  1 of 58 painted beads changed, 2 pins kept

Sequences
     beads  changes       inside
        25        5     175.6 mm
        43        4     172.3 mm
        48        3  doesn't fit
  >     49        1     171.7 mm
        54        0     176.2 mm

Lengths that close
     repeats  beads    inside  twist    fit
          13    637  158.0 mm     0°  tight
  >       14    686  171.7 mm   166°   fits
          15    735  185.4 mm    27°  loose

Choices
  Position 12 is leaf green, because it ties, and is listed later
    keeps row 9 bead 5, painted leaf green
    changes row 1 bead 2, painted midnight

String this 14 times
  [ ] 1 sky blue
  [ ] 4 midnight
  [ ] 2 sky blue
  [ ] 4 midnight
  [ ] 1 leaf green
  [ ] 4 midnight
  [ ] 2 sky blue
  [ ] 4 midnight
  [ ] 1 sky blue
  [ ] 1 yellow
  [ ] 1 sky blue
  [ ] 2 midnight
  [ ] 1 leaf green
  [ ] 1 midnight
  [ ] 2 sky blue
  [ ] 3 midnight
  [ ] 1 leaf green
  [ ] 2 midnight
  [ ] 1 leaf green
  [ ] 3 midnight
  [ ] 2 sky blue
  [ ] 1 midnight
  [ ] 1 leaf green
  [ ] 2 midnight
  [ ] 1 sky blue
  [ ] 1 yellow

Beads needed
  420 midnight
  168 sky blue
  70 leaf green
  28 yellow
