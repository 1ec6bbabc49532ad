Forget-me-nots
  10 repeats of 52 beads, 520 in all, 6 around, worked counterclockwise
  For beads 3.0 mm wide, in rounds 2.598 mm high
  178.9 mm (7.04 in) inside, for a wrist of 160.0 mm with 20.0 mm of ease
  The rope is 207.8 mm long, and closes with no twist
  1 of 58 painted beads changed, 2 pins kept

Sequences
     beads  changes       inside
        44        4     182.1 mm
        48        3     182.1 mm
        49        1  doesn't fit
  >     52        1     178.9 mm
        54        0  doesn't fit
        57        0     176.1 mm

Lengths that close
     repeats  beads    inside  twist    fit
           9    468  158.1 mm     0°  tight
  >       10    520  178.9 mm     0°   fits
          11    572  199.7 mm     0°  loose

Choices
  Position 12 is leaf green, because it ties, and is listed later
    keeps row 9 bead 5, painted leaf green
    changes row 1 bead 5, painted midnight

String this 10 times
  [ ] 2 midnight
  [ ] 2 sky blue
  [ ] 7 midnight
  [ ] 1 leaf green
  [ ] 4 midnight
  [ ] 2 sky blue
  [ ] 4 midnight
  [ ] 1 sky blue
  [ ] 1 yellow
  [ ] 1 sky blue
  [ ] 2 midnight
  [ ] 1 leaf green
  [ ] 1 midnight
  [ ] 2 sky blue
  [ ] 3 midnight
  [ ] 1 leaf green
  [ ] 2 midnight
  [ ] 1 leaf green
  [ ] 3 midnight
  [ ] 2 sky blue
  [ ] 1 midnight
  [ ] 1 leaf green
  [ ] 2 midnight
  [ ] 1 sky blue
  [ ] 1 yellow
  [ ] 1 sky blue
  [ ] 2 midnight

Beads needed
  330 midnight
  120 sky blue
  50 leaf green
  20 yellow
