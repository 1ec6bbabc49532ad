Forget-me-nots
  13 repeats of 53 beads, 689 in all, 6 around, worked counterclockwise
  For beads 2.1 mm wide, in rounds 1.819 mm high
  172.6 mm (6.79 in) inside, for a wrist of 155.0 mm with 20.0 mm of ease
  The rope is 192.8 mm long, and closes with no twist
  1 of 58 painted beads changed, 2 pins kept

Sequences
     beads  changes       inside
        43        4     172.3 mm
        48        3  doesn't fit
        49        1      twisted
  >     53        1     172.6 mm
        54        0     176.2 mm

Lengths that close
     repeats  beads    inside  twist    fit
          12    636  157.7 mm    55°  tight
  >       13    689  172.6 mm     0°   fits
          14    742  187.4 mm    55°  loose

Choices
  Position 12 is leaf green, because it ties, and is listed later
    keeps row 9 bead 5, painted leaf green
    changes row 1 bead 6, painted midnight

String this 13 times
  [ ] 1 midnight
  [ ] 2 sky blue
  [ ] 8 midnight
  [ ] 1 leaf green
  [ ] 4 midnight
  [ ] 2 sky blue
  [ ] 4 midnight
  [ ] 1 sky blue
  [ ] 1 yellow
  [ ] 1 sky blue
  [ ] 2 midnight
  [ ] 1 leaf green
  [ ] 1 midnight
  [ ] 2 sky blue
  [ ] 3 midnight
  [ ] 1 leaf green
  [ ] 2 midnight
  [ ] 1 leaf green
  [ ] 3 midnight
  [ ] 2 sky blue
  [ ] 1 midnight
  [ ] 1 leaf green
  [ ] 2 midnight
  [ ] 1 sky blue
  [ ] 1 yellow
  [ ] 1 sky blue
  [ ] 3 midnight

Beads needed
  442 midnight
  156 sky blue
  65 leaf green
  26 yellow
