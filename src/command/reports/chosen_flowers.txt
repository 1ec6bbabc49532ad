Forget-me-nots
  13 repeats of 54 beads, 702 in all, 6 around, worked counterclockwise
  For beads 2.1 mm wide, in rounds 1.819 mm high
  176.2 mm (6.94 in) inside, for a wrist of 160.0 mm with 15.0 mm of ease
  The rope is 196.5 mm long, and closes with no twist
  0 of 58 painted beads changed, 2 pins kept

Sequences
     beads  changes       inside
        48        3  doesn't fit
        49        1      twisted
        53        1     172.6 mm
  >     54        0     176.2 mm

Lengths that close
     repeats  beads    inside  twist    fit
          12    648  161.1 mm   110°  tight
  >       13    702  176.2 mm     0°   fits
          14    756  191.3 mm   110°  loose

String this 13 times
  [ ] 2 sky blue
  [ ] 9 midnight
  [ ] 1 leaf green
  [ ] 4 midnight
  [ ] 2 sky blue
  [ ] 4 midnight
  [ ] 1 sky blue
  [ ] 1 yellow
  [ ] 1 sky blue
  [ ] 2 midnight
  [ ] 1 leaf green
  [ ] 1 midnight
  [ ] 2 sky blue
  [ ] 3 midnight
  [ ] 1 leaf green
  [ ] 2 midnight
  [ ] 1 leaf green
  [ ] 3 midnight
  [ ] 2 sky blue
  [ ] 1 midnight
  [ ] 1 leaf green
  [ ] 2 midnight
  [ ] 1 sky blue
  [ ] 1 yellow
  [ ] 1 sky blue
  [ ] 4 midnight

Beads needed
  455 midnight
  156 sky blue
  65 leaf green
  26 yellow
