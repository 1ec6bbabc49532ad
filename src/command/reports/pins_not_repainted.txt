Forget-me-nots
  14 repeats of 51 beads, 714 in all, 6 around, worked counterclockwise
  For beads 2.1 mm wide, in rounds 1.819 mm high
  179.6 mm (7.07 in) inside, for a wrist of 160.0 mm with 20.0 mm of ease
  The rope is 199.8 mm long, and closes with a twist of about 55°
  0 of 58 painted beads changed, 2 pins kept
  0 beads repainted from yellow to sky blue
  5 beads repainted from leaf green to midnight
  2 beads pinned yellow can't be repainted

Sequences
     beads  changes    inside
        38        6  181.8 mm
        45        4  181.2 mm
        48        2  181.2 mm
  >     51        0  179.6 mm

Lengths that close
     repeats  beads    inside  twist    fit
          13    663  165.3 mm     0°  tight
  >       14    714  179.6 mm    55°   fits
          15    765  193.8 mm   110°  loose

String this 14 times
  [ ] 3 midnight
  [ ] 2 sky blue
  [ ] 11 midnight
  [ ] 2 sky blue
  [ ] 4 midnight
  [ ] 1 sky blue
  [ ] 1 yellow
  [ ] 1 sky blue
  [ ] 4 midnight
  [ ] 2 sky blue
  [ ] 10 midnight
  [ ] 2 sky blue
  [ ] 4 midnight
  [ ] 1 sky blue
  [ ] 1 yellow
  [ ] 1 sky blue
  [ ] 1 midnight

Beads needed
  518 midnight
  168 sky blue
  28 yellow
