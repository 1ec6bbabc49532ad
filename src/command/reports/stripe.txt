Stripe
  234 repeats of 3 beads, 702 in all, 6 around, worked counterclockwise
  For beads 2.1 mm wide, in rounds 1.819 mm high
  176.2 mm (6.94 in) inside, for a wrist of 160.0 mm with 20.0 mm of ease
  The rope is 196.5 mm long, and closes with no twist
  1 of 13 painted beads changed, 1 pin kept
  Every bead painted blue has changed

Sequences
     beads  changes    inside
         1        9  179.8 mm
         2        7  183.5 mm
  >      3        1  176.2 mm
        13        0  179.8 mm

Lengths that close
     repeats  beads    inside  twist      fit
         233    699  175.4 mm   166°    tight
  >      234    702  176.2 mm     0°     fits
         235    705  177.0 mm   166°  twisted
         236    708  177.9 mm    27°     fits
         237    711  178.7 mm   138°  twisted

Choices
  Position 1 is white, because more beads want it
    keeps row 1 bead 3, painted white
    keeps row 2 bead 1, painted white
    keeps row 2 bead 4, painted white
    keeps 1 more like those
    changes row 1 bead 6, painted blue

String this 234 times
  [ ] 1 white
  [ ] 1 poppy
  [ ] 1 white

Beads needed
  468 white
  234 poppy
