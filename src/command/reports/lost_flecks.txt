Flecked
  234 repeats of 3 beads, 702 in all, 6 around, worked counterclockwise
  For beads 2.1 mm wide, in rounds 1.819 mm high
  176.2 mm (6.94 in) inside, for a wrist of 160.0 mm with 20.0 mm of ease
  The rope is 196.5 mm long, and closes with no twist
  10 of 30 painted beads changed
  1 bead repainted from gold to blue
  2 beads repainted from blue to black
  Every bead painted red has changed
  Every bead painted blue has changed
  Every bead painted black has changed

Sequences
     beads  changes    inside
         1       10  179.8 mm
  >      3       10  176.2 mm
         7        3  183.5 mm
        14        2  183.5 mm
        25        1   twisted

Lengths that close
     repeats  beads    inside  twist      fit
         233    699  175.4 mm   166°    tight
  >      234    702  176.2 mm     0°     fits
         235    705  177.0 mm   166°  twisted
         236    708  177.9 mm    27°     fits
         237    711  178.7 mm   138°  twisted

Choices
  Position 1 is white, because more beads want it
    keeps row 1 bead 2, painted white
    keeps row 1 bead 5, painted white
    keeps row 3 bead 3, painted white
    keeps 3 more like those
    changes row 2 bead 2, painted red
    changes row 2 bead 5, painted black
    changes row 5 bead 1, painted black
    changes row 5 bead 4, painted red
  Position 2 is white, because more beads want it
    keeps row 2 bead 3, painted white
    keeps row 2 bead 6, painted white
    keeps row 3 bead 1, painted white
    keeps 3 more like those
    changes row 1 bead 3, painted red
    changes row 1 bead 6, painted red
    changes row 4 bead 1, painted red
    changes row 4 bead 4, painted blue
  Position 3 is white, because more beads want it
    keeps row 1 bead 1, painted white
    keeps row 1 bead 4, painted white
    keeps row 2 bead 1, painted white
    keeps 5 more like those
    changes row 3 bead 2, painted red
    changes row 3 bead 5, painted red

String this 234 times
  [ ] 3 white

Beads needed
  702 white
