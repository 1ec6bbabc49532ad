Bead rope
  53 repeats of 7 beads, 371 in all, 3 around, worked counterclockwise
  For beads 2.1 mm wide, in rounds 1.819 mm high
  178.9 mm (7.04 in) inside, for a wrist of 160.0 mm with 20.0 mm of ease
  The rope is 192.8 mm long, and closes with no twist
  1 of 8 painted beads changed, 1 pin kept
  The motif is wider than the rope, so it overlaps itself
  Every bead painted gold has changed

Sequences
     beads  changes    inside
         3        3  182.5 mm
         4        1   twisted
         6        2  182.5 mm
  >      7        1  178.9 mm

Lengths that close
     repeats  beads    inside  twist    fit
          52    364  175.2 mm     0°  tight
  >       53    371  178.9 mm     0°   fits
          54    378  182.5 mm     0°   fits
          55    385  186.1 mm     0°  loose

Choices
  Position 5 is red, because it's pinned
    keeps row 1 bead 1, pinned red
    changes row 2 bead 5, painted gold

String this 53 times
  [ ] 1 red
  [ ] 2 white
  [ ] 2 red
  [ ] 2 white

Beads needed
  212 white
  159 red
