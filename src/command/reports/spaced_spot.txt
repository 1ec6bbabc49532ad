Bead rope
  28 repeats of 26 beads, 728 in all, 6 around, worked counterclockwise
  For beads 2.1 mm wide, in rounds 1.819 mm high
  183.5 mm (7.22 in) inside, for a wrist of 160.0 mm with 20.0 mm of ease
  The rope is 203.7 mm long, and closes with no twist
  0 of 7 painted beads changed

Sequences
     beads  changes    inside
         1        0  179.8 mm
  >     26        0  183.5 mm

Lengths that close
     repeats  beads    inside  twist    fit
          26    676  168.9 mm     0°  tight
          27    702  176.2 mm     0°   fits
  >       28    728  183.5 mm     0°   fits
          29    754  190.8 mm     0°  loose

String this 28 times
  [ ] 7 white
  [ ] 2 red
  [ ] 4 white
  [ ] 3 red
  [ ] 4 white
  [ ] 2 red
  [ ] 4 white

Beads needed
  532 white
  196 red
