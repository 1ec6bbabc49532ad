Flag
  29 repeats of 22 beads, 638 in all, 5 around, worked clockwise
  For beads 2.1 mm wide, in rounds 1.819 mm high
  192.9 mm (7.59 in) inside, for a wrist of 170.0 mm with 20.0 mm of ease
  The rope is 211.0 mm long, and closes with no twist
  0 of 18 painted beads changed, 1 pin kept

Sequences
     beads  changes    inside
        19        2  189.2 mm
        20        1   twisted
        21        0   twisted
  >     22        0  192.9 mm

Lengths that close
     repeats  beads    inside  twist    fit
          28    616  185.6 mm     0°  tight
  >       29    638  192.9 mm     0°   fits
          30    660  200.1 mm     0°  loose

String this 29 times
  [ ] 2 white
  [ ] 2 blue
  [ ] 1 red
  [ ] 4 white
  [ ] 1 red
  [ ] 5 white
  [ ] 1 red
  [ ] 3 white
  [ ] 1 blue
  [ ] 1 red
  [ ] 1 white

Beads needed
  435 white
  116 red
  87 blue
