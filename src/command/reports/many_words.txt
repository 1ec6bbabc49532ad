Bead rope
  92 repeats of 7 beads, 644 in all, 6 around, worked counterclockwise
  For beads 2.25 mm wide, in rounds 2.0 mm high
  176.5 mm (6.95 in) inside, for a wrist of 160.0 mm with 20.0 mm of ease
  The rope is 198.2 mm long, and closes with a twist of about 27°
  0 of 6 painted beads changed

Sequences
     beads  changes    inside
         4        2  180.2 mm
         5        1  178.3 mm
         6        0   twisted
  >      7        0  176.5 mm

Lengths that close
     repeats  beads    inside  twist      fit
          91    637  174.3 mm     0°    tight
  >       92    644  176.5 mm    27°     fits
          93    651  178.6 mm    55°     fits
          94    658  180.8 mm    83°     fits
          95    665  182.9 mm   110°  twisted

String this 92 times
  [ ] 1 white
  [ ] 1 yellow green
  [ ] 1 Orange Red
  [ ] 1 light sky blue
  [ ] 1 blue
  [ ] 1 310
  [ ] 1 white

Beads needed
  184 white
  92 yellow green
  92 Orange Red
  92 light sky blue
  92 blue
  92 310
