Sea glass
  182 repeats of 4 beads, 728 in all, 6 around, worked counterclockwise
  For beads 2.1 mm wide, in rounds 1.819 mm high
  183.5 mm (7.22 in) inside, for a wrist of 160.0 mm with 20.0 mm of ease
  The rope is 203.7 mm long, and closes with no twist
  0 of 4 painted beads changed

Sequences
     beads  changes    inside
         1        3  179.8 mm
         2        2  183.5 mm
         3        1  176.2 mm
  >      4        0  183.5 mm

Lengths that close
     repeats  beads    inside  twist      fit
         179    716  180.1 mm    55°     fits
         180    720  181.2 mm    83°     fits
         181    724  182.4 mm   138°  twisted
  >      182    728  183.5 mm     0°     fits
         183    732  184.6 mm   138°    loose

String this 182 times
  [ ] 1 white
  [ ] 1 teal
  [ ] 1 gold
  [ ] 1 yellow green

Beads needed
  182 white
  182 teal
  182 gold
  182 yellow green
