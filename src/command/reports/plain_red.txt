Bead rope
  715 repeats of 1 bead, 715 in all, 6 around, worked counterclockwise
  For beads 2.1 mm wide, in rounds 1.819 mm high
  179.8 mm (7.08 in) inside, for a wrist of 160.0 mm with 20.0 mm of ease
  The rope is 200.1 mm long, and closes with no twist
  1 of 18 painted beads changed
  The rope has no white, so paint some if the motif needs a background
  Every bead painted gold has changed

Sequences
     beads  changes    inside
  >      1        1  179.8 mm
        10        0  181.2 mm

Lengths that close
     repeats  beads    inside  twist      fit
         712    712  179.0 mm   166°  twisted
         713    713  179.3 mm   110°  twisted
         714    714  179.6 mm    55°     fits
  >      715    715  179.8 mm     0°     fits
         716    716  180.1 mm    55°     fits
         717    717  180.4 mm   110°  twisted
         718    718  180.7 mm   166°  twisted

Choices
  Position 1 is red, because more beads want it
    keeps row 1 bead 1, painted red
    keeps row 1 bead 2, painted red
    keeps row 1 bead 3, painted red
    keeps 14 more like those
    changes row 2 bead 3, painted gold

String this 715 times
  [ ] 1 red

Beads needed
  715 red
