Bead rope
  715 repeats of 1 bead, 715 in all, 6 around, worked counterclockwise
  For beads 2.1 mm wide, in rounds 1.819 mm high
  179.8 mm (7.08 in) inside, for a wrist of 160.0 mm with 20.0 mm of ease
  The rope is 200.1 mm long, and closes with no twist
  0 of 7 painted beads changed
  The rope has no white, so paint some if the motif needs a background

Sequences
     beads  changes    inside
  >      1        0  179.8 mm

Lengths that close
     repeats  beads    inside  twist      fit
         712    712  179.0 mm   166°  twisted
         713    713  179.3 mm   110°  twisted
         714    714  179.6 mm    55°     fits
  >      715    715  179.8 mm     0°     fits
         716    716  180.1 mm    55°     fits
         717    717  180.4 mm   110°  twisted
         718    718  180.7 mm   166°  twisted

String this 715 times
  [ ] 1 red

Beads needed
  715 red
