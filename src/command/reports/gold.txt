Bead rope
  72 repeats of 10 beads, 720 in all, 6 around, worked counterclockwise
  For beads 2.1 mm wide, in rounds 1.819 mm high
  181.2 mm (7.14 in) inside, for a wrist of 160.0 mm with 20.0 mm of ease
  The rope is 201.5 mm long, and closes with a twist of about 83°
  0 of 18 painted beads changed
  The rope has no white, so paint some if the motif needs a background

Sequences
     beads  changes    inside
         1        1  179.8 mm
  >     10        0  181.2 mm

Lengths that close
     repeats  beads    inside  twist    fit
          70    700  175.6 mm   110°  tight
          71    710  178.4 mm    83°   fits
  >       72    720  181.2 mm    83°   fits
          73    730  184.0 mm   110°  loose

String this 72 times
  [ ] 9 red
  [ ] 1 gold

Beads needed
  648 red
  72 gold
