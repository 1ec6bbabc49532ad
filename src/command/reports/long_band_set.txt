Bead rope
  29 repeats of 4 beads, 116 in all, 3 around, worked counterclockwise
  For beads 8.0 mm wide, in rounds 6.928 mm high
  176.5 mm (6.95 in) inside, for a wrist of 160.0 mm with 20.0 mm of ease
  The rope is 229.6 mm long, and closes with a twist of about 51°
  1 of 66 painted beads changed
  The motif is longer than the bracelet, so it overlaps itself
  Every bead painted gold has changed

Sequences
     beads  changes       inside
         1       33     182.4 mm
         2       32     176.5 mm
         3       31      twisted
  >      4        1     176.5 mm
        40        0  doesn't fit

Lengths that close
     repeats  beads    inside  twist    fit
          28    112  168.6 mm     0°  tight
  >       29    116  176.5 mm    51°   fits
          30    120  184.4 mm   102°  loose

Choices
  Position 4 is red, because more beads want it
    keeps row 4 bead 2, painted red
    keeps row 5 bead 2, painted red
    keeps row 6 bead 1, painted red
    keeps 12 more like those
    changes row 13 bead 2, painted gold

String this 29 times
  [ ] 1 red
  [ ] 2 white
  [ ] 1 red

Beads needed
  58 white
  58 red

Sizes
        wrist  repeats  beads    inside  twist
  >  160.0 mm       29    116  176.5 mm    51°
     140.0 mm       27    108  160.6 mm    51°

Beads for the set
  58 + 54 = 112 white
  58 + 54 = 112 red
