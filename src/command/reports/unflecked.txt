Flecked
  104 repeats of 7 beads, 728 in all, 6 around, worked counterclockwise
  For beads 2.1 mm wide, in rounds 1.819 mm high
  183.5 mm (7.22 in) inside, for a wrist of 160.0 mm with 20.0 mm of ease
  The rope is 203.7 mm long, and closes with no twist
  0 of 30 painted beads changed
  1 bead repainted from gold to red
  0 beads repainted from black to white
  2 beads repainted from blue to red

Sequences
     beads  changes    inside
         1       10  179.8 mm
  >      7        0  183.5 mm

Lengths that close
     repeats  beads    inside  twist    fit
         101    707  177.6 mm    83°   fits
         102    714  179.6 mm    55°   fits
         103    721  181.5 mm    27°   fits
  >      104    728  183.5 mm     0°   fits
         105    735  185.4 mm    27°  loose

String this 104 times
  [ ] 1 red
  [ ] 2 white
  [ ] 1 red
  [ ] 3 white

Beads needed
  520 white
  208 red
