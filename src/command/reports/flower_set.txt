Forget-me-nots
  13 repeats of 52 beads, 676 in all, 6 around, worked counterclockwise
  For beads 2.1 mm wide, in rounds 1.819 mm high
  168.9 mm (6.65 in) inside, for a wrist of 150.0 mm with 20.0 mm of ease
  The rope is 189.2 mm long, and closes with no twist
  1 of 58 painted beads changed, 2 pins kept

Sequences
     beads  changes       inside
        43        4      twisted
        48        3  doesn't fit
        49        1      twisted
  >     52        1     168.9 mm
        54        0  doesn't fit
        57        0     171.2 mm

Lengths that close
     repeats  beads    inside  twist    fit
          12    624  154.4 mm     0°  tight
  >       13    676  168.9 mm     0°   fits
          14    728  183.5 mm     0°  loose

Choices
  Position 12 is leaf green, because it ties, and is listed later
    keeps row 9 bead 5, painted leaf green
    changes row 1 bead 5, painted midnight

String this 13 times
  [ ] 2 midnight
  [ ] 2 sky blue
  [ ] 7 midnight
  [ ] 1 leaf green
  [ ] 4 midnight
  [ ] 2 sky blue
  [ ] 4 midnight
  [ ] 1 sky blue
  [ ] 1 yellow
  [ ] 1 sky blue
  [ ] 2 midnight
  [ ] 1 leaf green
  [ ] 1 midnight
  [ ] 2 sky blue
  [ ] 3 midnight
  [ ] 1 leaf green
  [ ] 2 midnight
  [ ] 1 leaf green
  [ ] 3 midnight
  [ ] 2 sky blue
  [ ] 1 midnight
  [ ] 1 leaf green
  [ ] 2 midnight
  [ ] 1 sky blue
  [ ] 1 yellow
  [ ] 1 sky blue
  [ ] 2 midnight

Beads needed
  429 midnight
  156 sky blue
  65 leaf green
  26 yellow

Sizes
        wrist  repeats  beads    inside  twist
  >  150.0 mm       13    676  168.9 mm     0°
     165.0 mm       14    728  183.5 mm     0°
     180.0 mm       15    780  198.0 mm     0°

Beads for the set
  429 + 462 + 495 = 1,386 midnight
  156 + 168 + 180 = 504 sky blue
  65 + 70 + 75 = 210 leaf green
  26 + 28 + 30 = 84 yellow
