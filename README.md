# Seamless Bead Ropes

`beadrope` wraps a painted motif around a crocheted bead rope. It finds a short stringing sequence
that reproduces the motif with few changes, and then a length that fits your wrist and closes
without a break in the pattern. It prints the plan, and `--out` saves it as an SVG sheet with flat
and rounded views and a stringing checklist.

    stet build
    tmp/main examples/forget-me-nots.txt --around 6 --wrist 16cm --out tmp/flowers.svg
    tmp/main examples/hearts.txt --around 10 --wrist 6.5in --bead 2.4mm --out tmp/hearts.svg

## Painting a motif

    # The first color is the background.
    title = Daisy
    g = darkgreen
    w = #fffaf0 pearl
    y = gold

     g w w g
    g w Y w g
     g w w g
    . g g g .

Give each letter a CSS color, and a name if you like. Then paint the rows, with a space between
beads, and shift each row by one space from the row above, as the rounds of a rope are shifted.

- A capital letter **pins** a bead, so that it never changes.
- A dot isn't painted, and may become any color. Repeats pack as closely as they can, so paint some
  background around a figure that needs room.
- Where painted beads want different colors at one position in the sequence, a pin wins, then the
  color that most of them want, and then the color that's listed later. Each such choice is shown.

## Choosing

Both outputs list other sequences and lengths beside the chosen ones. `--help` has every option.

| To | Use |
|-|-|
| allow more changes for a shorter sequence, or none | `--changes 5`, `--changes 0` |
| take another sequence or length from the lists | `--sequence 54`, `--repeats 14` |
| set the room beyond your wrist, and how close it must be | `--ease 15mm`, `--tolerance 6mm` |
| match your beads and your tension | `--bead 3mm`, `--round-height 2.7mm` |
| work clockwise, as many left-handers do, without mirroring the motif | `--direction clockwise` |

Sizes are estimated from the width of a bead. Before you string a whole bracelet, crochet a sample,
measure ten rounds, and give a tenth of that as `--round-height`.

It exits with 1 if no bracelet meets your wishes, and with 2 for a bad option or file.

## What's proved, and what's tested

These are proved of every plan that the program makes:

- The bracelet holds a whole number of repeats, and the sequence runs on unbroken across the join.
- The checklist expands to exactly the list of beads that the views are drawn from.
- A pinned bead has its painted color in every repeat.
- Every painted bead that changes is in the list of choices, with its position and its new color.
- The estimated inside size is within the tolerance, and is never smaller than the wrist.

The rest is only tested: reading the motif, where its beads land on the spiral, the estimates of
size and twist, the totals to buy, and turning the plan into text and SVG. The tests read the SVG
back and compare its checklist with all three views. That the sequence is the shortest that will do,
and has the fewest changes for its length, is tested against slow models. No size has been checked
against a real rope.
