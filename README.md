# Seamless Bead Ropes

`beadrope` wraps a painted motif around a crocheted bead rope. It finds a short stringing sequence
that reproduces the motif with few changes, and then a length that fits your wrist and closes
without a break in the pattern. It prints the plan, and `--out` saves it as an SVG sheet with flat
and rounded views and a stringing checklist.

    stet build
    tmp/main examples/forget-me-nots.txt --around 6 --wrist 16cm --out tmp/flowers.svg
    tmp/main examples/hearts.txt --around 10 --wrist 6.5in --bead 2.4mm --out tmp/hearts.svg

## Painting a motif

    # The first color is the background.
    title = Daisy
    g = darkgreen
    w = #fffaf0 pearl
    y = gold

     g w w g
    g w Y w g
     g w w g
    . g g g .

Give each letter a CSS color, and a name if you like. Then paint the rows, with a space between
beads, and shift each row by one space from the row above, as the rounds of a rope are shifted.

- If all the words after `=`, run together, spell the name of a CSS color, in capitals or not, it's
  drawn in that color and called by all those words, as in `yellow green` or `Light Sky Blue`.
  Otherwise the color comes first, and the rest is its name. So `navy blue` is navy, called "blue",
  and `yellow green matte` is yellow, called "green matte". Where that isn't what you meant, write
  `yellowgreen matte`, or `#ff0 green` for a yellow that's called "green".
- Direction marks in pasted text are dropped, but other invisible characters stay. So `yellow green`
  with a zero-width space (U+200B) after it is drawn yellow, and called "green". Retype such a line.
- A capital letter **pins** a bead, so that it never changes.
- A dot isn't painted, and may become any color. Repeats pack as closely as they can, so paint some
  background around a figure that needs room. The summary warns you if the rope has none.
- Where painted beads want different colors at one position in the sequence, a pin wins, then the
  color that most of them want, and then the color that's listed later. Each such choice is shown.
- A color is **lost** if every bead that you painted in it changes. You get a longer sequence if
  that keeps every color within the changes allowed. The summary names any color that's lost.

## Choosing

Both outputs list other sequences and lengths beside the chosen ones. `--help` has every option.

| To | Use |
|-|-|
| allow more changes for a shorter sequence, or none | `--changes 5`, `--changes 0` |
| take another sequence or length from the lists | `--sequence 54`, `--repeats 14` |
| set the room beyond your wrist, and how close it must be | `--ease 15mm`, `--tolerance 6mm` |
| accept more or less twist at the join than 90° | `--twist 180`, `--twist 0` |
| match your beads and your tension | `--bead 3mm`, `--round-height 2.7mm` |
| work clockwise, as many left-handers do, without mirroring the motif | `--direction clockwise` |

A row that says `twisted` is the right size, but needs more twist than you accept.

Sizes are estimated from the width of a bead. Before you string a whole bracelet, crochet a sample,
measure ten rounds, and give a tenth of that as `--round-height`. The report and the sheet both say
exactly which sizes the plan is for, so check them against your beads:

    For beads 3.0 mm wide, in rounds 2.598 mm high

The hook reaches the last bead strung first, so as you crochet, follow the chart from "join".

It exits with 1 if no bracelet meets your wishes, and with 2 for a bad option or file. Giving an
option that takes a value twice is a bad option, even with the same value, or once by its short
name. To give `--wrist` or `--repaint` several values, put commas between them.

## One design in several sizes

Give `--wrist` up to eight lengths, with commas between them:

    tmp/main examples/forget-me-nots.txt --around 6 --wrist 15cm,16.5cm,18cm --out tmp/set.svg

Every size gets the same sequence, with its own number of repeats. The pictures and the checklist
are for the first wrist. "Sizes" gives the repeats for each, and "Beads for the set" adds up what to
buy. The other options apply to every wrist, and `--repeats` can't be used.

Unless you give `--changes`, a set may change as many beads as its most lenient wrist would alone.
If no one sequence suits every wrist, you're told the least `--tolerance`, `--twist` or `--changes`
that would give a plan. Any one of them is enough. If you gave that option already, replace its
value.

## Repainting a color

To try other colors without editing the motif, give `--repaint` pairs of its letters:

    tmp/main examples/forget-me-nots.txt --around 6 --wrist 16cm --repaint g=n
    tmp/main examples/forget-me-nots.txt --around 6 --wrist 16cm --repaint b=g,g=b

The beads painted in the first color are taken as painted in the second. The pairs apply all at
once, so `b=g,g=b` swaps two colors. The background can't come first in a pair.

The plan and the sheet are made from the repainted motif, and your file stays as it is. Repainting
doesn't count against `--changes`. The summary has a line for each pair:

    5 beads repainted from leaf green to midnight

A pinned bead never changes, so it isn't repainted, and the summary warns you of that. To give a pin
another color, change its capital letter in the motif.

## What's proved, and what's tested

A proof covers every motif and every option, in a run that finishes. In a set, what's said of the
bracelet holds for each size. With `--repaint`, the plan is for the motif as repainted.

The rules below share three gaps:

- **Reading is only tested.** That's your motif's file, and the command line with its units and
  defaults.
- **Printing and drawing are only tested.** Where a rule says that the report has a line, it's only
  proved to be there, and not that its words and numbers are right. Nothing is proved of what the
  sheet shows.
- **The size and the twist are estimates.** They follow the rules in NOTES.md, which have never been
  tried against a real rope. The twist is rounded down to a whole degree.

A bracelet **fits** if it's the right size and within `--twist`. A length of sequence is **allowed**
if it fits every wrist, keeps the pins and is within `--changes`. Without `--changes`, a wrist's
limit is the fewest changes that would give it a bracelet, plus one for every ten beads painted in a
color other than the background.

| Proved | Where the proof stops |
|-|-|
| The bracelet holds a whole number of repeats, and the sequence runs on unbroken across the join. | The ends may need a twist to meet. |
| The checklist expands to exactly the bracelet's beads, and the totals to buy count those beads. | That the pictures show those beads, and the sums in "Beads for the set", are only tested. |
| A pinned bead has its painted color in every repeat, even with `--repaint`. | |
| The motif keeps its shape on the rope and on the flat view's grid. It isn't sheared, mirrored or upside down. | Where on the rope it starts, and the warnings that it overlaps itself, are only tested. |
| Every painted bead that the sequence changes is in the list of choices, with its position and its new color. The report has a line for each choice, and one for each bead that it changes. | That no other bead is listed as changed is only tested. |
| The inside is within `--tolerance` of wrist plus ease, and is never smaller than the wrist. Without `--round-height`, a round is taken to be 0.866 of your bead's width. | |
| The bracelet never needs more twist than `--twist` allows. | Which rows say `twisted` is only tested. |
| `--changes`, `--sequence` and `--repeats` are obeyed. | |
| No other sequence of the same length keeps the pins with fewer changes. At each position a pin wins, then the color that most beads want, and then the one that's listed later. | That a position with no painted bead takes the background is only tested. |
| Without `--sequence`, you get the shortest allowed length that loses no color. If they all lose one, you get the shortest. | Settling a tie another way might have kept a color. The other rows of "Sequences" are only tested. |
| The plan lists exactly the colors that are lost, and the report has a line for each. | |
| If the bracelet has none of the background color, the report has a line for that: either that the rope has none, or that the color is lost. | That no other rope gets the first of those warnings is only tested. |
| Without `--repeats`, you get the number of repeats that fits with the least twist. A tie goes to the one that's nearer to wrist plus ease. | Another sequence may need less twist. |
| A plan is only refused if a wrist has no bracelet that fits, keeps the pins and obeys your options, or if a set has no allowed length. | `--repeats` without `--sequence` may be refused though another sequence would do. The reason that's given, with any wrist or number that it names, is only tested. |
| Every size in a set has the same sequence, and is exactly the bracelet that its wrist would get alone with that `--sequence`. The order of the wrists affects neither the sequence nor any wrist's repeats. | |
| Without `--changes` or `--sequence`, a set changes no more beads than its most lenient wrist would be allowed alone. | That may be more than any of them would have changed alone. |
| When no one sequence suits every wrist, each `--tolerance`, `--twist` or `--changes` that you're offered gives a plan, and is the least that would. None of the three is left out if it could help. | Tolerances are tried in whole millimeters, up to 20. A refusal that names one wrist isn't covered: follow its advice, and the set may still be refused. |
| `--repaint` gives each unpinned bead of a pair's first color the second, all at once, and alters nothing else. Each pair's repainted beads are counted exactly, and the report has a line for each pair. | The warning about pins, and its count, are only tested. |
| Pairs of letters are refused exactly when a letter isn't listed, is on both sides or comes first twice, or the background comes first. | The reason that's given is only tested. |
| The report and the sheet come from one plan, made with your options. With `--out`, a run that succeeds has saved the sheet, and no other file is written. Nothing is saved after a refusal, or without first checking that `--out` isn't the motif. | The exit codes, and that a crash leaves the old sheet or the new one, are only tested. |

The tests plan generated paintings, and compare the results with slow models. They read the report
and the SVG back as a maker would: the checklist against all three views, each choice, the totals,
the pale beads across the join, the two ends of the ring, and that no part covers another or is cut
off. No test renders the SVG. They read its text, and measure its words by Helvetica's widths, so
another font may be wider.

It's only tested that an option given twice is refused, and that giving back a plan's bead and round
as `--bead` and `--round-height` gives the same plan.

The program isn't proved never to panic. Indexes and arithmetic that the compiler can't prove safe
are checked at run time, so a slip there would stop it, and not give a wrong bracelet.
