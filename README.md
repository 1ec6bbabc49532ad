# Seamless Bead Ropes

A crocheted bead rope is one long string of beads, coiled into a tube. To get a pattern on it, you
have to string every bead in the right order before you start. `beadrope` works out that order.

You give it a **motif**, which is a small picture of the pattern, and the size of your wrist. It
finds a short **sequence** of beads that makes the motif as it repeats, and the number of repeats
that closes into a bracelet with no break in the pattern. It prints that plan, and can save it as an
SVG sheet with flat and rounded views and a stringing checklist.

## Your first bracelet

Run these commands in this folder. They build the program, paint a daisy, and plan it for a rope of
five beads around and a wrist of 16 cm.

```sh
stet build
cat > tmp/daisy.txt <<'END'
title = Daisy
g = darkgreen
w = #fffaf0 pearl
y = gold

 g w w g
g w Y w g
 g w w g
. g g g .
END
tmp/main tmp/daisy.txt --around 5 --wrist 16cm --out tmp/daisy.svg
```

The last command prints this report:

```text
Daisy
  42 repeats of 14 beads, 588 in all, 5 around, worked counterclockwise
  For beads 2.1 mm wide, in rounds 1.819 mm high
  176.3 mm (6.94 in) inside, for a wrist of 160.0 mm with 20.0 mm of ease
  The rope is 194.5 mm long, and closes with a twist of about 32°
  0 of 16 painted beads changed, 1 pin kept

Sequences
     beads  changes    inside
         5        6  181.9 mm
         7        4  176.3 mm
        11        3  178.3 mm
  >     14        0  176.3 mm

Lengths that close
     repeats  beads    inside  twist      fit
          41    574  171.7 mm   130°    tight
  >       42    588  176.3 mm    32°     fits
          43    602  180.9 mm   163°  twisted
          44    616  185.6 mm     0°    loose

String this 42 times
  [ ] 1 pearl
  [ ] 3 darkgreen
  [ ] 2 pearl
  [ ] 1 darkgreen
  [ ] 2 pearl
  [ ] 3 darkgreen
  [ ] 1 pearl
  [ ] 1 gold

Beads needed
  294 darkgreen
  252 pearl
  42 gold
```

So you string those 14 beads 42 times, crochet the rope, and join its ends. Open tmp/daisy.svg in a
browser to see the bracelet. The hook reaches the last bead strung first, so as you crochet, follow
the sheet's chart from "join". There are two larger motifs in examples/.

## How a plan is chosen

In each table, `>` marks the row that was chosen, and the others are there for you to choose from.

- A bracelet is the **right size** if its inside is within `--tolerance` of your wrist plus
  `--ease`, and is no smaller than your wrist. The ease is the room to roll it on. Unless you give
  them, the tolerance is 4 mm and the ease is 20 mm.
- The ends of a spiral may need a **twist** to meet. A bracelet **fits** if it's the right size, and
  needs no more than `--twist`, which is 90° unless you give it. A row that says `twisted` is the
  right size, but needs more.
- In a short sequence, several painted beads share one position. If they want different colors, some
  of them have to **change**. You can **pin** a bead, so that it never does.
- A length of sequence is **allowed** if some number of its repeats fits, and it keeps the pins and
  is within `--changes`. Without that option, the limit is the fewest changes that would give you a
  bracelet, plus one for every ten beads painted in a color other than the background.
- A color is **lost** if every bead that you painted in it changes. The summary at the top of the
  report names any color that's lost.

You get the shortest allowed sequence that loses no color, or the shortest if they all lose one. Of
the numbers of repeats that fit, you get the one with the least twist.

These options let you choose otherwise, and `--help` lists them all.

| To | Use |
|-|-|
| allow more changes for a shorter sequence, or none | `--changes 5`, `--changes 0` |
| take another sequence or length from the lists | `--sequence 54`, `--repeats 14` |
| set the room beyond your wrist, and how close it must be | `--ease 15mm`, `--tolerance 6mm` |
| accept more or less twist at the join than 90° | `--twist 180`, `--twist 0` |
| match your beads and your tension | `--bead 3mm`, `--round-height 2.7mm` |
| work clockwise, as many left-handers do, without mirroring the motif | `--direction clockwise` |

Sizes are estimated from the width of a bead. Before you string a whole bracelet, crochet a sample,
measure ten rounds, and give a tenth of that as `--round-height`. The report and the sheet both say
exactly which sizes the plan is for, so check them against your beads:

    For beads 3.0 mm wide, in rounds 2.598 mm high

The program exits with 1 if no bracelet meets your wishes, and with 2 for a bad option or file.
Giving an option that takes a value twice is a bad option, even with the same value, or once by its
short name. To give `--wrist` or `--repaint` several values, put commas between them.

## Painting a motif

Give each letter a CSS color, and a name if you like. The first color is the background. Then paint
the rows, with a space between beads, and shift each row by one space from the row above, as the
rounds of a rope are shifted. A line that starts with `#` is a comment.

- If all the words after `=`, run together, spell the name of a CSS color, in capitals or not, it's
  drawn in that color and called by all those words, as in `yellow green` or `Light Sky Blue`.
  Otherwise the color comes first, and the rest is its name. So `navy blue` is navy, called "blue",
  and `yellow green matte` is yellow, called "green matte". Where that isn't what you meant, write
  `yellowgreen matte`, or `#ff0 green` for a yellow that's called "green".
- A capital letter pins a bead, so that it never changes.
- A dot isn't painted, and may become any color. Repeats pack as closely as they can, so paint some
  background around a figure that needs room. The summary warns you if the rope has none.
- Where painted beads want different colors at one position in the sequence, a pin wins, then the
  color that most of them want, and then the color that's listed later. Each such choice is shown.

## One design in several sizes

Give `--wrist` up to eight lengths, with commas between them:

    tmp/main examples/forget-me-nots.txt --around 6 --wrist 15cm,16.5cm,18cm --out tmp/set.svg

Two or more are a **set**. Every size gets the same sequence, with its own number of repeats, so a
length is only allowed if it fits every wrist. The summary, the pictures and the checklist are for
the first wrist. "Sizes" gives the repeats for each, and "Beads for the set" adds up what to buy.
The other options apply to every wrist, and `--repeats` can't be used.

Unless you give `--changes`, a set may change as many beads as its most lenient wrist would alone.
If no one sequence suits every wrist, you're told the least `--tolerance`, `--twist` or `--changes`
that would give a plan. Any one of them is enough. If you gave that option already, replace its
value.

## Repainting a color

To try other colors without editing the motif, give `--repaint` pairs of its letters:

    tmp/main examples/forget-me-nots.txt --around 6 --wrist 16cm --repaint g=n
    tmp/main examples/forget-me-nots.txt --around 6 --wrist 16cm --repaint b=g,g=b

The beads painted in the first color are taken as painted in the second. The pairs apply all at
once, so `b=g,g=b` swaps two colors. The background can't come first in a pair.

The plan and the sheet are made from the repainted motif, and your file stays as it is. Repainting
doesn't count against `--changes`. The summary has a line for each pair:

    5 beads repainted from leaf green to midnight

A pinned bead never changes, so it isn't repainted, and the summary warns you of that. To give a pin
another color, change its capital letter in the motif.

## Limits

- A set may change beads where none of its sizes would alone. At ten around, examples/hearts.txt
  changes none for 16.5 cm or for 17.5 cm, but three for both together.
- When a set is refused for one wrist, the advice is only about that wrist. If you follow it, the
  set may still be refused for another.
- `--repeats` doesn't affect which sequence is chosen, so it may be refused though another sequence
  would fit. Give `--sequence` with it.
- A tie may lose a color that would have cost nothing to keep. Pin a bead of it, or list it later.
- Direction marks in pasted text are dropped, but other invisible characters stay. So `yellow green`
  with a zero-width space (U+200B) after it is drawn yellow, and called "green". Retype such a line.
- If a right-to-left name ends in a number, the sheet shows that number beside the count of beads,
  so that 732 of shade 8 reads "732 8".
- `--out /dev/stdout` gives a broken sheet, since the report is printed after it.
- If the report can't be written, as on a full disk, the exit code is 101.

## What's proved, and what's tested

A proof covers every motif and every option, in a run that finishes. A test only covers the cases
that it tries. These five promises are proved:

1. **The pattern has no break.** The bracelet holds a whole number of repeats, and the sequence runs
   on across the join. The ends may need a twist to meet.
2. **The checklist makes the bracelet.** It expands to exactly the bracelet's beads, and the totals
   to buy count those beads. That the pictures show the same beads is only tested, and so are the
   sums in "Beads for the set".
3. **A pinned bead never changes.** It has its painted color in every repeat, even with `--repaint`.
4. **No bead changes without your being told.** Every painted bead that changes is in the list of
   choices, with its position and its new color. The report has a line for each choice, and one for
   each bead that it changes. That no other bead is listed as changed is only tested.
5. **The bracelet fits.** Its inside is within `--tolerance` of wrist plus ease, and is never
   smaller than the wrist. It needs no more twist than `--twist` allows. Which of the other rows say
   `twisted` is only tested.

In a set, what's said of the bracelet holds for each size. With `--repaint`, the plan is for the
motif as repainted. Every proof here stops short in the same three places:

- **Reading is only tested.** That's your motif's file, and the command line with its units and
  defaults.
- **Printing and drawing are only tested.** Where a rule says that the report has a line, it's only
  proved to be there, and not that its words and numbers are right. Nothing is proved of what the
  sheet shows.
- **The size and the twist are estimates.** They follow the rules in NOTES.md, which have never been
  tried against a real rope. The twist is rounded down to a whole degree.

### The other rules that are proved

| Proved | Where the proof stops | Look for |
|-|-|-|
| `--changes`, `--sequence` and `--repeats` are obeyed. | | `obeys_wishes` |
| No other sequence of the same length keeps the pins with fewer changes. At each position a pin wins, then the color that most beads want, and then the one that's listed later. | That a position with no painted bead takes the background is only tested. | `changes_fewest` |
| Without `--sequence`, you get the shortest allowed length that loses no color. If they all lose one, you get the shortest. | Settling a tie another way might have kept a color. The other rows of "Sequences" are only tested. | `is_shortest_allowed` |
| The plan lists exactly the colors that are lost, and the report has a line for each. | | `lists_just_the_lost_colors`, `notices.find` |
| If the bracelet has none of the background color, the report has a line for that: either that the rope has none, or that the color is lost. | That no other rope gets the first of those warnings is only tested. | `missing_background_is_told` |
| Without `--repeats`, you get the number of repeats that fits with the least twist. A tie goes to the one that's nearer to wrist plus ease. | Another sequence may need less twist. | `closes_best` |
| A plan is only refused if a wrist has no bracelet that fits, keeps the pins and obeys your options, or if a set has no allowed length. | `--repeats` without `--sequence` may be refused though another sequence would do. The reason that's given, with any wrist or number that it names, is only tested. | `has_to_refuse` |
| The motif keeps its shape on the rope and on the flat view's grid. It isn't sheared, mirrored or upside down. | Where on the rope it starts, and the warnings that it overlaps itself, are only tested. | `Rope.wrap`, `is_drawn_as_painted` |
| Every size in a set has the same sequence, and is exactly the bracelet that its wrist would get alone with that `--sequence`. The order of the wrists affects neither the sequence nor any wrist's repeats. | | `has_every_size`, `each_size_is_as_alone`, `order_is_ignored` |
| Without `--changes` or `--sequence`, a set changes no more beads than its most lenient wrist would be allowed alone. | That may be more than any of them would have changed alone. | `is_shortest_allowed` |
| When no one sequence suits every wrist, each `--tolerance`, `--twist` or `--changes` that you're offered gives a plan, and is the least that would. None of the three is left out if it could help. | Tolerances are tried in whole millimeters, up to 20. A refusal that names one wrist isn't covered: follow its advice, and the set may still be refused. | `are_least`, `each_remedy_gives_a_plan` |
| `--repaint` gives each unpinned bead of a pair's first color the second, all at once, and alters nothing else. Each pair's repainted beads are counted exactly, and the report has a line for each pair. | The warning about pins, and its count, are only tested. | `repaint.apply`, `notices.find` |
| Pairs of letters are refused exactly when a letter isn't listed, is on both sides or comes first twice, or the background comes first. | The reason that's given is only tested. | `repaint.apply` |
| Without `--round-height`, a round is taken to be 0.866 of your bead's width. | | `run` |
| The report and the sheet come from one plan, made with your options. With `--out`, a run that succeeds has saved the sheet, and no other file is written. Nothing is saved after a refusal, or without first checking that `--out` isn't the motif. | The exit codes, and that a crash leaves the old sheet or the new one, are only tested. | `run` |

The last column gives names to look for in src/. For the five promises, they are
`join_is_invisible`, `checklist_expands_to_the_beads`, `keeps_pins`, `lists_every_change` and
`fits_every_wrist`. Most of the rules are defined in src/promises.stet, and claimed on `plan` in
src/design.stet.

### What's only tested

The tests plan generated paintings, and compare the results with slow models. They read the report
and the SVG back as a maker would: the checklist against all three views, each choice, the totals,
the pale beads across the join, the two ends of the ring, and that no part covers another or is cut
off. No test renders the SVG. They read its text, and measure its words by Helvetica's widths, so
another font may be wider.

It's only tested that an option given twice is refused, and that giving back a plan's bead and round
as `--bead` and `--round-height` gives the same plan.

The program isn't proved never to panic. Indexes and arithmetic that the compiler can't prove safe
are checked at run time, so a slip there would stop it, and not give a wrong bracelet.

## Changing the program

src/main.stet takes a motif through four steps. `motif` reads it, `repaint` applies `--repaint`,
`design` makes the plan, and `report` and `sheet` lay out the words that `wording` and `notices`
give them. NOTES.md has the rules that must always hold, and those that aren't given here.

A module's tests are beside it. The tests of the whole command are in src/command/, with a file
for each subject, and the reports that they compare exactly are in src/command/reports/. To check a
change, run `stet prove --thorough`, and then `stet test --thorough --scripts`.
