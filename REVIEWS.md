# Reviews

## 2027-01-08, at dba18f0: no bug found

### What was tried
- About 14,000 random motifs and options, with pins, dots, sets, `--repaint` and both directions,
  against a separate brute-force model. They agreed on when to refuse, and on the sequence, repeats,
  changed beads, lost colors, repaint counts and a set's totals. Each sheet was well-formed, and had
  the report's beads, summary and choices. All 3,000 or so remedies that were offered gave a plan.
- About 4,500 runs with options at their edges. None panicked, and a row of "Sequences" from each
  plan held true when it was given back as `--sequence`.
- Bad and odd pairs and lengths, three colors in a cycle, markup and control characters in names,
  CRLF, UTF-16, a motif cut at every byte, two motifs in one file, and a sheet given as the motif.
- `--out` leading to the motif by its name, a symbolic link, a hard link, `..` and standard input.
  Each was refused, and the motif was unchanged.
- Two sheets in Chromium, one of them a lopsided figure worked clockwise, with eight wrists and a
  long name. Nothing that was seen overlapped or was mirrored.
- Eight wrists and 5,000 beads are refused in about a second, or in 13 s if the beads are spread over
  500 rows of 100 and the wrists go up to 100 cm. 60,000 beads take 104 s, about as NOTES.md says.

### Gaps for the owner to decide
Each follows README.md, NOTES.md or a ticket, but could hurt a maker. The worst is first. "The
flowers" are `examples/forget-me-nots.txt --around 6`, with `--wrist 16cm` unless another is given.

1. **Pins aren't repainted.** The ticket's own `--repaint g=n,y=b` on the flowers repaints 0 yellow
   beads, and still calls for 28. She's warned, but if she has run out of yellow she has to edit the
   motif after all. This is the open question in NOTES.md. Likewise, the sheet says to pin a bead to
   keep it, but pinning a repainted `g` as `G` turns it green again, with the same warning.
2. **An option that's given twice drops the first without a word.** `--repaint g=n --repaint b=y` on
   the flowers still calls for 70 leaf green, and `--wrist 16cm --wrist 18cm` plans 18 cm alone.
   Both options take lists, so she may expect them to add up.
3. **A color of two words is split without a word.** `y = yellow green` is drawn pure yellow, and
   she's told to string and buy "green". `o = orange red` is drawn orange, and called "red".
4. **A set may change beads where no size would alone.** `examples/hearts.txt --around 10` changes
   none at 16.5 cm or at 17.5 cm, but 3 with `--wrist 16.5cm,17.5cm`.
5. **`--repeats` alone may refuse a count that another sequence fits.** `--repeats 13` on the
   flowers is refused, and offers 14, which changes a bead. With `--sequence 54`, 13 repeats fit with
   no change and no twist.
6. **Advice about one wrist may not help the set.** `--wrist 15cm,16cm --sequence 49` on the flowers
   says that 15 cm needs a twist of at least 166°. With `--twist 166`, it's refused for 16 cm. The
   ticket asks for these words, but she may take them for one of the remedies that rule 11 promises.
7. **A tie may lose a color that would cost nothing to keep.** List `w`, `r` and `g` in that order,
   and paint `r w w w w w w` above ` g g g g g g g`, 6 around at 16 cm. The only `r` ties with a `g`
   and is lost, with a warning. With `g` listed before `r`, both stay, for the same one change.

## 2027-01-08, at 98a1db3: one small bug

### The bug: a direction mark gets past the rules for names
A left-to-right mark (U+200E) is invisible, and often comes along with text that's pasted from a
shop's page. These two motifs each have one at the end of a line:

    printf 'w = white\na = #c00 red\nb = #e33 red\342\200\216\nw a b\n' > twins.txt
    printf 'w = white\nt = teal \342\200\216\nw t\n' > blank.txt
    tmp/main twins.txt --around 6 --wrist 16cm --out twins.svg
    tmp/main blank.txt --around 6 --wrist 16cm --out blank.svg

- **The right answer.** twins.txt is refused with exit 2, since NOTES.md says that no two colors may
  share a name, and that names that differ only "in invisible marks" count as the same. blank.txt
  calls for `364 teal`, since "a name that can't be seen is no name, so that color goes by its CSS".
  Both get those answers with a zero-width space (U+200B) in place of the mark.
- **What it did.** Both exit 0 with no warning. The report calls for `234 red` and `234 red�`, and
  for `364 �`. On the sheet the mark can't be seen, so the checklist and "Beads needed" have two
  colors called "red", or a count with no name. Only the swatches say which bead is which.

The other direction marks are accepted likewise: U+200F, U+061C, U+202A to U+202E, and U+2066 to
U+2069. So is the blank Braille pattern, U+2800.

### What else was tried
- About 9,800 random motifs and options for one wrist, against a new model of what's only tested:
  every row of both tables, the numbers and pins that each refusal names, the overlap warnings and
  each choice's reason. In the 3,400 sheets, the tube and the ring had the checklist's beads in
  order, and the tube turned the way that the flat view runs. All agreed.
- Every Unicode format character and space in a name. Hebrew, Persian and emoji names in Chromium.
  1,040 colors in eleven CSS spellings, which all matched Chromium's to within 1 in 255.
- `--out` as a folder, a pipe, a dangling link, a private file and a name of 255 bytes. Twelve runs
  saving at once, a write that fails partway, and ten runs under a timed kill. No sheet was left
  half written.
- A motif from a pipe, in Latin-1, with tabs and with CR alone, and lengths such as `16,5cm` and
  `6 1/2in`. Each was read rightly or refused.
- Long and sparse motifs, 6,000 pins, and sets on necklace lengths. None took 2 s.

### More gaps for the owner to decide
The seven above still stand. These are numbered on from them, with the worst first.

8. **A figure among dots may become a plain rope.** List `w` and then `r`, and paint `. . r r . .`,
   ` . r r r . .` and `. . r r . .`, with a row of dots above and below. At 6 around and 16 cm, it's
   715 red beads and no white, with "0 of 7 painted beads changed". README.md says to paint some
   background, but the program gives no warning.
9. **The plan doesn't say which size of bead it's for.** With `--bead 3mm`, the flowers take 520
   beads and not 714, but neither the report nor the sheet gives the width or the round's height.
   Whoever strings a saved sheet in the usual 11/0 gets a bracelet about 5 cm too small.
10. **A number in a right-to-left name lands beside the count.** For a Hebrew name that ends in a
    shade's number, such as 8, the sheet shows "1 8" to string and "732 8" to buy, and then the word.
11. **`--out /dev/stdout` gives a broken sheet,** with exit 0, since the report follows `</svg>`.
    And if the report can't be written, as on a full disk, the exit code is 101, which README.md
    doesn't list.
