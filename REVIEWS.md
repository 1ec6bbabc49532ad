# Reviews

## 2027-01-08, at dba18f0: no bug found

### What was tried
- About 14,000 random motifs and options, with pins, dots, sets, `--repaint` and both directions,
  against a separate brute-force model. They agreed on when to refuse, and on the sequence, repeats,
  changed beads, lost colors, repaint counts and a set's totals. Each sheet was well-formed, and had
  the report's beads, summary and choices. All 3,000 or so remedies that were offered gave a plan.
- About 4,500 runs with options at their edges. None panicked, and a row of "Sequences" from each
  plan held true when it was given back as `--sequence`.
- Bad and odd pairs and lengths, three colors in a cycle, markup and control characters in names,
  CRLF, UTF-16, a motif cut at every byte, two motifs in one file, and a sheet given as the motif.
- `--out` leading to the motif by its name, a symbolic link, a hard link, `..` and standard input.
  Each was refused, and the motif was unchanged.
- Two sheets in Chromium, one of them a lopsided figure worked clockwise, with eight wrists and a
  long name. Nothing that was seen overlapped or was mirrored.
- Eight wrists and 5,000 beads are refused in about a second, or in 13 s if the beads are spread over
  500 rows of 100 and the wrists go up to 100 cm. 60,000 beads take 104 s, about as NOTES.md says.

### Gaps for the owner to decide
Each follows README.md, NOTES.md or a ticket, but could hurt a maker. The worst is first. "The
flowers" are `examples/forget-me-nots.txt --around 6`, with `--wrist 16cm` unless another is given.

1. **Pins aren't repainted.** The ticket's own `--repaint g=n,y=b` on the flowers repaints 0 yellow
   beads, and still calls for 28. She's warned, but if she has run out of yellow she has to edit the
   motif after all. This is the open question in NOTES.md. Likewise, the sheet says to pin a bead to
   keep it, but pinning a repainted `g` as `G` turns it green again, with the same warning.
2. **An option that's given twice drops the first without a word.** `--repaint g=n --repaint b=y` on
   the flowers still calls for 70 leaf green, and `--wrist 16cm --wrist 18cm` plans 18 cm alone.
   Both options take lists, so she may expect them to add up.
3. **A color of two words is split without a word.** `y = yellow green` is drawn pure yellow, and
   she's told to string and buy "green". `o = orange red` is drawn orange, and called "red".
4. **A set may change beads where no size would alone.** `examples/hearts.txt --around 10` changes
   none at 16.5 cm or at 17.5 cm, but 3 with `--wrist 16.5cm,17.5cm`.
5. **`--repeats` alone may refuse a count that another sequence fits.** `--repeats 13` on the
   flowers is refused, and offers 14, which changes a bead. With `--sequence 54`, 13 repeats fit with
   no change and no twist.
6. **Advice about one wrist may not help the set.** `--wrist 15cm,16cm --sequence 49` on the flowers
   says that 15 cm needs a twist of at least 166°. With `--twist 166`, it's refused for 16 cm. The
   ticket asks for these words, but she may take them for one of the remedies that rule 11 promises.
7. **A tie may lose a color that would cost nothing to keep.** List `w`, `r` and `g` in that order,
   and paint `r w w w w w w` above ` g g g g g g g`, 6 around at 16 cm. The only `r` ties with a `g`
   and is lost, with a warning. With `g` listed before `r`, both stay, for the same one change.
