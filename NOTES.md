# Notes

## Rules that must always hold
1. My bracelet holds a whole number of repeats, so the pattern runs on across the join.
2. If I string what the checklist says, I get exactly the beads in the picture.
3. A bead that I pinned never changes, even with `--repaint`.
4. Where two beads that I painted want different colors at one position, I'm shown the choice. No
   bead changes without my being told.
5. The bracelet is within my tolerance of the size that I asked for, and never smaller than my wrist.
6. My bracelet never needs more twist than I allow.
7. Unless I chose the sequence's length, no color that I painted is lost while an allowed length
   keeps them all. I'm always told of one that's lost.
8. Unless I chose its length, no shorter sequence would have fitted within the changes and twist
   that I allow, except at a length that loses a color.
9. Every size in my set has the same sequence, and is exactly the bracelet that its wrist would get
   alone with that `--sequence`.
10. Unless I gave `--changes` or `--sequence`, a set never changes more beads than its most lenient
    wrist would allow alone.
11. Any remedy that I'm offered for a set gives me a plan.
12. I'm always told how many beads were repainted, and from which color to which.
13. Repainting never alters my motif's file.
14. Every plan tells me its bead's width and its round's height. If I give those back as `--bead`
    and `--round-height`, I get the same plan.
15. No option that I give is dropped without a word.
16. If my bracelet has none of the background color, I'm told.

## Other rules

### The rope
- A rope of N around turns once in N and a half beads, so that each round sits half a bead out of
  step. Flat rounds hold N + 1 and N beads by turns.
- The inside of the bracelet is shorter than the rope by pi times the rope's thickness.
- The string starts at the bottom of the motif and of the flat view, and the checklist and the
  numbers of the rounds start there too. It runs to the right if it's worked counterclockwise, and
  to the left if clockwise.
- A motif that's wider than the rope or longer than the bracelet goes on around it, and the overlaps
  are settled like any other conflict. There's a warning if two painted beads land on one, or if the
  motif is longer than any size.
- If no shorter sequence fits, a sequence grows past the motif's end, and is filled with background.

### The motif and the options
- A blank line or a comment isn't a row of the motif. A comment takes a whole line, since all that
  follows a color is its name.
- After the `=` of a color or the title, direction marks (U+061C, U+200E, U+200F, U+202A to U+202E,
  and U+2066 to U+2069) are dropped before anything else is read. Any run of spaces, tabs or blank
  Braille patterns (U+2800) is then one space.
- No two colors may share a name. Names that differ only in their spacing, in invisible characters,
  in which control characters they hold, or in how an accent was typed, count as the same. A color
  whose name can't be seen goes by its CSS. A color can't be transparent.
- A rope is 3 to 100 around, a bead is 1 to 50 mm wide, a round is from half to twice as high as a
  bead is wide, and `--twist` is a whole number from 0 to 180. A length is at most 100 cm, and is
  rounded to a thousandth of a millimeter, however many decimal places it has.
- An empty length in `--wrist`, a ninth one, or `--repeats` with a set is a bad option. A wrist
  that's given twice counts twice.
- The pairs of `--repaint` are small letters, with no spaces. A pair that's empty, malformed or
  refused is a bad option.
- A motif has no limit, and the time grows as the square of its size: about half a second for 5,000
  painted beads, and 90 seconds for 60,000.

### The plan
- The background can be lost too, even if it still fills positions that aren't painted. A lost color
  never causes a refusal, and affects neither the changes allowed nor which color a position takes.
- Repainting isn't a choice, and a color that's repainted away isn't lost. The sheet's "As painted"
  shows the motif as repainted.
- The bead's width and the round's height are printed with three decimals, less any trailing zeros,
  but at least one.
- After its count of changes, the summary has these lines, in this order:
  1. One for each pair of `--repaint`, in the order given, even if it repaints 0 beads. Its count
     leaves out pinned beads.
  2. One for each pair whose first color has pinned beads.
  3. The warnings that the motif is too wide, and that it's too long.
  4. The warning that the rope has no background, just when no bead is painted in that color and the
     sequence has none.
  5. One for each lost color, in the order that the colors are listed.
- "Sequences" has the same rows whether the maker or the search chose the length.
- In a set, a row of "Sequences" gives the first wrist's inside, but only if it fits every wrist. It
  says `twisted` only if every wrist has a count of it that's the right size. No row is longer than
  the smallest wrist's bracelet could be.
- A set's report ends with "Sizes", in the order given, and "Beads for the set". Its sheet has both,
  says which size it pictures, and doesn't offer `--repeats`.

### Refusals
- `--sequence` and `--repeats` are refused if they don't fit, or need more than `--changes` allows.
- If twist alone rules out the given `--repeats`, the given `--sequence`, every number of beads or
  every sequence that keeps the pins, the refusal gives the least `--twist` that would do for that.
  It only blames the size if no twist would help.
- A refusal of `--repeats` names the sequence that it's about, and the counts that it offers either
  fit or come with the `--twist` that they need. Without `--sequence`, the count is only looked at
  once a sequence is chosen, and raising `--twist` may change which one that is.
- A refusal of `--changes` gives the fewest changes among the sequences that fit, or those of the
  given `--sequence`.
- If a wrist would be refused alone, the set gets the first such wrist's refusal, which names it.
- A remedy for a set may be less than what was given. Less tolerance or twist can force one wrist to
  more changes, and then the whole set is allowed them.
