# Notes

## Open questions about the spec
Should other invisible characters be ignored when words are run together into a CSS name? Only
direction marks are dropped, so `yellow green` with a pasted zero-width space (U+200B) after it is
still drawn yellow, and called "green".

## Rules that must always hold
1. My bracelet holds a whole number of repeats, so the pattern runs on across the join.
2. If I string what the checklist says, I get exactly the beads in the picture.
3. A bead that I pinned never changes, even with `--repaint`.
4. Where two beads that I painted want different colors at one position, I'm shown the choice. No
   bead changes without my being told.
5. The bracelet is within my tolerance of the size that I asked for, and never smaller than my wrist.
6. My bracelet never needs more twist than I allow.
7. Unless I chose the sequence's length, no color that I painted is lost while an allowed length
   keeps them all. I'm always told of one that's lost.
8. Unless I chose its length, no shorter sequence would have fitted within the changes and twist
   that I allow, except at a length that loses a color.
9. Every size in my set has the same sequence, and is exactly the bracelet that its wrist would get
   alone with that `--sequence`.
10. Unless I gave `--changes` or `--sequence`, a set never changes more beads than its most lenient
    wrist would allow alone.
11. Any remedy that I'm offered for a set gives me a plan.
12. I'm always told how many beads were repainted, and from which color to which.
13. Repainting never alters my motif's file.
14. Every plan tells me its bead's width and its round's height. If I give those back as `--bead`
    and `--round-height`, I get the same plan.
15. No option that I give is dropped without a word.
16. If my bracelet has none of the background color, I'm told.

## Other rules
- A rope of N around turns once in N and a half beads, so that each round sits half a bead out of
  step. Flat rounds hold N + 1 and N beads by turns.
- A bracelet fits if it's the right size, and its twist, in whole degrees as printed, is at most
  `--twist`. That's a whole number from 0 to 180, and 90 unless it's given.
- Unless `--changes` is given, the changes allowed are the fewest that any sequence that fits
  manages, and one more for every ten beads painted in a color other than the background. Lost
  colors don't affect that.
- A color is lost when it's painted, and every bead painted in it changes. That goes for the
  background too, even if it still fills positions that aren't painted.
- Without `--sequence`, the allowed lengths are those that fit, keep the pins and are within the
  changes allowed. The shortest that loses no color is chosen, or the shortest if they all lose one.
  A lost color never causes a refusal, and never affects which color a position takes.
- The summary ends with a line for each lost color, in the order that the colors are listed.
- The warning that the rope has no background appears just when no bead is painted in that color,
  and the sequence has none. It follows any warnings of overlap, and comes before any lost colors.
- In both tables, `twisted` marks what's the right size only with more twist than is allowed.
  "Sequences" has the same rows whether the maker or the search chose the length.
- A blank line or a comment isn't a row of the motif. A comment takes a whole line, since all that
  follows a color is its name.
- The string starts at the bottom of the motif and of the flat view. It runs to the right if it's
  worked counterclockwise, and to the left if clockwise.
- A position that no painted bead lands on takes the background. That's also how a sequence grows
  past the motif's end when a shorter one doesn't fit.
- A motif that's wider than the rope or longer than the bracelet goes on around it. There's a
  warning if it's too long, or so wide that two painted beads land on one. The overlaps are settled
  like any other conflict.
- Two pins that want different colors at one position rule that sequence out. If they rule out every
  sequence that fits, the program refuses, and gives the least `--twist` that would help, if any.
- A round is 0.866 of a bead's width high, unless it's given. The inside of the bracelet is shorter
  than the rope by pi times the rope's thickness.
- The summary's second line gives the bead's width and the round's height. Each has three decimals,
  less any trailing zeros, but at least one.
- A length may have any number of decimal places, and is rounded to a thousandth of a millimeter.
- Of the numbers of repeats that fit, the one with the least twist is chosen. Of two with the same
  twist, it's the one nearer to wrist plus ease.
- `--sequence` and `--repeats` are refused if they don't fit, or need more than `--changes` allows.
- A single wrist's refusal of `--changes` gives the fewest changes among the sequences that fit. It
  needn't mention `--twist`, even if more twist would help.
- `--repeats` alone never chooses the sequence. It chooses among the lengths of the chosen sequence,
  which its refusal names. Raising `--twist` as that refusal says may change which sequence is
  chosen, unless `--sequence` is given too.
- If twist alone rules out the given `--repeats`, the given `--sequence` or every number of beads,
  the refusal names `--twist` and gives the least twist that would make it fit. It doesn't blame the
  size. With `--sequence`, it's about that sequence, or about the given count of it. Without, if no
  number of beads fits then no sequence is chosen, so `--repeats` isn't looked at.
- A `--sequence` or `--repeats` that no twist would make fit is refused for its size. The counts
  that are offered in place of `--repeats` fit, or else come with the `--twist` that they need.
- The checklist and the flat view's rounds start from the first bead that's strung, though the hook
  reaches it last.
- A rope is 3 to 100 around, a length is at most 100 cm, a bead is 1 to 50 mm wide, and a round is
  from half to twice as high as a bead is wide. A motif has no limit, and the time grows as the
  square of its size: about half a second for 5,000 painted beads, and 90 seconds for 60,000.
- No two colors may share a name, and a color can't be transparent. Names that differ only in their
  spacing, in invisible marks, in which control characters they hold, or in how an accent was typed,
  count as the same.
- In a name or the title, any run of spaces or tabs is one space. A name that can't be seen is no
  name, so that color goes by its CSS.
- After the `=` of a color or the title, direction marks are dropped before anything else is read.
  They are U+061C, U+200E, U+200F, U+202A to U+202E, and U+2066 to U+2069. The blank Braille
  pattern, U+2800, counts as a space there.
- A refusal leaves the `--out` file as it was, and `--out` never replaces the motif.

### Sets
- `--wrist` takes up to eight lengths, separated by commas, and two or more are a set. A wrist
  that's given twice counts twice. An empty or bad length, a ninth, or `--repeats` with a set is a
  bad option.
- A length fits a set if it fits every wrist, each with its own number of repeats. The rules above
  for choosing a length, and for the rows of "Sequences", then hold with that meaning of "fit". So
  no row is longer than the smallest wrist's bracelet could be.
- Without `--changes`, a set is allowed the most changes that any of its wrists would be alone.
- The order of the wrists never affects the sequence, or any wrist's repeats.
- If a wrist would be refused alone, the set gets the first such wrist's refusal, which names it.
- Otherwise, if no length will do, the refusal offers the least `--tolerance` (in whole millimeters,
  up to 20), the least `--twist` and the least `--changes` that would each give a plan, with nothing
  else changed. It leaves out an option that can't help.
- A remedy may be less than what was given. Less tolerance or twist can force one wrist to more
  changes, and then the whole set is allowed them.
- The report and the sheet describe the first wrist's bracelet. A row of "Sequences" gives that
  wrist's inside, and says `twisted` only if every wrist has a count of it that's the right size.
  The warning of a long motif appears if it's longer than any size.
- A set's report ends with "Sizes", in the order given, and "Beads for the set". Its sheet has both,
  says which size it pictures, and doesn't offer `--repeats`.

### Repainting
- `--repaint` takes pairs of small letters such as `g=n`, with commas between them and no spaces.
  The unpinned beads of each first color are taken as painted in the second. The pairs apply all at
  once, so `b=g,g=b` is a swap.
- Every other rule is about the motif as repainted, and so is the sheet's "As painted". Repainting
  isn't a change or a choice, and a color that's repainted away isn't lost. The list of colors keeps
  its order and its names.
- After the count of changes and before any warning, the summary has a line for each pair, in the
  order given, even if it repaints 0 beads. A refusal has no summary, so it has no such lines.
- A pair's count leaves out pinned beads. The warnings begin with a line for each pair whose first
  color has any, such as "2 beads pinned yellow can't be repainted".
- These are bad options: an empty or malformed pair, a letter that the motif doesn't list, the same
  letter on both sides, a letter that comes first in two pairs, and the background as a first letter.
