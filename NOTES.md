# Notes

## Open questions about the spec
- **How many beads is a round?** A rope of N around is taken to turn once in N and a half beads, so
  that each round sits half a bead out of step. Flat rounds then hold N + 1 and N beads by turns.
- **What closes properly?** Any whole number of repeats, since the rope can be twisted until its
  ends meet. Of the lengths that fit, the one that needs the least twist is chosen. But the twist
  has no limit, and has no say in which sequence is chosen. At 15.5 cm, the forget-me-nots get 49
  beads with a twist of 166°, though 54 beads need none. Should a large twist rule a sequence out?
- **How few are "few changes"?** Unless the maker says, the fewest that any sequence manages, and
  one more for every ten beads painted in a color other than the background. That can remove a
  detail that isn't pinned: one gold bead among 18 red ones gives a plain red rope, with the choice
  shown. Should every painted color have to survive?
- **Should `--repeats` alone choose the sequence?** It doesn't, so that taking another length never
  changes the pattern. At 16 cm, the forget-me-nots are refused `--repeats 13`, though that fits
  with `--sequence 54`. It could look for the shortest sequence that fits that count instead.
- **Which end is crocheted first?** The flat view numbers its rounds from the first bead that's
  strung. But the hook reaches the last bead first, so a maker who follows the chart as she works
  starts at the round marked "join". The bracelet is the same either way. The checklist could run
  backward instead.
- **How large may things be?** The spec gives no limits. To catch slips and keep a sheet drawable,
  a rope is 3 to 100 around, a length is at most 100 cm, a bead is 1 to 50 mm wide, and a round is
  from half to twice as high as a bead is wide. A motif has no limit, and the time grows as the
  square of its size: about half a second for 5,000 painted beads, and 90 seconds for 60,000.

## Rules that must always hold
1. My bracelet holds a whole number of repeats, so the pattern runs on across the join.
2. If I string what the checklist says, I get exactly the beads in the picture.
3. A bead that I pinned never changes.
4. Where two beads that I painted want different colors at one position, I'm shown the choice. No
   bead changes without my being told.
5. The bracelet is within my tolerance of the size that I asked for, and never smaller than my wrist.
6. Unless I chose its length, no shorter sequence would have fitted my wrist within the changes that
   I allow.

## Other rules
- A blank line or a comment isn't a row of the motif. A comment takes a whole line, since all that
  follows a color is its name. So `navy blue` is the color navy, named "blue".
- The string starts at the bottom of the motif and of the flat view. It runs to the right if it's
  worked counterclockwise, and to the left if clockwise.
- A position that no painted bead lands on takes the background. That's also how a sequence grows
  past the motif's end when a shorter one doesn't fit.
- A motif that's wider than the rope or longer than the bracelet goes on around it. There's a
  warning if it's too long, or so wide that two painted beads land on one. The overlaps are settled
  like any other conflict.
- Two pins that want different colors at one position rule that sequence out. If they rule out every
  sequence, the program refuses.
- A round is 0.866 of a bead's width high, unless it's given. The inside of the bracelet is shorter
  than the rope by pi times the rope's thickness.
- A length may have any number of decimal places, and is rounded to a thousandth of a millimeter.
- Of two lengths with the same twist, the one nearer to wrist plus ease is chosen.
- `--sequence` and `--repeats` are refused if they don't fit, or need more than `--changes` allows.
  `--repeats` chooses among the lengths of the chosen sequence, which its refusal names.
- No two colors may share a name, and a color can't be transparent. Names that differ only in their
  spacing, in invisible marks, in which control characters they hold, or in how an accent was typed,
  count as the same.
- In a name or the title, any run of spaces or tabs is one space. A name that can't be seen is no
  name, so that color goes by its CSS.
- A refusal leaves the `--out` file as it was, and `--out` never replaces the motif.
