# Notes

## Open questions about the spec
- **How many beads is a round?** A rope of N around is taken to turn once in N and a half beads, so
  that each round sits half a bead out of step. Flat rounds then hold N + 1 and N beads by turns.
- **What closes properly?** Any whole number of repeats, since the rope can be twisted until its
  ends meet. Of the lengths that fit, the one that needs the least twist is chosen.
- **How few are "few changes"?** Unless the maker says, the fewest that any sequence manages, and
  one more for every ten beads painted in a color other than the background.

## Rules that must always hold
1. My bracelet holds a whole number of repeats, so the pattern runs on across the join.
2. If I string what the checklist says, I get exactly the beads in the picture.
3. A bead that I pinned never changes.
4. Where two beads that I painted want different colors at one position, I'm shown the choice. No
   bead changes without my being told.
5. The bracelet is within my tolerance of the size that I asked for, and never smaller than my wrist.
6. No shorter sequence would have fitted my wrist within the changes that I allow.
