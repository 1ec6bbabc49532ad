// The sizes that tests plan for.
import ./fit { Fit }
import ./rope { Around, Rope }

// Six around in 2 mm beads, where 13 beads make two rounds and add 3.6 mm. From 706 to 734 beads
// fit.
pub const usual = Fit {
  rope: Rope { around: 6 },
  bead_width: 2000,
  round_height: 1800,
  wrist: 160_000,
  ease: 20_000,
  tolerance: 4000,
  max_twist: 180,
}

// A tiny bracelet with so much tolerance that every short sequence fits.
pub fn roomy(around: Around) -> Fit {
  Fit { ..usual, rope: Rope { around }, wrist: 20_000, ease: 0, tolerance: 9000 }
}
