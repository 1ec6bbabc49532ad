import math { pi }
import ./sample_fits { usual }

test "the inside is shorter than the rope, because of its thickness" {
  expect usual.rope_length(715) == 198_000
  expect usual.inside(715) == 198_000 - 13_000 - 6283
}

test "of the closures with no twist, the nearest comes first" {
  expect usual.closures(13) == [
    Closure { repeats: 55, inside: 178_717, twist: 0 },
    Closure { repeats: 56, inside: 182_317, twist: 0 },
  ]
  expect usual.near_misses(13).map(closure => closure.repeats) == [54, 57]
}

test "less twist comes before a nearer size" {
  expect usual.closures(8).map(closure => (closure.repeats, closure.twist))
    == [(91, 0), (90, 83), (89, 166)]
}

test "a twist fits up to the limit, in whole degrees" {
  // Ninety repeats need a little over 83 degrees.
  expect Fit { ..usual, max_twist: 83 }.closures(8).map(closure => closure.repeats) == [91, 90]
  expect Fit { ..usual, max_twist: each(0, 82) }.closures(8).map(closure => closure.repeats) == [91]
}

test "a long sequence may have no closure that fits" {
  expect usual.closures(100).is_empty()
  expect usual.near_misses(100).map(closure => closure.repeats) == [7, 8]
  expect usual.near_misses(1000).map(closure => closure.repeats) == [1]
}

test "with no ease, the tolerance only goes upward" {
  expect Fit { ..usual, ease: 0 }.closures(13).map(closure => closure.inside) == [160_717]
}

type BeadWidth = Int where 1500 <= it <= 6000
type Allowance = Int where 0 <= it <= 30_000
type ShortLength = Int where 1 <= it <= 200
type SlimAround = Int where 3 <= it <= 16

test "finds every closure that a tape measure would accept" (
  around: SlimAround,
  bead_width: BeadWidth,
  ease: Allowance,
  tolerance: Allowance,
  length: ShortLength,
) {
  round_height = usual_round_height(bead_width)
  fit = Fit { ..usual, rope: Rope { around }, bead_width, round_height, ease, tolerance }
  found = fit.closures(length).map(closure => closure.repeats)
  expect fit.has_closure(length) != found.is_empty()

  (per_turn, width) = (F64(around) + 0.5, F64(bead_width))
  thickness = per_turn * width / pi + width
  for repeats in 1..=4000 / length {
    middle_diameter = F64(repeats * length) / per_turn * F64(round_height) / pi
    inside = (middle_diameter - thickness) * pi
    margin = min(inside - 160_000.0, F64(tolerance) - (inside - F64(160_000 + ease)).abs())

    // The program rounds down to a micron three times.
    if margin.abs() > 3.0 { expect found.has(repeats) == (margin > 0.0) }
  }
}
