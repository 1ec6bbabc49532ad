// Searches for short sequences, and settles on the length of one.
part proofs/search

import ./fit { Fit }
import ./folds { Folds, Outcome, is_true_of }
import ./motif
import ./rope { Demand }
import ./sequence { Length, Sequence }

// A length of sequence that keeps the pins. It fits if it fits every size.
pub data Candidate { length: Length, changes: Int, loses_color: Bool, fits: Bool }

// Whether the sequence fits every size and keeps the pins. It needn't be one that the search tries.
pub spec fn is_possible(sizes: [Fit], demands: [Demand], colors: Sequence) -> Bool {
  (every size in sizes { fit.fits_length(size, colors.size) })
    and sequence.keeps_pins(demands, colors)
}

// Whether one wrist would be allowed this many changes, if the maker didn't say. That's the fewest
// that any sequence manages, and one more for every ten beads that aren't the background.
pub spec fn is_usual(changes: Int, size: Fit, demands: [Demand]) -> Bool {
  colored = demands.count(demand => demand.bead.color != motif.background)
  every rival: Sequence {
    if is_possible([size], demands, rival) {
      10 * (changes - sequence.changes(demands, rival)) <= colored
    }
  }
}

// Whether this many changes are few enough for the maker, or else for her most lenient wrist.
pub spec fn is_allowed(changes: Int, max_changes: Size?, sizes: [Fit], demands: [Demand]) -> Bool {
  if max_changes is some(limit) { return changes <= limit }
  any size in sizes { is_usual(changes, size, demands) }
}

// Whether the sequence fits, keeps the pins and has few enough changes.
pub spec fn is_eligible(
  colors: Sequence,
  max_changes: Size?,
  sizes: [Fit],
  demands: [Demand],
) -> Bool {
  is_possible(sizes, demands, colors)
    and is_allowed(sequence.changes(demands, colors), max_changes, sizes, demands)
}

pub spec fn has_eligible(max_changes: Size?, sizes: [Fit], demands: [Demand]) -> Bool {
  any colors: Sequence { is_eligible(colors, max_changes, sizes, demands) }
}

// Whether a shorter sequence was only passed over if it loses a color, and this one loses none.
pub spec fn is_shortest(
  length: Length,
  max_changes: Size?,
  sizes: [Fit],
  demands: [Demand],
) -> Bool {
  every other: Sequence {
    if is_eligible(other, max_changes, sizes, demands) and other.size < length {
      sequence.loses_color(demands, other.size) and not sequence.loses_color(demands, length)
    }
  }
}

// Whether every length that's allowed loses a color.
pub spec fn must_lose_color(max_changes: Size?, sizes: [Fit], demands: [Demand]) -> Bool {
  every other: Sequence {
    if is_eligible(other, max_changes, sizes, demands) { sequence.loses_color(demands, other.size) }
  }
}

// The shortest sequence that holds the whole motif without folding it.
pub fn span(demands: [Demand]) -> Length {
  claim sequence.all_within(demands, first_landing(demands), result)

  landings = demands.map(demand => demand.at)
  (landings.max() else 0) - (landings.min() else 0) + 1
}

// Tries every length in turn, until no longer one could have fewer changes or keep more colors.
// Lengths that don't fit are only of use in a list, and folding them takes most of the time.
pub fn candidates(edit folds: Folds, sizes: [Fit], with_misfits: Bool = false) -> List<Candidate> {
  require sizes.size > 0
  claim is_complete(result, sizes, folds.demands)
  claim folds.demands == old folds.demands

  spec demands = folds.demands
  unfolded = span(folds.demands)
  longest = sizes.map(size => size.max_beads()).min() else panic("there's at least one size")
  var found = List<Candidate>(), wants_misfits = with_misfits
  for length in 1..=longest {
    invariant every candidate in found { is_real(candidate, sizes, demands) }

    invariant every colors: Sequence {
      if is_possible(sizes, demands, colors) and colors.size < length {
        is_matched(colors, found, demands)
      }
    }

    fits = sizes.all(size => size.has_closure(length))

    // Past the motif's end a sequence only gains background, which is no use unless it then fits.
    if not fits and (length > unfolded or not wants_misfits) { continue }

    Outcome { changes, loses_color } = folds.outcome(length) else continue
    found.push(Candidate { length, changes, loses_color, fits })
    if changes == 0 { wants_misfits = false }  // No longer one would be worth listing.
    if fits and (changes == 0 or length >= unfolded) {
      // No longer sequence can do better.
      prove every other: Sequence {
        if sequence.keeps_pins(demands, other) { changes <= sequence.changes(demands, other) }
      } by {
        if changes > 0 {
          unfolded_outcome_is_best(Outcome { changes, loses_color }, demands, length, other)
        }
      }

      prove every longer: Length {
        if loses_color and longer >= length { sequence.loses_color(demands, longer) }
      } by {
        sequence.unfolded_loses_alike(demands, first_landing(demands), length, longer)
      }

      break
    }
  }

  // No length that the loop didn't reach could fit.
  prove every colors: Sequence {
    if is_possible(sizes, demands, colors) { colors.size <= longest }
  } by {
    prove every size in sizes { colors.size <= size.max_beads() } by {
      fit.length_within_max_beads(size, colors.size)
    }
  }

  found
}

// Keeps a candidate that has fewer changes than all the shorter ones, and one that fits with fewer
// changes than all the shorter ones that fit.
pub fn worth_listing(found: [Candidate]) -> List<Candidate> {
  var listed = List<Candidate>()
  for candidate in found {
    is_beaten = listed.any(shorter => {
      shorter.changes <= candidate.changes and (shorter.fits or not candidate.fits)
    })

    if not is_beaten { listed.push(candidate) }
  }

  listed
}

// The fewest changes of any sequence that fits every size and keeps the pins, if one does.
pub fn fewest_changes(edit folds: Folds, sizes: [Fit]) -> Int? {
  require sizes.size > 0
  claim folds.demands == old folds.demands
  claim is_fewest(result, sizes, folds.demands)

  fitting = candidates(edit folds, sizes).filter(candidate => candidate.fits)
  fitting.map(candidate => candidate.changes).min()
}

// Of the lengths that fit every size and have few enough changes, the shortest that loses no color,
// or else the shortest.
pub fn choose_length(edit folds: Folds, sizes: [Fit], max_changes: Size?) -> Length? {
  require sizes.size > 0
  claim folds.demands == old folds.demands
  claim if result is some(length) { is_right_length(length, max_changes, sizes, folds.demands) }
  claim (result is not none) == has_eligible(max_changes, sizes, folds.demands)

  limit: Int = max_changes else try usual_limit(edit folds, sizes)
  found = candidates(edit folds, sizes)
  allowed = found.filter(candidate => candidate.fits and candidate.changes <= limit)
  chosen = try allowed.min_by(candidate => (candidate.loses_color, candidate.length))
  proof first_allowed_is_right(chosen, limit, found, max_changes, sizes, folds.demands)
  chosen.length
}

// The most changes that any of the sizes would be allowed alone, or none if nothing fits one of
// them.
fn usual_limit(edit folds: Folds, sizes: [Fit]) -> Int? {
  require sizes.size > 0
  claim folds.demands == old folds.demands
  claim if result is some(limit) { is_limit(limit, none, sizes, folds.demands) }
  claim if result is none {
    every colors: Sequence { not is_possible(sizes, folds.demands, colors) }
  }

  spec demands = folds.demands
  allowance = usual_allowance(folds.demands)
  var limit = 0
  for at, size in sizes {
    invariant if at == 0 { limit == 0 } else { is_limit(limit, none, sizes[..at], demands) }

    fewest = try fewest_changes(edit folds, [size])
    limit = max(limit, fewest + allowance)
  }

  limit
}

// Background beads earn no changes, or a small figure on a wide ground would be changed away.
fn usual_allowance(demands: [Demand]) -> Int {
  demands.count(demand => demand.bead.color != motif.background) / 10
}
