// Searches for short sequences, and settles on the length of one.
part proofs/search

import ./bracelet { Bracelet }
import ./fit { Fit }
import ./folds { Folds, Outcome }
import ./motif
import ./rope { Demand }
import ./sequence { Length }

// A length of sequence that keeps the pins.
pub data Candidate { length: Length, changes: Int, loses_color: Bool, fits: Bool }

// Whether the bracelet fits the wrist and keeps the pins. It needn't be one that the search tries.
pub spec fn is_possible(size: Fit, demands: [Demand], made: Bracelet) -> Bool {
  fit.fits(size, made.sequence.size, made.repeats) and sequence.keeps_pins(demands, made.sequence)
}

// Whether this many changes are few enough. Unless the maker says, that's the fewest that any
// bracelet manages, and one more for every ten beads that aren't the background.
pub spec fn is_allowed(changes: Int, max_changes: Size?, size: Fit, demands: [Demand]) -> Bool {
  if max_changes is some(limit) { return changes <= limit }
  colored = demands.count(demand => demand.bead.color != motif.background)
  every rival: Bracelet {
    if is_possible(size, demands, rival) {
      10 * (changes - sequence.changes(demands, rival.sequence)) <= colored
    }
  }
}

// Whether the bracelet fits, keeps the pins and has few enough changes.
pub spec fn is_eligible(made: Bracelet, max_changes: Size?, size: Fit, demands: [Demand]) -> Bool {
  is_possible(size, demands, made)
    and is_allowed(sequence.changes(demands, made.sequence), max_changes, size, demands)
}

// Whether a shorter sequence was only passed over if it loses a color, and this one loses none.
pub spec fn is_shortest(length: Length, max_changes: Size?, size: Fit, demands: [Demand]) -> Bool {
  every other: Bracelet {
    if is_eligible(other, max_changes, size, demands) and other.sequence.size < length {
      sequence.loses_color(demands, other.sequence.size)
        and not sequence.loses_color(demands, length)
    }
  }
}

// Whether every length that's allowed loses a color.
pub spec fn must_lose_color(max_changes: Size?, size: Fit, demands: [Demand]) -> Bool {
  every other: Bracelet {
    if is_eligible(other, max_changes, size, demands) {
      sequence.loses_color(demands, other.sequence.size)
    }
  }
}

// The shortest sequence that holds the whole motif without folding it.
pub fn span(demands: [Demand]) -> Length {
  claim sequence.all_within(demands, first_landing(demands), result)

  landings = demands.map(demand => demand.at)
  (landings.max() else 0) - (landings.min() else 0) + 1
}

// Tries every length in turn, until no longer one could have fewer changes or keep more colors.
pub fn candidates(edit folds: Folds, size: Fit) -> List<Candidate> {
  claim is_complete(result, size, folds.demands)

  spec demands = folds.demands
  unfolded = span(folds.demands)
  var found = List<Candidate>()
  for length in 1..=size.max_beads() {
    invariant every candidate in found { is_real(candidate, size, demands) }

    invariant every made: Bracelet {
      if is_possible(size, demands, made) and made.sequence.size < length {
        is_matched(made, found, demands)
      }
    }

    fits = size.has_closure(length)

    // Past the motif's end a sequence only gains background, which is no use unless it then fits.
    if not fits and length > unfolded { continue }

    Outcome { changes, loses_color } = folds.outcome(length) else continue
    found.push(Candidate { length, changes, loses_color, fits })
    if fits and (changes == 0 or length >= unfolded) {
      // No longer sequence can do better.
      prove every made: Bracelet {
        if is_possible(size, demands, made) { changes <= sequence.changes(demands, made.sequence) }
      }

      prove every longer: Length {
        if loses_color and longer >= length { sequence.loses_color(demands, longer) }
      } by {
        sequence.unfolded_loses_alike(demands, first_landing(demands), length, longer)
      }

      break
    }
  }

  // No length that the loop didn't reach could fit.
  prove every made: Bracelet {
    if is_possible(size, demands, made) { made.sequence.size <= size.max_beads() }
  } by {
    // Even one repeat of a longer sequence would be too loose.
    fit.fits_within_max_beads(size, made.sequence.size, made.repeats)
  }

  found
}

// Keeps a candidate that has fewer changes than all the shorter ones, and one that fits with fewer
// changes than all the shorter ones that fit.
pub fn worth_listing(found: [Candidate]) -> List<Candidate> {
  var listed = List<Candidate>()
  for candidate in found {
    is_beaten = listed.any(shorter => {
      shorter.changes <= candidate.changes and (shorter.fits or not candidate.fits)
    })

    if not is_beaten { listed.push(candidate) }
  }

  listed
}

// The fewest changes of any candidate that fits, if one does.
pub fn fewest_changes(found: [Candidate]) -> Int? {
  found.filter(candidate => candidate.fits).map(candidate => candidate.changes).min()
}

// Of the candidates that fit and have few enough changes, the shortest that loses no color, or else
// the shortest.
pub fn choose_length(
  demands: [Demand],
  size: Fit,
  found: [Candidate],
  max_changes: Size?,
) -> Length? {
  claim if result is some(length) and is_complete(found, size, demands) {
    is_right_length(length, max_changes, size, demands)
  }

  claim if result is none {
    every candidate in found {
      not candidate.fits or (max_changes is some(limit) and candidate.changes > limit)
    }
  }

  fewest = try fewest_changes(found)
  limit = max_changes else (fewest + usual_allowance(demands))
  allowed = found.filter(candidate => candidate.fits and candidate.changes <= limit)
  chosen = try allowed.min_by(candidate => (candidate.loses_color, candidate.length))
  prove if is_complete(found, size, demands) {
    is_right_length(chosen.length, max_changes, size, demands)
  } by {
    first_allowed_is_right(chosen, fewest, limit, found, max_changes, size, demands)
  }

  chosen.length
}

// Background beads earn no changes, or a small figure on a wide ground would be changed away.
fn usual_allowance(demands: [Demand]) -> Int {
  demands.count(demand => demand.bead.color != motif.background) / 10
}
