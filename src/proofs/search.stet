// What the search knows about its candidates, from which it follows that the chosen one is right.
part of search

pub spec fn first_landing(demands: [Demand]) -> Int {
  demands.map(demand => demand.at).min() else 0
}

// Whether some sequence has this candidate's length, changes and loss, if it's said to fit.
spec fn is_real(candidate: Candidate, sizes: [Fit], demands: [Demand]) -> Bool {
  not candidate.fits or any colors: Sequence {
    is_possible(sizes, demands, colors)
      and colors.size == candidate.length
      and sequence.changes(demands, colors) == candidate.changes
      and sequence.loses_color(demands, candidate.length) == candidate.loses_color
  }
}

// Whether a candidate that fits is as short as this sequence, with as few changes, and only loses a
// color if that length does.
spec fn is_matched(colors: Sequence, found: [Candidate], demands: [Demand]) -> Bool {
  any candidate in found {
    candidate.fits
      and candidate.length <= colors.size
      and candidate.changes <= sequence.changes(demands, colors)
      and (not candidate.loses_color or sequence.loses_color(demands, colors.size))
  }
}

// Whether choosing among these candidates is as good as choosing among all sequences.
spec fn is_complete(found: [Candidate], sizes: [Fit], demands: [Demand]) -> Bool {
  (every candidate in found { is_real(candidate, sizes, demands) }) and every colors: Sequence {
    if is_possible(sizes, demands, colors) { is_matched(colors, found, demands) }
  }
}

// Whether some sequence of this length has few enough changes, and no other length comes before it.
pub spec fn is_right_length(
  length: Length,
  max_changes: Size?,
  sizes: [Fit],
  demands: [Demand],
) -> Bool {
  is_shortest(length, max_changes, sizes, demands)
    and (not sequence.loses_color(demands, length) or must_lose_color(max_changes, sizes, demands))
    and any colors: Sequence {
      colors.size == length and is_eligible(colors, max_changes, sizes, demands)
    }
}

// Whether these are the fewest changes of any sequence that's possible, or none if none is.
pub spec fn is_fewest(changes: Int?, sizes: [Fit], demands: [Demand]) -> Bool {
  fewest = changes else return every colors: Sequence { not is_possible(sizes, demands, colors) }
  (any best: Sequence {
    is_possible(sizes, demands, best) and sequence.changes(demands, best) == fewest
  })
    and every colors: Sequence {
      if is_possible(sizes, demands, colors) { fewest <= sequence.changes(demands, colors) }
    }
}

// Whether just the changes up to this limit are allowed.
spec fn is_limit(limit: Int, max_changes: Size?, sizes: [Fit], demands: [Demand]) -> Bool {
  every changes: Int {
    is_allowed(changes, max_changes, sizes, demands) == (changes <= limit)
  }
}

proof fn unfolded_outcome_is_best(
  outcome: Outcome,
  demands: [Demand],
  length: Length,
  other: Sequence,
) {
  require is_true_of(outcome, demands, length), sequence.keeps_pins(demands, other)
  require sequence.all_within(demands, first_landing(demands), length)
  claim outcome.changes <= sequence.changes(demands, other)

  prove every colors: Sequence {
    if colors.size == length and sequence.is_best_of_its_length(demands, colors) {
      sequence.changes(demands, colors) <= sequence.changes(demands, other)
    }
  } by {
    sequence.unfolded_is_best(demands, first_landing(demands), colors, other)
  }
}

proof fn first_allowed_is_right(
  chosen: Candidate,
  limit: Int,
  found: [Candidate],
  max_changes: Size?,
  sizes: [Fit],
  demands: [Demand],
) {
  require is_complete(found, sizes, demands), is_limit(limit, max_changes, sizes, demands)
  require found.has(chosen), chosen.fits, chosen.changes <= limit
  require every candidate in found {
    if candidate.fits and candidate.changes <= limit {
      (chosen.loses_color, chosen.length) <= (candidate.loses_color, candidate.length)
    }
  }

  claim is_right_length(chosen.length, max_changes, sizes, demands)
}

// The same sizes in another order have the same sequences to choose from, and only one right
// length.
pub proof fn order_changes_nothing(
  max_changes: Size?,
  sizes: [Fit],
  reordered: [Fit],
  demands: [Demand],
) {
  require every size in sizes { reordered.has(size) }
  require every size in reordered { sizes.has(size) }
  claim has_eligible(max_changes, sizes, demands) == has_eligible(max_changes, reordered, demands)
  claim every one: Length {
    every other: Length {
      if is_right_length(one, max_changes, sizes, demands)
          and is_right_length(other, max_changes, reordered, demands) {
        one == other
      }
    }
  }

  prove every colors: Sequence {
    is_eligible(colors, max_changes, sizes, demands)
      == is_eligible(colors, max_changes, reordered, demands)
  }
}
