// What the search knows about its candidates, from which it follows that the chosen one is right.
part of search

pub spec fn first_landing(demands: [Demand]) -> Int {
  demands.map(demand => demand.at).min() else 0
}

// Whether some sequence has this candidate's length, changes and loss, if it's said to fit.
spec fn is_real(candidate: Candidate, sizes: [Fit], demands: [Demand]) -> Bool {
  not candidate.fits or any colors: Sequence {
    is_possible(sizes, demands, colors)
      and colors.size == candidate.length
      and sequence.changes(demands, colors) == candidate.changes
      and sequence.loses_color(demands, candidate.length) == candidate.loses_color
  }
}

// Whether a candidate that fits is as short as this sequence, with as few changes, and only loses a
// color if that length does.
spec fn is_matched(colors: Sequence, found: [Candidate], demands: [Demand]) -> Bool {
  any candidate in found {
    candidate.fits
      and candidate.length <= colors.size
      and candidate.changes <= sequence.changes(demands, colors)
      and (not candidate.loses_color or sequence.loses_color(demands, colors.size))
  }
}

// Whether choosing among these candidates is as good as choosing among all sequences.
spec fn is_complete(found: [Candidate], sizes: [Fit], demands: [Demand]) -> Bool {
  (every candidate in found { is_real(candidate, sizes, demands) }) and every colors: Sequence {
    if is_possible(sizes, demands, colors) { is_matched(colors, found, demands) }
  }
}

// Whether some sequence of this length has few enough changes, and no other length comes before it.
pub spec fn is_right_length(
  length: Length,
  max_changes: Size?,
  sizes: [Fit],
  demands: [Demand],
) -> Bool {
  is_shortest(length, max_changes, sizes, demands)
    and (not sequence.loses_color(demands, length) or must_lose_color(max_changes, sizes, demands))
    and any colors: Sequence {
      colors.size == length and is_eligible(colors, max_changes, sizes, demands)
    }
}
