// What the search knows about its candidates, from which it follows that the chosen one is right.
part of search

pub spec fn first_landing(demands: [Demand]) -> Int {
  demands.map(demand => demand.at).min() else 0
}

// Whether some bracelet has this candidate's length, changes and loss, if it's said to fit.
spec fn is_real(candidate: Candidate, size: Fit, demands: [Demand]) -> Bool {
  not candidate.fits or any made: Bracelet {
    is_possible(size, demands, made)
      and made.sequence.size == candidate.length
      and sequence.changes(demands, made.sequence) == candidate.changes
      and sequence.loses_color(demands, candidate.length) == candidate.loses_color
  }
}

// Whether a candidate that fits is as short as this bracelet's sequence, with as few changes, and
// only loses a color if that length does.
spec fn is_matched(made: Bracelet, found: [Candidate], demands: [Demand]) -> Bool {
  any candidate in found {
    candidate.fits
      and candidate.length <= made.sequence.size
      and candidate.changes <= sequence.changes(demands, made.sequence)
      and (not candidate.loses_color or sequence.loses_color(demands, made.sequence.size))
  }
}

// Whether choosing among these candidates is as good as choosing among all bracelets.
spec fn is_complete(found: [Candidate], size: Fit, demands: [Demand]) -> Bool {
  (every candidate in found { is_real(candidate, size, demands) }) and every made: Bracelet {
    if is_possible(size, demands, made) { is_matched(made, found, demands) }
  }
}

// Whether some bracelet of this length has few enough changes, and no other length comes before it.
spec fn is_right_length(length: Length, max_changes: Size?, size: Fit, demands: [Demand]) -> Bool {
  is_shortest(length, max_changes, size, demands)
    and (not sequence.loses_color(demands, length) or must_lose_color(max_changes, size, demands))
    and any made: Bracelet {
      is_possible(size, demands, made)
        and made.sequence.size == length
        and is_allowed(sequence.changes(demands, made.sequence), max_changes, size, demands)
    }
}

proof fn first_allowed_is_right(
  chosen: Candidate,
  fewest: Int,
  limit: Int,
  found: [Candidate],
  max_changes: Size?,
  size: Fit,
  demands: [Demand],
) {
  require is_complete(found, size, demands)
  require any best in found { best.fits and best.changes == fewest }
  require limit
    == (max_changes
      else (fewest + demands.count(demand => demand.bead.color != motif.background) / 10))
  require found.has(chosen), chosen.fits, chosen.changes <= limit
  require every candidate in found {
    if candidate.fits {
      candidate.changes >= fewest
        and (candidate.changes > limit
          or (chosen.loses_color, chosen.length) <= (candidate.loses_color, candidate.length))
    }
  }

  claim is_right_length(chosen.length, max_changes, size, demands)

  prove is_allowed(chosen.changes, max_changes, size, demands)
}
