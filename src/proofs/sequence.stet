// Lemmas that count a sequence's changes one position at a time.
part of sequence

// How many painted beads want this color at this position.
spec fn votes_for(demands: [Demand], length: Length, position: Int, color: Int) -> Int {
  demands.count(demand => demand.at % length == position and demand.bead.color == color)
}

// Whether each other color has fewer votes at this position, or as many and is listed earlier.
spec fn leads_vote(color: Int, demands: [Demand], length: Length, position: Int) -> Bool {
  votes = votes_for(demands, length, position, color)
  every rival: ColorId {
    votes_for(demands, length, position, rival) < votes
      or (votes_for(demands, length, position, rival) == votes and rival <= color)
  }
}

// Whether the color leads at this position, unless no bead lands there.
spec fn is_voted_in(color: Int, demands: [Demand], length: Length, position: Int) -> Bool {
  leads_vote(color, demands, length, position)
    or every rival: ColorId { votes_for(demands, length, position, rival) == 0 }
}

spec fn kept_before(demands: [Demand], sequence: Sequence, position: Int) -> Int {
  demands.count(demand => demand.at % sequence.size < position and keeps(demand, sequence))
}

proof fn kept_at(demands: [Demand], sequence: Sequence, position: Int) {
  require 0 <= position < sequence.size
  claim kept_before(demands, sequence, position + 1)
    == kept_before(demands, sequence, position)
      + votes_for(demands, sequence.size, position, sequence[position])
}

// Whether no position of `other` has a color with more votes than the one in `sequence`.
spec fn wins_every_vote(demands: [Demand], sequence: Sequence, other: Sequence) -> Bool {
  other.size == sequence.size and every position in 0..sequence.size {
    votes_for(demands, sequence.size, position, other[position])
      <= votes_for(demands, sequence.size, position, sequence[position])
  }
}

proof fn winner_keeps_more(demands: [Demand], sequence: Sequence, other: Sequence, position: Int) {
  require wins_every_vote(demands, sequence, other), 0 <= position <= sequence.size
  claim kept_before(demands, other, position) <= kept_before(demands, sequence, position)

  if position > 0 {
    winner_keeps_more(demands, sequence, other, position - 1)
    kept_at(demands, sequence, position - 1)
    kept_at(demands, other, position - 1)
  }
}

proof fn kept_or_changed(demands: [Demand], sequence: Sequence) {
  claim kept_before(demands, sequence, sequence.size) + changes(demands, sequence) == demands.size
}

proof fn winner_changes_fewer(demands: [Demand], sequence: Sequence, other: Sequence) {
  require wins_every_vote(demands, sequence, other)
  claim changes(demands, sequence) <= changes(demands, other)

  winner_keeps_more(demands, sequence, other, sequence.size)

  // Each bead is kept or changed, so the sequence that keeps more changes fewer.
  kept_or_changed(demands, sequence)
}

// A list of the lost colors is empty just if that length loses none.
pub proof fn lost_at_its_length(lost: [ColorId], demands: [Demand], sequence: Sequence) {
  require keeps_just_winners(demands, sequence)
  require every color: ColorId { lost.has(color) == is_lost(color, demands, sequence) }
  claim lost.is_empty() != loses_color(demands, sequence.size)
}

// Whether every painted bead is within `length` beads from `low`, so that none is folded.
pub spec fn all_within(demands: [Demand], low: Int, length: Int) -> Bool {
  low >= 0 and every demand in demands { low <= demand.at < low + length }
}

// Once a sequence holds the whole motif, no other does better, whatever its length. That's because
// the other's beads, where the motif lies, would make a sequence of this length too.
pub proof fn unfolded_is_best(demands: [Demand], low: Int, sequence: Sequence, other: Sequence) {
  require all_within(demands, low, sequence.size), is_best_of_its_length(demands, sequence)
  require keeps_pins(demands, other)
  claim changes(demands, sequence) <= changes(demands, other)

  length = sequence.size
  copied: Sequence = range_list(0, length)
    .map(position => other[(low + (position - low).floor_mod(length)) % other.size])
  prove every demand in demands { copied[demand.at % length] == other[demand.at % other.size] }

  prove changes(demands, copied) == changes(demands, other)
}

// Once a sequence holds the whole motif, a longer one has the same contests, with the same winners.
pub proof fn unfolded_loses_alike(demands: [Demand], low: Int, length: Length, longer: Length) {
  require all_within(demands, low, length), length <= longer
  claim loses_color(demands, length) == loses_color(demands, longer)

  prove every demand in demands {
    wins(demand, demands, length) == wins(demand, demands, longer)
  } by {
    unfolded_wins_alike(demand, demands, low, length, longer)
  }
}

proof fn unfolded_wins_alike(
  demand: Demand,
  demands: [Demand],
  low: Int,
  length: Length,
  longer: Length,
) {
  require all_within(demands, low, length), length <= longer, demands.has(demand)
  claim wins(demand, demands, length) == wins(demand, demands, longer)

  prove every other in demands {
    (other.at % length == demand.at % length) == (other.at == demand.at)
  }

  prove every other in demands {
    (other.at % longer == demand.at % longer) == (other.at == demand.at)
  }
}

// Pins that clash with nothing folded are on the same bead, so they clash at every length.
pub proof fn unfolded_clash_is_final(demands: [Demand], low: Int, length: Length) {
  require all_within(demands, low, length)
  require any a in demands {
    any b in demands { pins_clash(a, b, length) }
  }

  claim every sequence: Sequence { not keeps_pins(demands, sequence) }
}
