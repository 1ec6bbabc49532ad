// Lemmas that count a sequence's changes one position at a time.
part of sequence

// How many painted beads want this color at this position.
spec fn votes_for(demands: [Demand], length: Length, position: Int, color: Int) -> Int {
  demands.count(demand => demand.at % length == position and demand.bead.color == color)
}

spec fn kept_before(demands: [Demand], sequence: Sequence, position: Int) -> Int {
  demands.count(demand => demand.at % sequence.size < position and keeps(demand, sequence))
}

proof fn kept_at(demands: [Demand], sequence: Sequence, position: Int) {
  require 0 <= position < sequence.size
  claim kept_before(demands, sequence, position + 1)
    == kept_before(demands, sequence, position)
      + votes_for(demands, sequence.size, position, sequence[position])
}

// Whether no position of `other` has a color with more votes than the one in `sequence`.
spec fn wins_every_vote(demands: [Demand], sequence: Sequence, other: Sequence) -> Bool {
  other.size == sequence.size and every position in 0..sequence.size {
    votes_for(demands, sequence.size, position, other[position])
      <= votes_for(demands, sequence.size, position, sequence[position])
  }
}

proof fn winner_keeps_more(demands: [Demand], sequence: Sequence, other: Sequence, position: Int) {
  require wins_every_vote(demands, sequence, other), 0 <= position <= sequence.size
  claim kept_before(demands, other, position) <= kept_before(demands, sequence, position)

  if position > 0 {
    winner_keeps_more(demands, sequence, other, position - 1)
    kept_at(demands, sequence, position - 1)
    kept_at(demands, other, position - 1)
  }
}

proof fn kept_or_changed(demands: [Demand], sequence: Sequence) {
  claim kept_before(demands, sequence, sequence.size) + changes(demands, sequence) == demands.size
}

proof fn winner_changes_fewer(demands: [Demand], sequence: Sequence, other: Sequence) {
  require wins_every_vote(demands, sequence, other)
  claim changes(demands, sequence) <= changes(demands, other)

  winner_keeps_more(demands, sequence, other, sequence.size)
  kept_or_changed(demands, sequence)
  kept_or_changed(demands, other)
}
