// Folds a wrapped motif into a stringing sequence of a given length.
part proofs/sequence

import ./motif { ColorId }
import ./rope { Demand }

// The colors of one repeat, in stringing order.
pub type Sequence = List<ColorId> where it.size > 0

pub type Length = Size where it > 0

// A position in the sequence at which painted beads want different colors.
pub data Conflict { position: Size, chosen: ColorId, kept: List<Demand>, changed: List<Demand> }

pub fn is_changed(demand: Demand, sequence: Sequence) -> Bool {
  sequence[demand.at % sequence.size] != demand.bead.color
}

pub fn count_changes(demands: [Demand], sequence: Sequence) -> Int {
  claim result == changes(demands, sequence)

  demands.count(demand => is_changed(demand, sequence))
}

// Whether this painted bead is strung in its own color. The claims use this and not `is_changed`,
// so that a slip there can't hide.
pub spec fn keeps(demand: Demand, sequence: [ColorId]) -> Bool {
  sequence.size > 0 and sequence[demand.at % sequence.size] == demand.bead.color
}

pub spec fn changes(demands: [Demand], sequence: [ColorId]) -> Int {
  demands.count(demand => not keeps(demand, sequence))
}

// Whether the color is painted, and every bead that's painted in it changes.
pub spec fn is_lost(color: ColorId, demands: [Demand], sequence: [ColorId]) -> Bool {
  (any demand in demands { demand.bead.color == color })
    and not any demand in demands { demand.bead.color == color and keeps(demand, sequence) }
}

// Whether each color's group has just the beads that are painted in it.
pub spec fn is_by_color(groups: [List<Demand>], demands: [Demand]) -> Bool {
  (every demand in demands {
    demand.bead.color < groups.size and groups[demand.bead.color].has(demand)
  })
    and every color, group in groups {
      every demand in group { demand.bead.color == color and demands.has(demand) }
    }
}

pub fn by_color(demands: [Demand]) -> List<List<Demand>> {
  claim is_by_color(result, demands)

  List.filled_by(
    count_colors(demands),
    color => demands.filter(demand => demand.bead.color == color),
  )
}

// The size of the palette, as far as the last color that's painted.
fn count_colors(demands: [Demand]) -> Int {
  1 + (demands.map(demand => demand.bead.color).max() else motif.background)
}

// Returns the lost colors in the order that they're listed. The search asks this of every length,
// so it takes the beads by color, and stops at the first of each that's kept.
pub fn lost_colors(groups: [List<Demand>], sequence: Sequence) -> List<ColorId> {
  claim every demands: List<Demand> {
    if is_by_color(groups, demands) {
      every color: ColorId { result.has(color) == is_lost(color, demands, sequence) }
    }
  }

  var lost = List<ColorId>()
  for color, group in groups {
    invariant every done: ColorId {
      lost.has(done)
        == (done < color
          and groups[done].size > 0
          and every demand in groups[done] { not keeps(demand, sequence) })
    }

    if not group.is_empty() and group.all(demand => is_changed(demand, sequence)) {
      lost.push(color)
    }
  }

  lost
}

pub spec fn keeps_pins(demands: [Demand], sequence: [ColorId]) -> Bool {
  sequence.size > 0 and every demand in demands {
    if demand.bead.is_pinned { sequence[demand.at % sequence.size] == demand.bead.color }
  }
}

pub spec fn pins_clash(a: Demand, b: Demand, length: Length) -> Bool {
  a.bead.is_pinned
    and b.bead.is_pinned
    and a.bead.color != b.bead.color
    and a.at % length == b.at % length
}

// No other sequence of this length keeps the pins and changes fewer beads.
pub spec fn is_best_of_its_length(demands: [Demand], sequence: Sequence) -> Bool {
  every other: Sequence {
    if other.size == sequence.size and keeps_pins(demands, other) {
      changes(demands, sequence) <= changes(demands, other)
    }
  }
}

// Whether this bead gets its color in a sequence of this length. A pin wins, then the color that
// most beads want, and then the one that's listed later.
pub spec fn wins(demand: Demand, demands: [Demand], length: Length) -> Bool {
  position = demand.at % length
  if any pin in demands { pin.bead.is_pinned and pin.at % length == position } {
    return any pin in demands {
      pin.bead.is_pinned and pin.at % length == position and pin.bead.color == demand.bead.color
    }
  }

  leads_vote(demand.bead.color, demands, length, position)
}

pub spec fn keeps_just_winners(demands: [Demand], sequence: Sequence) -> Bool {
  every demand in demands {
    keeps(demand, sequence) == wins(demand, demands, sequence.size)
  }
}

// Whether a sequence of this length has a painted color of which no bead wins.
pub spec fn loses_color(demands: [Demand], length: Length) -> Bool {
  any painted in demands {
    not any demand in demands {
      demand.bead.color == painted.bead.color and wins(demand, demands, length)
    }
  }
}

pub data PinClash { first: Demand, second: Demand }

// Returns the sequence of this length that changes the fewest painted beads and no pinned one.
pub fn fold(demands: [Demand], length: Length) -> Sequence {
  claim if succeeds { result.size == length and keeps_pins(demands, result) }
  claim if succeeds { is_best_of_its_length(demands, result) }
  claim if succeeds { keeps_just_winners(demands, result) }

  // A length is only refused if two pins really can't both be kept.
  claim if fails {
    any a in demands {
      any b in demands { pins_clash(a, b, length) }
    }
  }

  var sequence = most_wanted(demands, length)
  var pinned_by = List<Demand?>.filled(length, none)
  for index, demand in demands {
    invariant every done in demands[..index] {
      if done.bead.is_pinned {
        sequence[done.at % length] == done.bead.color
          and pinned_by[done.at % length] is some(pin)
          and pin.bead.color == done.bead.color
      }
    }

    invariant every place in 0..length {
      if pinned_by[place] is some(pin) {
        demands.has(pin) and pin.bead.is_pinned and pin.at % length == place
      } else {
        is_voted_in(sequence[place], demands, length, place)
      }
    }

    if not demand.bead.is_pinned { continue }
    position = demand.at % length
    if pinned_by[position] is some(first) and first.bead.color != demand.bead.color {
      fail PinClash { first, second: demand }
    }

    pinned_by[position] = demand
    sequence[position] = demand.bead.color
  }

  // At each position, either a pin gives both sequences one color, or this one won the vote.
  prove every other: Sequence {
    if other.size == length and keeps_pins(demands, other) {
      changes(demands, sequence) <= changes(demands, other)
    }
  } by {
    winner_changes_fewer(demands, sequence, other)
  }

  sequence
}

// The color that most beads want at each position. A tie goes to the color that's listed later,
// since a palette starts with the background, and a motif misses its details more.
fn most_wanted(demands: [Demand], length: Length) -> List<ColorId> {
  claim result.size == length
  claim every position in 0..length {
    every color: ColorId {
      votes_for(demands, length, position, color)
        <= votes_for(demands, length, position, result[position])
    }
  }

  claim every position in 0..length { is_voted_in(result[position], demands, length, position) }

  color_count = count_colors(demands)
  var votes = List.filled(length * color_count, 0)
  var winners = List.filled(length, motif.background)
  for index, demand in demands {
    invariant every place in 0..length {
      winners[place] < color_count and every rival in 0..color_count {
        votes[place * color_count + rival] == votes_for(demands[..index], length, place, rival)
          and votes[place * color_count + rival] <= votes[place * color_count + winners[place]]
          and (rival <= winners[place]
            or votes[place * color_count + rival] == 0
            or votes[place * color_count + rival] < votes[place * color_count + winners[place]])
      }
    }

    (position, color) = (demand.at % length, demand.bead.color)
    (ballot, winner) = (position * color_count, winners[position])
    votes[ballot + color] += 1
    if (votes[ballot + color], color) > (votes[ballot + winner], winner) {
      winners[position] = color
    }
  }

  winners
}

pub spec fn is_listed(demand: Demand, sequence: [ColorId], listed: [Conflict]) -> Bool {
  sequence.size > 0 and any conflict in listed {
    conflict.position == demand.at % sequence.size
      and conflict.chosen == sequence[demand.at % sequence.size]
      and conflict.changed.has(demand)
  }
}

// Lists the conflicts in the order of their positions.
pub fn conflicts(demands: [Demand], sequence: Sequence) -> List<Conflict> {
  // No bead changes without being listed, under its position and beside the color that it gets.
  claim every demand in demands {
    if sequence[demand.at % sequence.size] != demand.bead.color {
      is_listed(demand, sequence, result)
    }
  }

  var found = List<Conflict>()
  for position, chosen in sequence {
    invariant every demand in demands {
      if demand.at % sequence.size < position and is_changed(demand, sequence) {
        is_listed(demand, sequence, found)
      }
    }

    here = demands.filter(demand => demand.at % sequence.size == position)
    changed = here.filter(demand => demand.bead.color != chosen)
    if changed.is_empty() { continue }
    kept = here.filter(demand => demand.bead.color == chosen)
    found.push(Conflict { position, chosen, kept, changed })
  }

  found
}
