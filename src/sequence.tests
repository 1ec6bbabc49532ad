import ./motif { Painted }

fn wants(at: Size, color: ColorId, is_pinned: Bool = false) -> Demand {
  Demand { at, bead: Painted { row: 0, column: 2 * at, place: at, color, is_pinned } }
}

test "a position takes the color that most beads want, or else the background" {
  expect fold([wants(0, 2), wants(3, 1), wants(6, 1), wants(2, 2)], 3) == [1, 0, 2]
}

test "a tie goes to the color that's listed later" {
  expect fold([wants(0, 1), wants(1, 2), wants(2, 2), wants(3, 1)], 2) == [2, 2]
}

test "one pin outweighs any number of other beads" {
  expect fold([wants(0, 1), wants(1, 0, is_pinned: true), wants(2, 1)], 1) == [0]
}

test "two pins that clash are both named" {
  (first, second) = (wants(1, 0, is_pinned: true), wants(5, 1, is_pinned: true))
  _ = fold([first, second], 4) catch clash {
    expect clash == PinClash { first, second }
    return
  }

  expect false
}

test "a conflict lists the beads on both sides" {
  demands = [wants(0, 0), wants(1, 1), wants(3, 2), wants(5, 1)]
  expect conflicts(demands, fold(demands, 2))
    == [Conflict { position: 1, chosen: 1, kept: [demands[1], demands[3]], changed: [demands[2]] }]
}

type SmallAt = Int where 0 <= it < 12
type SmallColor = Int where 0 <= it < 3
type SmallLength = Int where 1 <= it <= 4
type Marking = plain | also_plain | still_plain | pinned

test "no sequence of the same length changes fewer beads" (
  beads: List<(SmallAt, SmallColor, Marking)>,
  length: SmallLength,
) {
  demands = beads.map(((at, color, marking)) => wants(at, color, marking == :pinned))

  // Tries every sequence of three colors, as the digits of a number in base 3.
  var fewest: Int? = none
  for number in 0..3.pow(length) {
    wrong = beads.filter(((at, color, _)) => number / 3.pow(at % length) % 3 != color)
    if wrong.any(bead => bead.2 == :pinned) { continue }
    fewest = min(fewest else wrong.size, wrong.size)
  }

  sequence = fold(demands, length) catch _ {
    expect fewest is none
    return
  }

  expect count_changes(demands, sequence) == fewest
  found = conflicts(demands, sequence)
  expect found.sum(conflict => conflict.changed.size) == fewest
  expect found.all(conflict => not conflict.kept.is_empty())
}
