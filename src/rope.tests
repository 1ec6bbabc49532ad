fn landings(rope: Rope, rows: Str) -> List<Int> {
  rope.wrap(motif.parse("a = red\n{rows}")).map(demand => demand.at)
}

test "rounds hold one bead more and one fewer by turns" {
  rope = Rope { around: 3 }
  expect landings(rope, "a a a a\n a a a\na a a a") == [7, 8, 9, 10, 4, 5, 6, 0, 1, 2, 3]
  expect landings(rope, "a a a a\n a a a") == [7, 8, 9, 10, 4, 5, 6]
}

test "working clockwise takes each row from the right" {
  expect landings(Rope { around: 3, direction: :clockwise }, " a a\na a a") == [5, 4, 2, 1, 0]
}

test "a row that's wider than the rope runs into the next" {
  expect landings(Rope { around: 3 }, " a\na . . . a") == [4, 0, 4]
}

test "margins don't move the motif" {
  expect landings(Rope { around: 6 }, "  . .\n   . a\n  . a a\n   .") == [7, 0, 1]
}

test "the motif lies on the rope as painted, and isn't mirrored or upside down" (
  around: Around,
  direction: Direction,
  is_indented: Bool,
) {
  rope = Rope { around, direction }
  rows = if is_indented { "a a a\n a\na a\n a" } else { " a a\na\n a a\na" }
  demands = rope.wrap(motif.parse("a = red\n{rows}"))
  (first, origin) = (demands[0].bead, rope.spot(demands[0].at))
  for demand in demands {
    spot = rope.spot(demand.at)
    expect spot.column - origin.column == demand.bead.column - first.column
    expect spot.round - origin.round == first.row - demand.bead.row
  }
}

test "each bead touches two beads in the round above" (
  around: Around,
  direction: Direction,
  at: u16,
) {
  rope = Rope { around, direction }
  spot = rope.spot(at)
  expect rope.bead_at(spot) == Int(at)
  expect rope.bead_at(Spot { ..spot, column: spot.column + 1 }) is none
  above = [-1, 1].filter_map(side => rope.bead_at(Spot {
    round: spot.round + 1,
    column: spot.column + side,
  }))

  expect above.sorted() == [Int(at) + around, Int(at) + around + 1]
}
