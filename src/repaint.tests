fn painted(row: Str) -> Motif {
  motif.parse("w = white\nr = red\nb = blue\nk = black\n{row}")
}

fn after(row: Str, option: Str) -> Repainted {
  pairs = Pairs.read(option) else panic("those aren't pairs")
  apply(painted(row), pairs.list)
}

test "pairs read back as they're printed" (pairs: Pairs) { expect Pairs.read("{pairs}") == pairs }

test "an empty or malformed pair isn't read" {
  expect Pairs.read(each("", ",", "b=r,", ",b=r", "b=r,,r=b")) is none
  expect Pairs.read(each("b", "b=", "=r", "===", "b-r", "b==r", "bb=r", "b=rr", "b=r=k")) is none
  expect Pairs.read(each("B=r", "b=R", "b=.", "1=r", "\u{e9}=r", "b = r", "b=r, r=b")) is none
}

test "the pairs apply all at once" {
  expect after("w r . b r", "r=b,b=r").motif.beads == painted("w b . r b").beads
  expect after("w r . b r", each("r=b,b=k", "b=k,r=b")).motif.beads == painted("w b . k b").beads
  expect after("w r . b r", "r=w,b=w").motif.beads == painted("w w . w w").beads
}

test "each pair is counted, in the order given, and the list of colors stays" {
  result = after("w r b r", "b=r,k=w,r=k")
  expect result.repaints.map(it => (it.from, it.to, it.count)) == [(2, 1, 1), (3, 0, 0), (1, 3, 2)]
  expect result.motif.palette == painted("w").palette
}

test "a pinned bead isn't repainted, and is counted apart" {
  result = after("r R r B", "r=b")
  expect result.motif.beads == painted("b R b B").beads
  expect result.repaints == [Repaint { from: 1, to: 2, count: 2, pins_left: 1 }]
}

test "says which letter makes a pair bad" {
  expect after("w r", each("z=w", "r=z", "r=b,z=z")) fails :not_listed('z')
  expect after("w r", "b=r,r=r") fails :to_itself('r')
  expect after("w r", each("b=r,b=w", "b=r,r=k,b=r")) fails :first_twice('b')
  expect after("w r", each("w=k", "r=w,w=r")) fails :from_background('w')
}
