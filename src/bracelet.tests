test "the checklist groups beads of one color, and counts what to buy" {
  bracelet = Bracelet { sequence: [0, 0, 2, 1, 1, 1, 0], repeats: 3 }
  checklist = bracelet.checklist()
  expect checklist.runs.map(run => (run.color, run.count)) == [(0, 2), (2, 1), (1, 3), (0, 1)]
  expect [0, 1, 2, 3].map(color => checklist.total(color)) == [9, 9, 3, 0]
  expect bracelet.bead_count() == 21
}

test "the beads are the sequence, over and over" {
  expect Bracelet { sequence: [1, 0, 2], repeats: 2 }.beads() == [1, 0, 2, 1, 0, 2]
}
