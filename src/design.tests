import ./model { Marks, Narrow }
import ./rope { Rope }

// Six around in 2 mm beads, where 706 to 734 beads fit.
const usual = Fit {
  rope: Rope { around: 6 },
  bead_width: 2000,
  round_height: 1800,
  wrist: 160_000,
  ease: 20_000,
  tolerance: 4000,
}

fn painted(rows: Str) -> Motif { motif.parse("a = white\nb = red\nc = blue\n{rows}") }

fn refusal(rows: Str, size: Fit, wishes: Wishes = Wishes {}) -> Text {
  painting = painted(rows)
  _ = plan(painting, size, wishes) catch e { return e.message() }
  "accepted"
}

const spiral = " b a a b a a\na b a a b a a"

test "finds the short sequence behind a spiral stripe" {
  design = plan(painted(spiral), usual, Wishes {})

  // It has the least twist.
  expect design.bracelet == Bracelet { sequence: [0, 1, 0], repeats: 236 }
  expect design.conflicts.is_empty()
}

test "trades a change for a shorter sequence, unless that bead is pinned" {
  wishes = Wishes { max_changes: 1 }
  design = plan(painted(" b a a b a c\na b a a b a a"), usual, wishes)
  expect design.bracelet.sequence == [0, 1, 0]
  expect design.conflicts.flat_map(conflict => conflict.changed).map(it => it.bead.address())
    == ["row 1 bead 6"]

  pinned = plan(painted(" b a a b a C\na b a a b a a"), usual, wishes)
  expect pinned.bracelet.sequence.size > 3 and pinned.bracelet.sequence.has(2)
}

test "a lone dot on a wide ground isn't changed away" {
  rows = "a a a a a a\n a a a a a a\na a b a a a\n a a a a a a\na a a a a a"
  expect plan(painted(rows), usual, Wishes {}).changes() == 0
}

test "a sequence that doesn't fit is listed, and padded until it does" {
  // The top bead is the 105th, and unlike any other. Seven repeats of 105 are just too long.
  rows = "B\n" + " A A A A A A\nA A A A A A A\n".repeat(8)
  design = plan(painted(rows), usual, Wishes {})
  expect design.candidates.map(it => (it.length, it.closure is not none))
    == [(105, false), (118, true)]
  expect design.bracelet.sequence == List.filled_by(118, at => if at == 104 { 1 } else { 0 })
}

test "says why there's no bracelet" {
  expect refusal("a", Fit { ..usual, tolerance: 0 }).starts_with("no number of beads")
  expect refusal(" B\na . . . . . . C", usual)
    == "the motif overlaps itself on a rope this narrow, where row 1 bead 1 and row 2 bead 8 are "
      + "pinned to different colors at one position"
  expect refusal("B a C", usual, Wishes { length: 2 })
    .starts_with("in a sequence of that length, row 1 bead 1 and row 1 bead 3 are pinned")
  expect refusal(" b\na . . . . . . c", usual, Wishes { max_changes: 0 })
    .starts_with("that takes at least 1 change,")
  expect refusal("a b c", usual, Wishes { length: 1, max_changes: 1 })
    .starts_with("that takes at least 2 changes,")
  expect refusal("a", usual, Wishes { length: 100 })
    == "no whole number of that sequence fits: 7 repeats would be 174.6 mm inside, "
      + "and 8 repeats would be 202.3 mm inside"
  expect refusal("a", usual, Wishes { length: 90, repeats: 9 })
    == "that many repeats don't fit, but 8 repeats would be 180.1 mm inside"
}

test "a motif that's longer than the bracelet may have no way to keep its pins" {
  tiny = Fit { ..usual, wrist: 10_000, ease: 0, tolerance: 300 }
  rows = "B\n" + " A A A A A A\nA A A A A A A\n".repeat(10)
  expect refusal(rows, tiny).starts_with("the motif is longer than the bracelet")
}

type Few = Int where 0 <= it <= 5
type Tolerance = Int where 300 <= it <= 3000

test "chooses the shortest sequence that fits within the changes allowed" (
  marks: Marks,
  around: Narrow,
  tolerance: Tolerance,
  max_changes: Few,
) {
  painting = model.paint(marks, around)
  size = Fit { ..usual, rope: Rope { around }, wrist: 15_000, ease: 2000, tolerance }
  counts = List.filled_by(150, i => i + 1).filter(count => {
    size.inside(count) >= 15_000 and (size.inside(count) - 17_000).abs() <= tolerance
  })

  shortest = List.filled_by(150, i => i + 1).first_where(length => {
    counts.any(count => count % length == 0)
      and painting.fewest_changes(length) is some(changes)
      and changes <= max_changes
  })

  source = motif.parse(painting.source)
  design = plan(source, size, Wishes { max_changes }) catch _ {
    expect shortest is none
    return
  }

  expect design.bracelet.sequence.size == shortest
  expect design.changes() == painting.fewest_changes(design.bracelet.sequence.size)
  expect counts.has(design.bracelet.bead_count())
}
