import ./fit { Twist }
import ./model { Mark, Marks, Narrow, Painting }
import ./rope { Rope }
import ./sample_fits { usual }

fn painted(rows: Str) -> Motif { motif.parse("a = white\nb = red\nc = blue\n{rows}") }

fn refusal(rows: Str, size: Fit, wishes: Wishes = Wishes {}) -> Text {
  painting = painted(rows)
  _ = plan(painting, [size], wishes) catch e { return e.message() }
  "accepted"
}

const spiral = " b a a b a a\na b a a b a a"

test "finds the short sequence behind a spiral stripe" {
  design = plan(painted(spiral), [usual], Wishes {})

  // It has the least twist.
  expect design.first().bracelet == Bracelet { sequence: [0, 1, 0], repeats: 236 }
  expect design.conflicts.is_empty()
}

test "trades a change for a shorter sequence, unless that bead is pinned or its color's last" {
  wishes = Wishes { max_changes: 1 }
  design = plan(painted(" b a a b a b\na b a a b a a"), [usual], wishes)
  expect design.sequence() == [0, 1, 0]
  expect design.conflicts.flat_map(conflict => conflict.changed).map(it => it.bead.address())
    == ["row 1 bead 6"]

  pinned = plan(painted(" b a a b a C\na b a a b a a"), [usual], wishes)
  expect pinned.sequence().size > 3 and pinned.sequence().has(2)
  expect plan(painted(" b a a b a B\na b a a b a a"), [usual], wishes).sequence().size > 3

  last_blue = plan(painted(" b a a b a c\na b a a b a a"), [usual], wishes)
  expect last_blue.sequence() == [0, 1, 0, 2, 1, 0, 0, 1, 0]
}

test "a lone dot on a wide ground isn't changed away" {
  rows = "a a a a a a\n a a a a a a\na a b a a a\n a a a a a a\na a a a a a"
  expect plan(painted(rows), [usual], Wishes {}).changes() == 0
}

test "a sequence that doesn't fit is listed, and padded until it does" {
  // The top bead is the 105th, and unlike any other. Seven repeats of 105 are just too long.
  rows = "B\n" + " A A A A A A\nA A A A A A A\n".repeat(8)
  design = plan(painted(rows), [usual], Wishes {})
  expect design.candidates.map(it => (it.length, it.fits)) == [(105, false), (118, true)]
  expect design.sequence() == List.filled_by(118, at => if at == 104 { 1 } else { 0 })
}

test "says why there's no bracelet" {
  expect refusal("a", Fit { ..usual, tolerance: 0 }).starts_with("no number of beads")
  expect refusal(" B\na . . . . . . C", usual)
    == "the motif overlaps itself on a rope this narrow, where row 1 bead 1 and row 2 bead 8 are "
      + "pinned to different colors at one position"
  expect refusal("B a C", usual, Wishes { length: 2 })
    .starts_with("in a sequence of that length, row 1 bead 1 and row 1 bead 3 are pinned")
  expect refusal(" b\na . . . . . . c", usual, Wishes { max_changes: 0 })
    .starts_with("that takes at least 1 change,")
  expect refusal(" b b b\na . . . . . . c c c", usual, Wishes { max_changes: 0 })
    .starts_with("that takes at least 3 changes,")
  expect refusal("a b c", usual, Wishes { length: 1, max_changes: 1 })
    .starts_with("that takes at least 2 changes,")
  expect refusal("a", usual, Wishes { length: 100 })
    == "no whole number of that sequence fits: 7 repeats would be 174.6 mm inside, "
      + "and 8 repeats would be 202.3 mm inside"
  expect refusal("a", usual, Wishes { length: 90, repeats: 9 })
    == "that many repeats of the 90-bead sequence don't fit, but 8 repeats would be 180.1 mm inside"
}

test "a count of repeats that another sequence would fit isn't said never to fit" {
  expect plan(painted(spiral), [usual], Wishes { length: 6, repeats: 120 }).changes() == 0
  expect refusal(spiral, usual, Wishes { repeats: 120 })
    .starts_with("that many repeats of the 3-bead sequence don't fit, but 236 repeats would be")
}

test "a motif that's longer than the bracelet may have no way to keep its pins" {
  tiny = Fit { ..usual, wrist: 10_000, ease: 0, tolerance: 300 }
  rows = "B\n" + " A A A A A A\nA A A A A A A\n".repeat(10)
  expect refusal(rows, tiny).starts_with("the motif is longer than the bracelet")
}

test "says so if more twist would let the bracelet keep its pins" {
  // The top bead is the 105th. From 104 to 106 beads are the right size, and only 104 needs no
  // twist.
  tiny = Fit { ..usual, wrist: 9000, ease: 800, tolerance: 400, max_twist: 54 }
  rows = "B\n" + " A A A A A A\nA A A A A A A\n".repeat(8)
  expect refusal(rows, tiny).ends_with("a pinned bead, unless --twist is at least 55")
  expect refusal(rows, Fit { ..tiny, max_twist: 55 }) == "accepted"
  expect refusal(rows + " A A A A A A\nA A A A A A A", tiny).ends_with("a pinned bead")
}

test "takes a longer sequence that keeps every color, though it changes no fewer beads" {
  // Sequences of one and two both change one bead, so the second isn't among those that are listed.
  tied = plan(painted("b b c"), [usual], Wishes { max_changes: 1 })
  expect tied.sequence() == [2, 1] and tied.changes() == 1
  expect tied.candidates.map(it => (it.length, it.changes)) == [(1, 1), (3, 0)]
  expect tied == plan(painted("b b c"), [usual], Wishes { length: 2 })
}

test "takes the shortest sequence if they all lose a color, though a longer one loses fewer" {
  // The red bead lands on the pin. The blue one would survive in a sequence of two.
  painting = painted(" b c\n. . . . . . . A")
  design = plan(painting, [usual], Wishes { max_changes: 2 })
  expect design.sequence() == [0] and design.lost_colors == [1, 2]
  expect plan(painting, [usual], Wishes { length: 2 }).lost_colors == [1]
}

fn needs(twist: Int) -> Text {
  "would need a twist of at least {twist}°, which is more than --twist allows"
}

test "says how much twist it would take, for just what the maker asked" {
  // Only 718, 719 and 720 beads are the right size. They need 166, 138 and 83 degrees.
  size = Fit { ..usual, ease: 19_800, tolerance: 400, max_twist: 82 }
  expect refusal("a", size) == "any bracelet {needs(83)}"
  expect refusal("a", size, Wishes { length: 2 }) == "that sequence {needs(83)}"
  expect refusal("a", size, Wishes { length: 719 }) == "that sequence {needs(138)}"
  expect refusal("a", size, Wishes { length: 2, repeats: 359 })
    == "359 repeats of the 2-bead sequence {needs(166)}"
  expect refusal("a", Fit { ..size, max_twist: 137 }, Wishes { repeats: 719 })
    == "719 repeats of the 1-bead sequence {needs(138)}"

  expect refusal("a", Fit { ..size, max_twist: 83 }) == "accepted"
  expect refusal("a", Fit { ..size, max_twist: 138 }, Wishes { repeats: 719 }) == "accepted"

  // No twist would make these fit.
  expect refusal("a", size, Wishes { length: 100 }).starts_with("no whole number of that sequence")
  expect refusal("a", size, Wishes { length: 2, repeats: 9 })
    == "that many repeats of the 2-bead sequence don't fit, but 360 repeats would with --twist 83"
}

type Few = Int where 0 <= it <= 5
type Tolerance = Int where 300 <= it <= 3000

// A bracelet of fewer than 200 beads, so that a model can try every one.
fn small(around: Narrow, tolerance: Tolerance, max_twist: Twist) -> Fit {
  Fit { ..usual, rope: Rope { around }, wrist: 15_000, ease: 2000, tolerance, max_twist }
}

const up_to_200 = List.filled_by(200, i => i + 1)

fn model_miss(size: Fit, count: Int) -> Int { (size.inside(count) - size.wrist - size.ease).abs() }

// Every number of beads that's the right size.
fn model_sizes(size: Fit) -> List<Int> {
  up_to_200.filter(count => {
    size.inside(count) >= size.wrist and model_miss(size, count) <= size.tolerance
  })
}

// Every number of beads that fits.
fn model_counts(size: Fit) -> List<Int> {
  model_sizes(size).filter(count => model.twist(count, size.rope.around) <= size.max_twist)
}

// Of the lengths that fit, within the changes that are allowed or else the usual ones, the shortest
// that loses no color, or else the shortest.
fn model_length(painting: Painting, counts: [Int], max_changes: Int?) -> Int? {
  fitting = up_to_200
    .filter(length => counts.any(count => count % length == 0))
    .filter_map(length => painting.fewest_changes(length).map(changes => (length, changes)))
  fewest = try fitting.map(((_, changes)) => changes).min()
  limit = max_changes else (fewest + painting.beads.count(bead => bead.color != 0) / 10)
  allowed = fitting.filter(((_, changes)) => changes <= limit).map(((length, _)) => length)
  allowed.first_where(length => painting.lost_colors(painting.settle(length)).is_empty())
    else allowed.first()
}

// Of the counts that hold whole repeats, the one with the least twist, and then the nearest.
fn model_count(size: Fit, counts: [Int], length: Int) -> Int? {
  counts.filter(count => count % length == 0).min_by(count => {
    // The ends meet after any whole number of turns, each of N and a half beads.
    gaps = up_to_200.map(turns => (2 * count - turns * (2 * size.rope.around + 1)).abs())
    (gaps.min() else 0, model_miss(size, count))
  })
}

// The length of the sequence and the number of repeats, or none if it has to refuse.
fn model_plan(painting: Painting, size: Fit, wishes: Wishes) -> (Int, Int)? {
  counts = model_counts(size)
  length: Int = wishes.length else try model_length(painting, counts, wishes.max_changes)
  changes = try painting.fewest_changes(length)
  repeats = wishes.repeats else (try model_count(size, counts, length)) / length
  if wishes.max_changes is some(limit) and changes > limit { return none }
  if counts.has(length * repeats) { (length, repeats) } else { none }
}

fn expect_as_modeled(marks: [Mark], size: Fit, wishes: Wishes) {
  painting = model.paint(marks, size.rope.around)
  expected = model_plan(painting, size, wishes)
  source = motif.parse(painting.source)
  design = plan(source, [size], wishes) catch _ {
    expect expected is none
    return
  }

  expect (design.sequence().size, design.first().bracelet.repeats) == expected
  expect design.changes() == painting.fewest_changes(design.sequence().size)
  settled = painting.settle(design.sequence().size)
  expect design.sequence().map(color => Int(color)) == settled
  expect design.lost_colors.map(color => Int(color)) == painting.lost_colors(settled)

  // The other sequences that she's offered are as they're described.
  for other in design.candidates {
    expect other.changes == painting.fewest_changes(other.length)
    count = model_count(size, model_counts(size), other.length)
    expect other.fits == (count is not none)
    expect size.closures(other.length).first().map(best => best.repeats * other.length) == count
  }
}

test "chooses the shortest sequence that fits within the changes allowed" (
  marks: Marks,
  around: Narrow,
  tolerance: Tolerance,
  max_twist: Twist,
  max_changes: Few,
) {
  expect_as_modeled(marks, small(around, tolerance, max_twist), Wishes { max_changes })
}

test "chooses the shortest sequence that fits within the usual changes" (
  marks: Marks,
  around: Narrow,
  tolerance: Tolerance,
  max_twist: Twist,
) {
  expect_as_modeled(marks, small(around, tolerance, max_twist), Wishes {})
}

// A stripe, with this many stray beads and this many in all that aren't the background.
fn usual_changes(strays: Int, colored: Int) -> Int {
  row = List.filled_by(2 * colored, at => {
    if at % 2 == 0 { "a" } else if at < 2 * strays { "c" } else { "b" }
  })

  plan(painted(row.join(" ")), [Fit { ..usual, rope: Rope { around: 70 } }], Wishes {}).changes()
}

test "each ten colored beads earn one change, unless the maker says otherwise" {
  expect usual_changes(1, 9) == 0 and usual_changes(1, 10) == 1
  expect usual_changes(2, 19) < 2 and usual_changes(2, 20) == 2
  expect usual_changes(3, 29) < 3 and usual_changes(3, 30) == 3
}

type Short = Int where 1 <= it <= 40

test "does what each mix of wishes asks, and refuses only if that can't be done" (
  marks: Marks,
  around: Narrow,
  tolerance: Tolerance,
  max_twist: Twist,
  max_changes: Few?,
  length: Short?,
) {
  size = small(around, tolerance, max_twist)
  wishes = Wishes { max_changes, length }
  expect_as_modeled(marks, size, wishes)

  // A number of repeats that's drawn at random would seldom fit, so try those around the best.
  best = model_plan(model.paint(marks, around), size, wishes)?.1 else 1
  for repeats in best - 1..=best + 1 {
    expect_as_modeled(marks, size, Wishes { ..wishes, repeats })
  }
}

test "a refusal of --repeats names the sequence that it's true of, and counts that fit it" (
  marks: Marks,
  around: Narrow,
  tolerance: Tolerance,
  max_twist: Twist,
  length: Short?,
  drawn: Short,
) {
  (painting, size) = (model.paint(marks, around), small(around, tolerance, max_twist))
  (chosen, best) = model_plan(painting, size, Wishes { length }) else return
  counts = model_counts(size)
  source = motif.parse(painting.source)

  // A count that's drawn is seldom the right size, but the one after the best often is.
  for repeats in [drawn, best + 1] {
    _ = plan(source, [size], Wishes { length, repeats }) catch refused {
      message = refused.message()
      if model_sizes(size).has(chosen * repeats) {
        twist = model.twist(chosen * repeats, around)
        expect twist > max_twist and message.ends_with(" {chosen}-bead sequence {needs(twist)}")
        continue
      }

      (reason, some(advice)) = message.cut_text(", but ") else panic("no count is offered")
      expect reason.contains(" {chosen}-bead sequence") and not counts.has(chosen * repeats)
      for offer in advice.split_text(", and ") {
        expect offer.cut(' ').0.to_int() is some(offered) and counts.has(chosen * offered)
      }
    }
  }
}

test "a refusal gives the least twist that would fit, and blames the size only if none would" (
  around: Narrow,
  tolerance: Tolerance,
  max_twist: Twist,
  length: Short?,
) {
  (size, wishes) = (small(around, tolerance, max_twist), Wishes { length })
  message = refusal("a", size, wishes)
  counts = model_sizes(size).filter(count => count % (length else 1) == 0)
  least = counts.map(count => model.twist(count, around)).min() else {
    expect message.starts_with("no whole number") and not message.contains("twist")
    return
  }

  subject = if length is none { "any bracelet" } else { "that sequence" }
  expect message == if least <= max_twist { "accepted" } else { "{subject} {needs(least)}" }
  expect refusal("a", Fit { ..size, max_twist: least }, wishes) == "accepted"
}

type Wrist = Int where 8000 <= it <= 20_000
type Wrists = List<Wrist> where 2 <= it.size <= 4

fn set_of(wrists: [Wrist], size: Fit) -> Sizes { wrists.map(wrist => Fit { ..size, wrist }) }

// Each length that keeps the pins, with its changes.
fn model_lengths(painting: Painting) -> List<(Int, Int)> {
  up_to_200.filter_map(length => painting.fewest_changes(length).map(changes => (length, changes)))
}

// Those of the lengths that fit every wrist, within the changes that are allowed, or else the most
// that any wrist would be allowed alone.
fn model_allowed(
  painting: Painting,
  lengths: [(Int, Int)],
  sizes: [Fit],
  max_changes: Int?,
) -> List<Int> {
  var shared = copy lengths, most = 0
  for size in sizes {
    counts = model_counts(size)
    own = lengths.filter(((length, _)) => counts.any(count => count % length == 0))
    fewest = own.map(((_, changes)) => changes).min() else return []
    most = max(most, fewest + painting.beads.count(bead => bead.color != 0) / 10)
    shared.retain(it => own.has(it))
  }

  shared.filter(((_, changes)) => changes <= (max_changes else most)).map(((length, _)) => length)
}

fn refusal_of(source: Motif, sizes: Sizes, wishes: Wishes) -> Text? {
  _ = plan(source, sizes, wishes) catch e { return e.message() }
  none
}

// Checks that each remedy is the least by the model, and that it really gives a plan.
fn expect_least_remedies(painting: Painting, sizes: Sizes, max_changes: Size?) {
  (source, lengths) = (motif.parse(painting.source), model_lengths(painting))
  var offers = List<Text>()
  for (option, unit, most) in [("tolerance", "mm", 20), ("twist", "", 180), ("changes", "", 31)] {
    for value in 0..=most {
      tried: Sizes = sizes.map(size => match option {
        "tolerance" => Fit { ..size, tolerance: value * 1000 }
        "twist" => Fit { ..size, max_twist: value }
        else => size
      })

      limit: Size? = if option == "changes" { value } else { max_changes }
      if model_allowed(painting, lengths, tried, limit).is_empty() { continue }
      expect refusal_of(source, tried, Wishes { max_changes: limit }) is none
      offers.push("--{option} {value}{unit}")
      break
    }
  }

  ending: Text = if offers.is_empty() { "" } else { ", but one would with {offers.join(", or ")}" }
  expect refusal_of(source, sizes, Wishes { max_changes })
    == "no one sequence suits every wrist{ending}"
}

fn expect_set_as_modeled(marks: [Mark], sizes: Sizes, wishes: Wishes) {
  painting = model.paint(marks, sizes[0].rope.around)
  source = motif.parse(painting.source)
  if sizes.first_where(size => model_plan(painting, size, wishes) is none) is some(refused) {
    alone = refusal_of(source, [refused], wishes) else panic("the model refuses this wrist")
    expect refusal_of(source, sizes, wishes)
      == "for a wrist of {(F64(refused.wrist) / 1000.0).to_fixed(1)} mm, {alone}"
    return
  }

  allowed = model_allowed(painting, model_lengths(painting), sizes, wishes.max_changes)
  keeping = allowed.first_where(length => painting.lost_colors(painting.settle(length)).is_empty())
  length: Int = wishes.length else keeping else allowed.first() else {
    expect_least_remedies(painting, sizes, wishes.max_changes)
    return
  }

  design = plan(source, sizes, wishes)
  expect design.members.map(member => member.fit) == sizes
  for member in design.members {
    expect member.bracelet.sequence.map(color => Int(color)) == painting.settle(length)
    expect member.bracelet.bead_count() == model_count(member.fit, model_counts(member.fit), length)
    expect member.bracelet
      == plan(source, [member.fit], Wishes { ..wishes, length }).first().bracelet
  }

  expect plan(source, sizes.reversed(), wishes).members == design.members.reversed()
  for other in design.candidates {
    expect other.fits == sizes.all(size => model_counts(size).any(it => it % other.length == 0))
  }
}

test "a set takes the shortest sequence that suits every wrist, in whichever order they come" (
  marks: Marks,
  around: Narrow,
  wrists: Wrists,
  tolerance: Tolerance,
  max_twist: Twist,
  max_changes: Few,
  length: Short,
) {
  sizes = set_of(wrists, small(around, tolerance, max_twist))
  for wishes in [
    Wishes {},
    Wishes { max_changes },
    Wishes { length },
    Wishes { max_changes, length },
  ] {
    expect_set_as_modeled(marks, sizes, wishes)
  }
}

test "a set is allowed as many changes as its most lenient wrist" {
  // The blue bead is the 36th. The smaller bracelet holds at most 35, so it has to change one.
  source = painted("c\n" + " a a a\na a a a\n".repeat(5))
  roomy = small(3, 1000, 180)
  tight = Fit { ..roomy, wrist: 2000 }
  expect plan(source, [roomy], Wishes {}).changes() == 0
  expect plan(source, [tight], Wishes {}).changes() == 1
  expect plan(source, [roomy, tight], Wishes {}).changes() == 1
  expect plan(source, [tight, roomy], Wishes {}).changes() == 1
}

test "each remedy for a set is the least that gives a plan" {
  // Sets that are drawn at random are seldom refused, and this one is.
  sizes = set_of([12_000, 15_000, 19_000], small(5, each(600, 1000), each(40, 90)))
  expect_least_remedies(model.paint(model.busy, 5), sizes, each<Size?>(none, 0, 2))
}

test "an option that can't help a set isn't offered" {
  // These beads are so large that one bracelet has 15 and the other 16, and only a sequence of one
  // bead fits both. Twenty millimeters are less than a bead adds.
  size = Fit {
    ..usual,
    rope: Rope { around: 3 },
    bead_width: 50_000,
    round_height: 100_000,
    ease: 1000,
  }

  sizes: Sizes = [15, 16].map(count => Fit { ..size, wrist: size.inside(count) - 1000 })
  expect refusal_of(painted("a b"), sizes, Wishes {})
    == "no one sequence suits every wrist, but one would with --changes 1"
  expect refusal_of(painted("A B"), sizes, Wishes {}) == "no one sequence suits every wrist"
}
