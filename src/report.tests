// These tests read the printed report back, as the maker would.
import ./design { Wishes }
import ./distance { in_millimeters }
import ./fit { Fit, Twist }
import ./model { Mark, Marks, Narrow }
import ./motif
import ./repaint { Pair }
import ./sample_fits { roomy }
import ./summary_lines { Summary }

// The lines under the heading that starts with these words.
fn section(printed: Str, heading: Str) -> List<Text> {
  found = printed.split_text("\n\n").first_where(part => part.starts_with(heading)) else return []
  found.lines()[1..].map(line => copy line.trim())
}

fn summary_of(plan: Design, repaints: [Repaint] = []) -> Summary {
  Summary(wording.summary(plan, repaints))
}

// The beads that come of going down the checklist once.
fn string_once(printed: Str) -> List<Int> {
  var thread = List<Int>()
  for line in section(printed, "String this") {
    ["[", "]", count, name] = line.words().list() else panic("a step is a box, a count and a name")
    color = model.color_names.find_where(known => known == name) else panic("no such color")
    thread.grow_by(count.to_int() else panic("no count"), color)
  }

  thread
}

// Checks the report of a sequence of this length, and returns the number of choices in it.
fn check_report(marks: [Mark], around: Narrow, length: Int) -> Int {
  painting = model.paint(marks, around)
  source = motif.parse(painting.source)
  plan = design.plan(source, [roomy(around)], Wishes { length }) catch _ {
    expect painting.fewest_changes(length) is none
    return 0
  }

  printed = text(plan)
  repeat = string_once(printed)
  times = (printed.cut_text("String this ").1 else "").cut(' ').0.to_int() else panic("no times")
  thread = List.filled(times, repeat).flat_map(beads => beads)
  expect thread == plan.first().bracelet.beads().map(color => Int(color))
  expect section(printed, "Beads needed") == model.supplies(thread)

  losses = painting.losses(repeat)
  expect section(printed, "Bead rope").last_items(losses.size) == losses
  expect printed.count("Every bead painted") == losses.size

  choices = painting.choices(repeat)
  expect section(printed, "Choices") == choices.flat_map(choice => choice.lines)

  // Every bead that's strung in another color is counted and named, and none of them is pinned.
  changed = painting.beads.filter(bead => thread[bead.at % thread.size] != bead.color)
  expect printed.contains("\n  {changed.size} of {painting.beads.size} painted bead")
  expect changed.all(bead => not bead.is_pinned and printed.contains("changes {bead.address},"))
  pins = painting.beads.count(bead => bead.is_pinned)
  expect printed.contains(if pins == 0 { " changed\n" } else { ", {pins.with_noun("pin")} kept\n" })
  choices.size
}

type Short = Int where 1 <= it <= 12

test "the report has every choice, the whole checklist and the right totals" (
  marks: Marks,
  around: Narrow,
  length: Short,
) {
  _ = check_report(marks, around, length)
}

test "the report has all of many choices" { expect check_report(model.busy, 5, 7) == 4 }

fn first_number(row: [Text]) -> Int { row[0].to_int() else panic("a row starts with a number") }

type Tolerance = Int where 600 <= it <= 3000

test "each other sequence and length is what the maker gets if she asks for it" (
  marks: Marks,
  around: Narrow,
  tolerance: Tolerance,
  max_twist: Twist,
) {
  painting = model.paint(marks, around)
  source = motif.parse(painting.source)
  size = Fit { ..roomy(around), ease: 2000, tolerance, max_twist }
  right_counts = List.filled_by(200, count => count).filter(count => {
    size.inside(count) >= 20_000 and (size.inside(count) - 22_000).abs() <= tolerance
  })

  plan = design.plan(source, [size], Wishes {}) catch _ { return }
  (length, offered) = (plan.sequence().size, wording.sequences(plan))
  expect first_number(offered.rows[offered.chosen]) == length
  for row in offered.rows {
    [_, changes, inside] = row else panic("a row has three cells")
    other = design.plan(source, [size], Wishes { length: first_number(row) }) catch _ {
      twists = right_counts
        .filter(count => count % first_number(row) == 0)
        .map(count => model.twist(count, around))
      expect twists.all(twist => twist > max_twist)
      expect inside == if twists.is_empty() { "doesn't fit" } else { "twisted" }
      continue
    }

    expect changes == "{other.changes()}" and summary_of(other).inside.starts_with("{inside} (")
  }

  counts = wording.lengths(plan.first())
  expect first_number(counts.rows[counts.chosen]) == plan.first().bracelet.repeats
  for index, row in counts.rows {
    [_, beads, inside, degrees, verdict] = row else panic("a row has five cells")
    repeats = first_number(row)
    twist = model.twist(length * repeats, around)
    expect beads == "{length * repeats}" and degrees == "{twist}°"
    other = design.plan(source, [size], Wishes { repeats }) catch _ {
      if right_counts.has(length * repeats) {
        expect verdict == "twisted" and twist > max_twist
      } else {
        expect verdict == if index < counts.chosen { "tight" } else { "loose" }
      }

      continue
    }

    expect twist <= max_twist
    expect verdict == "fits" and summary_of(other).inside.starts_with("{inside} (")
    expect summary_of(other).twist.ends_with(if twist == 0 { "no twist" } else { "about {twist}°" })
  }
}

// The warnings for a bracelet of 132 beads, five around.
fn warnings_for(rows: Str) -> List<Text> {
  source = motif.parse("a = white\n{rows}")
  summary_of(design.plan(source, [roomy(5)], Wishes { length: 1, repeats: 132 })).notices
}

test "warns from the first bead that's too wide or too long" {
  expect warnings_for(" a\na a a a a a").is_empty()
  expect warnings_for(" a\na a a a a a a")
    == ["The motif is wider than the rope, so it overlaps itself"]

  // Twenty-four rounds up from the first bead is the 133rd, and the bead before it ends round 24.
  expect warnings_for(" . . . . a\n{".\n .\n".repeat(11)}a").is_empty()
  expect warnings_for("a\n .\n{".\n .\n".repeat(11)}a")
    == ["The motif is longer than the bracelet, so it overlaps itself"]
}

test "lost colors come last, as they're listed, and the background may be one" {
  source = motif.parse("a = white\nb = red\nc = blue\nd = gold\ne = teal\n b\nd c a b b b b")
  expect summary_of(design.plan(source, [roomy(5)], Wishes { length: 1 })).notices == [
    "The motif is wider than the rope, so it overlaps itself",
    "Every bead painted white has changed",
    "Every bead painted blue has changed",
    "Every bead painted gold has changed",
  ]
}

test "a painted background is lost even if it still fills the gaps" {
  source = motif.parse("a = white\nb = red\na . b")
  plan = design.plan(source, [roomy(5)], Wishes { length: 2 })
  expect plan.sequence() == [1, 0]
  expect summary_of(plan).notices == ["Every bead painted white has changed"]
}

const no_pearl = "The rope has no pearl, so paint some if the motif needs a background"

type FewMarks = List<Mark> where it.size <= 5

test "a rope with no background gets one warning of that, and any other gets none" (
  marks: FewMarks,
  is_blue_erased: Bool,
) {
  row = marks.map(mark => mark.letter).join(" ")
  source = motif.parse("a = white pearl\nb = red\nc = blue\nb {row}")
  pairs: List<Pair> = if is_blue_erased { [Pair { from: 'c', to: 'a' }] } else { [] }
  is_painted = marks.any(mark => mark.color == 0 or (is_blue_erased and mark == :c))
  repainted = repaint.apply(source, pairs)
  for length in 1..=7 {
    plan = design.plan(repainted.motif, [roomy(5)], Wishes { length }) catch refusal {
      expect refusal is :pins_clash(_)
      continue
    }

    printed = text(plan, repainted.repaints)
    is_strung = section(printed, "Beads needed").any(line => line.ends_with(" pearl"))
    told = section(printed, "Bead rope")
    expect told.count(line => line == no_pearl) == if is_strung or is_painted { 0 } else { 1 }
    if not is_strung {
      expect told.has("Every bead painted pearl has changed") == is_painted
    }
  }
}

test "a missing background comes after the overlaps, and before the lost colors" {
  source = motif.parse("a = white pearl\nb = red\nc = blue\n{"b\n b\n".repeat(13)}c b b b b b b")
  expect summary_of(design.plan(source, [roomy(5)], Wishes { length: 1, repeats: 132 })).notices
    == [
      "The motif is wider than the rope, so it overlaps itself",
      "The motif is longer than the bracelet, so it overlaps itself",
      no_pearl,
      "Every bead painted blue has changed",
    ]
}

test "repaints follow the count of changes, and a color that's repainted away isn't lost" {
  source = motif.parse("a = white\nb = red\nc = blue\nd = gold\ne = teal\n b\nd c a b b b b")
  pairs = [Pair { from: 'd', to: 'c' }, Pair { from: 'e', to: 'a' }, Pair { from: 'b', to: 'e' }]
  repainted = repaint.apply(source, pairs)
  plan = design.plan(repainted.motif, [roomy(5)], Wishes { length: 1 })
  told = summary_of(plan, repainted.repaints)
  expect told.changes == "3 of 8 painted beads changed"
  expect told.notices == [
    "1 bead repainted from gold to blue",
    "0 beads repainted from teal to white",
    "5 beads repainted from red to teal",
    "The motif is wider than the rope, so it overlaps itself",
    "Every bead painted white has changed",
    "Every bead painted blue has changed",
  ]
}

test "the pins of a repainted color are strung as they were, with a warning" {
  source = motif.parse("a = white\nb = red\nc = blue\nb B b C C")
  repainted = repaint.apply(source, [Pair { from: 'c', to: 'b' }, Pair { from: 'b', to: 'a' }])
  plan = design.plan(repainted.motif, [roomy(5)], Wishes { length: 5 })
  expect string_once(text(plan, repainted.repaints)) == [0, 1, 0, 2, 2]
  told = summary_of(plan, repainted.repaints)
  expect told.changes == "0 of 5 painted beads changed, 3 pins kept"
  expect told.notices == [
    "0 beads repainted from blue to red",
    "2 beads repainted from red to white",
    "2 beads pinned blue can't be repainted",
    "1 bead pinned red can't be repainted",
  ]
}

test "a title or a name can't send commands to the terminal" {
  source = motif.parse("title = \u{1b}[2J\na = red \u{1b}[8m\na")
  printed = text(design.plan(source, [roomy(5)], Wishes {}))
  expect printed.starts_with("\u{fffd}[2J\n") and not printed.contains("\u{1b}")
}

type Wrist = Int where 8000 <= it <= 30_000
type Wrists = List<Wrist> where 2 <= it.size <= 8

test "a set's report has each size as it would be alone, and adds up their beads" (
  marks: Marks,
  around: Narrow,
  wrists: Wrists,
  tolerance: Tolerance,
  max_twist: Twist,
) {
  source = motif.parse(model.paint(marks, around).source)
  set = wrists.map(wrist => Fit { ..roomy(around), wrist, ease: 2000, tolerance, max_twist })
  plan = design.plan(source, set, Wishes {}) catch _ { return }
  printed = text(plan)
  repeat = string_once(printed)
  rows = section(printed, "Sizes")[1..].map(row => row.words().list().join(" "))
  expect rows.size == set.size

  var threads = List<List<Int>>()
  for index, size in set {
    alone = design.plan(source, [size], Wishes { length: repeat.size })
    thread = List.filled(alone.first().bracelet.repeats, repeat).flat_map(beads => beads)
    expect thread == alone.first().bracelet.beads().map(color => Int(color))
    expect rows[index]
      == "{if index == 0 { "> " } else { "" }}{in_millimeters(size.wrist)} {alone.first().bracelet.repeats} "
        + "{thread.size} {in_millimeters(size.inside(thread.size))} {model.twist(thread.size, around)}°"
    threads.push(thread)
  }

  expect section(printed, "Beads for the set") == model.set_supplies(threads)

  first = text(design.plan(source, [set[0]], Wishes { length: repeat.size }))
  for heading in ["Lengths that close", "Choices", "String this", "Beads needed"] {
    expect section(printed, heading) == section(first, heading)
  }

  for row in wording.sequences(plan).rows {
    [_, changes, inside] = row else panic("a row has three cells")
    wishes = Wishes { length: first_number(row) }
    other = design.plan(source, set, wishes) catch _ {
      _ = design.plan(source, set.map(size => Fit { ..size, max_twist: 180 }), wishes) catch _ {
        expect inside == "doesn't fit"
        continue
      }

      expect inside == "twisted"
      continue
    }

    expect changes == "{other.changes()}" and summary_of(other).inside.starts_with("{inside} (")
  }
}

test "a set is warned of a motif that's longer than any of its sizes" {
  // The motif spans 133 beads, which is more than the first of these sizes holds.
  source = motif.parse("a = white\na\n .\n{".\n .\n".repeat(11)}a")
  [short, long, longer] = [12_500, 41_000, 52_000].map(wrist => Fit {
    ..roomy(5),
    wrist,
    tolerance: 7000,
  }) else panic("there are three")

  expect summary_of(design.plan(source, [long, longer], Wishes {})).notices.is_empty()
  for set in [[short, long], [long, short]] {
    expect summary_of(design.plan(source, set, Wishes {})).notices
      == ["The motif is longer than the bracelet, so it overlaps itself"]
  }
}
