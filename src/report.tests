// These tests read the printed report back, as the maker would.
import ./design { Wishes }
import ./distance { in_millimeters }
import ./fit { Fit, Twist }
import ./model { Mark, Marks, Narrow }
import ./motif
import ./sample_fits { roomy }
import ./summary_lines { Summary }

// The lines under the heading that starts with these words.
pub fn section(printed: Str, heading: Str) -> List<Text> {
  found = printed.split_text("\n\n").first_where(part => part.starts_with(heading)) else return []
  found.lines()[1..].map(line => copy line.trim())
}

pub fn summary_of(plan: Design, repaints: [Repaint] = []) -> Summary {
  Summary(wording.summary(plan, repaints))
}

// The beads that come of going down the checklist once.
pub fn string_once(printed: Str) -> List<Int> {
  var thread = List<Int>()
  for line in section(printed, "String this") {
    ["[", "]", count, name] = line.words().list() else panic("a step is a box, a count and a name")
    color = model.color_names.find_where(known => known == name) else panic("no such color")
    thread.grow_by(count.to_int() else panic("no count"), color)
  }

  thread
}

// Checks the report of a sequence of this length, and returns the number of choices in it.
fn check_report(marks: [Mark], around: Narrow, length: Int) -> Int {
  painting = model.paint(marks, around)
  source = motif.parse(painting.source)
  plan = design.plan(source, [roomy(around)], Wishes { length }) catch _ {
    expect painting.fewest_changes(length) is none
    return 0
  }

  printed = text(plan)
  repeat = string_once(printed)
  times = (printed.cut_text("String this ").1 else "").cut(' ').0.to_int() else panic("no times")
  thread = List.filled(times, repeat).flat_map(beads => beads)
  expect thread == plan.first().bracelet.beads().map(color => Int(color))
  expect section(printed, "Beads needed") == model.supplies(thread)

  losses = painting.losses(repeat)
  expect section(printed, "Bead rope").last_items(losses.size) == losses
  expect printed.count("Every bead painted") == losses.size

  choices = painting.choices(repeat)
  expect section(printed, "Choices") == choices.flat_map(choice => choice.lines)

  // Every bead that's strung in another color is counted and named, and none of them is pinned.
  changed = painting.beads.filter(bead => thread[bead.at % thread.size] != bead.color)
  expect printed.contains("\n  {changed.size} of {painting.beads.size} painted bead")
  expect changed.all(bead => not bead.is_pinned and printed.contains("changes {bead.address},"))
  pins = painting.beads.count(bead => bead.is_pinned)
  expect printed.contains(if pins == 0 { " changed\n" } else { ", {pins.with_noun("pin")} kept\n" })
  choices.size
}

type Short = Int where 1 <= it <= 12

test "the report has every choice, the whole checklist and the right totals" (
  marks: Marks,
  around: Narrow,
  length: Short,
) {
  _ = check_report(marks, around, length)
}

test "the report has all of many choices" { expect check_report(model.busy, 5, 7) == 4 }

fn first_number(row: [Text]) -> Int { row[0].to_int() else panic("a row starts with a number") }

type Tolerance = Int where 600 <= it <= 3000

test "each other sequence and length is what the maker gets if she asks for it" (
  marks: Marks,
  around: Narrow,
  tolerance: Tolerance,
  max_twist: Twist,
) {
  painting = model.paint(marks, around)
  source = motif.parse(painting.source)
  size = Fit { ..roomy(around), ease: 2000, tolerance, max_twist }
  right_counts = List.filled_by(200, count => count).filter(count => {
    size.inside(count) >= 20_000 and (size.inside(count) - 22_000).abs() <= tolerance
  })

  plan = design.plan(source, [size], Wishes {}) catch _ { return }
  (length, offered) = (plan.sequence().size, wording.sequences(plan))
  expect first_number(offered.rows[offered.chosen]) == length
  for row in offered.rows {
    [_, changes, inside] = row else panic("a row has three cells")
    other = design.plan(source, [size], Wishes { length: first_number(row) }) catch _ {
      twists = right_counts
        .filter(count => count % first_number(row) == 0)
        .map(count => model.twist(count, around))
      expect twists.all(twist => twist > max_twist)
      expect inside == if twists.is_empty() { "doesn't fit" } else { "twisted" }
      continue
    }

    expect changes == "{other.changes()}" and summary_of(other).inside.starts_with("{inside} (")
  }

  counts = wording.lengths(plan.first())
  expect first_number(counts.rows[counts.chosen]) == plan.first().bracelet.repeats
  for index, row in counts.rows {
    [_, beads, inside, degrees, verdict] = row else panic("a row has five cells")
    repeats = first_number(row)
    twist = model.twist(length * repeats, around)
    expect beads == "{length * repeats}" and degrees == "{twist}°"
    other = design.plan(source, [size], Wishes { repeats }) catch _ {
      if right_counts.has(length * repeats) {
        expect verdict == "twisted" and twist > max_twist
      } else {
        expect verdict == if index < counts.chosen { "tight" } else { "loose" }
      }

      continue
    }

    expect twist <= max_twist
    expect verdict == "fits" and summary_of(other).inside.starts_with("{inside} (")
    expect summary_of(other).twist.ends_with(if twist == 0 { "no twist" } else { "about {twist}°" })
  }
}

test "a title or a name can't send commands to the terminal" {
  source = motif.parse("title = \u{1b}[2J\na = red \u{1b}[8m\na")
  printed = text(design.plan(source, [roomy(5)], Wishes {}))
  expect printed.starts_with("\u{fffd}[2J\n") and not printed.contains("\u{1b}")
}

type Wrist = Int where 8000 <= it <= 30_000
type Wrists = List<Wrist> where 2 <= it.size <= 8

test "a set's report has each size as it would be alone, and adds up their beads" (
  marks: Marks,
  around: Narrow,
  wrists: Wrists,
  tolerance: Tolerance,
  max_twist: Twist,
) {
  source = motif.parse(model.paint(marks, around).source)
  set = wrists.map(wrist => Fit { ..roomy(around), wrist, ease: 2000, tolerance, max_twist })
  plan = design.plan(source, set, Wishes {}) catch _ { return }
  printed = text(plan)
  repeat = string_once(printed)
  rows = section(printed, "Sizes")[1..].map(row => row.words().list().join(" "))
  expect rows.size == set.size

  var threads = List<List<Int>>()
  for index, size in set {
    alone = design.plan(source, [size], Wishes { length: repeat.size })
    thread = List.filled(alone.first().bracelet.repeats, repeat).flat_map(beads => beads)
    expect thread == alone.first().bracelet.beads().map(color => Int(color))
    expect rows[index]
      == "{if index == 0 { "> " } else { "" }}{in_millimeters(size.wrist)} {alone.first().bracelet.repeats} "
        + "{thread.size} {in_millimeters(size.inside(thread.size))} {model.twist(thread.size, around)}°"
    threads.push(thread)
  }

  expect section(printed, "Beads for the set") == model.set_supplies(threads)

  first = text(design.plan(source, [set[0]], Wishes { length: repeat.size }))
  for heading in ["Lengths that close", "Choices", "String this", "Beads needed"] {
    expect section(printed, heading) == section(first, heading)
  }

  for row in wording.sequences(plan).rows {
    [_, changes, inside] = row else panic("a row has three cells")
    wishes = Wishes { length: first_number(row) }
    other = design.plan(source, set, wishes) catch _ {
      _ = design.plan(source, set.map(size => Fit { ..size, max_twist: 180 }), wishes) catch _ {
        expect inside == "doesn't fit"
        continue
      }

      expect inside == "twisted"
      continue
    }

    expect changes == "{other.changes()}" and summary_of(other).inside.starts_with("{inside} (")
  }
}
