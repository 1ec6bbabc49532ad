// These tests read the printed report back, as the maker would.
import ./design { Wishes }
import ./fit { Fit }
import ./model { Mark, Marks, Narrow }
import ./motif
import ./rope { Rope }

fn roomy(around: Narrow) -> Fit {
  Fit {
    rope: Rope { around },
    bead_width: 2000,
    round_height: 1800,
    wrist: 20_000,
    ease: 0,
    tolerance: 9000,
  }
}

// The lines under the heading that starts with these words.
fn section(printed: Str, heading: Str) -> List<Text> {
  found = printed.split_text("\n\n").first_where(part => part.starts_with(heading)) else return []
  found.lines()[1..].map(line => copy line.trim())
}

// The beads that come of going down the checklist once.
fn string_once(printed: Str) -> List<Int> {
  var thread = List<Int>()
  for line in section(printed, "String this") {
    ["[", "]", count, name] = line.words().list() else panic("a step is a box, a count and a name")
    color = model.color_names.find_where(known => known == name) else panic("no such color")
    thread.grow_by(count.to_int() else panic("no count"), color)
  }

  thread
}

// Checks the report of a sequence of this length, and returns the number of choices in it.
fn check_report(marks: [Mark], around: Narrow, length: Int) -> Int {
  painting = model.paint(marks, around)
  source = motif.parse(painting.source)
  plan = design.plan(source, roomy(around), Wishes { length }) catch _ {
    expect painting.fewest_changes(length) is none
    return 0
  }

  printed = text(plan)
  repeat = string_once(printed)
  times = (printed.cut_text("String this ").1 else "").cut(' ').0.to_int() else panic("no times")
  thread = List.filled(times, repeat).flat_map(beads => beads)
  expect thread == plan.bracelet.beads().map(color => Int(color))
  expect section(printed, "Beads needed") == model.supplies(thread)

  choices = painting.choices(repeat)
  expect section(printed, "Choices") == choices.flat_map(choice => choice.lines)

  // Every bead that's strung in another color is counted and named, and none of them is pinned.
  changed = painting.beads.filter(bead => thread[bead.at % thread.size] != bead.color)
  expect printed.contains("\n  {changed.size} of {painting.beads.size} painted bead")
  expect changed.all(bead => not bead.is_pinned and printed.contains("changes {bead.address},"))
  choices.size
}

type Short = Int where 1 <= it <= 12

test "the report has every choice, the whole checklist and the right totals" (
  marks: Marks,
  around: Narrow,
  length: Short,
) {
  _ = check_report(marks, around, length)
}

test "the report has all of many choices" { expect check_report(model.busy, 5, 7) == 4 }
