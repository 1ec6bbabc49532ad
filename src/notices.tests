// These tests read the notices as the summary words them.
import ./design { Wishes }
import ./fit { Fit }
import ./model { Mark }
import ./motif
import ./repaint { Pair }
import ./report { section, string_once, summary_of }
import ./sample_fits { roomy }

// The warnings for a bracelet of 132 beads, five around.
fn warnings_for(rows: Str) -> List<Text> {
  source = motif.parse("a = white\n{rows}")
  summary_of(design.plan(source, [roomy(5)], Wishes { length: 1, repeats: 132 })).notices
}

test "warns from the first bead that's too wide or too long" {
  expect warnings_for(" a\na a a a a a").is_empty()
  expect warnings_for(" a\na a a a a a a")
    == ["The motif is wider than the rope, so it overlaps itself"]

  // Twenty-four rounds up from the first bead is the 133rd, and the bead before it ends round 24.
  expect warnings_for(" . . . . a\n{".\n .\n".repeat(11)}a").is_empty()
  expect warnings_for("a\n .\n{".\n .\n".repeat(11)}a")
    == ["The motif is longer than the bracelet, so it overlaps itself"]
}

test "a set is warned of a motif that's longer than any of its sizes" {
  // The motif spans 133 beads, which is more than the first of these sizes holds.
  source = motif.parse("a = white\na\n .\n{".\n .\n".repeat(11)}a")
  [short, long, longer] = [12_500, 41_000, 52_000].map(wrist => Fit {
    ..roomy(5),
    wrist,
    tolerance: 7000,
  }) else panic("there are three")

  expect summary_of(design.plan(source, [long, longer], Wishes {})).notices.is_empty()
  for set in [[short, long], [long, short]] {
    expect summary_of(design.plan(source, set, Wishes {})).notices
      == ["The motif is longer than the bracelet, so it overlaps itself"]
  }
}

test "lost colors come last, as they're listed, and the background may be one" {
  source = motif.parse("a = white\nb = red\nc = blue\nd = gold\ne = teal\n b\nd c a b b b b")
  expect summary_of(design.plan(source, [roomy(5)], Wishes { length: 1 })).notices == [
    "The motif is wider than the rope, so it overlaps itself",
    "Every bead painted white has changed",
    "Every bead painted blue has changed",
    "Every bead painted gold has changed",
  ]
}

test "a painted background is lost even if it still fills the gaps" {
  source = motif.parse("a = white\nb = red\na . b")
  plan = design.plan(source, [roomy(5)], Wishes { length: 2 })
  expect plan.sequence() == [1, 0]
  expect summary_of(plan).notices == ["Every bead painted white has changed"]
}

const no_pearl = "The rope has no pearl, so paint some if the motif needs a background"

type FewMarks = List<Mark> where it.size <= 5

test "a rope with no background gets one warning of that, and any other gets none" (
  marks: FewMarks,
  is_blue_erased: Bool,
) {
  row = marks.map(mark => mark.letter).join(" ")
  source = motif.parse("a = white pearl\nb = red\nc = blue\nb {row}")
  pairs: List<Pair> = if is_blue_erased { [Pair { from: 'c', to: 'a' }] } else { [] }
  is_painted = marks.any(mark => mark.color == 0 or (is_blue_erased and mark == :c))
  repainted = repaint.apply(source, pairs)
  for length in 1..=7 {
    plan = design.plan(repainted.motif, [roomy(5)], Wishes { length }) catch refusal {
      expect refusal is :pins_clash(_)
      continue
    }

    printed = report.text(plan, repainted.repaints)
    is_strung = section(printed, "Beads needed").any(line => line.ends_with(" pearl"))
    told = section(printed, "Bead rope")
    expect told.count(line => line == no_pearl) == if is_strung or is_painted { 0 } else { 1 }
    if not is_strung {
      expect told.has("Every bead painted pearl has changed") == is_painted
    }
  }
}

test "a missing background comes after the overlaps, and before the lost colors" {
  source = motif.parse("a = white pearl\nb = red\nc = blue\n{"b\n b\n".repeat(13)}c b b b b b b")
  expect summary_of(design.plan(source, [roomy(5)], Wishes { length: 1, repeats: 132 })).notices
    == [
      "The motif is wider than the rope, so it overlaps itself",
      "The motif is longer than the bracelet, so it overlaps itself",
      no_pearl,
      "Every bead painted blue has changed",
    ]
}

test "repaints follow the count of changes, and a color that's repainted away isn't lost" {
  source = motif.parse("a = white\nb = red\nc = blue\nd = gold\ne = teal\n b\nd c a b b b b")
  pairs = [Pair { from: 'd', to: 'c' }, Pair { from: 'e', to: 'a' }, Pair { from: 'b', to: 'e' }]
  repainted = repaint.apply(source, pairs)
  plan = design.plan(repainted.motif, [roomy(5)], Wishes { length: 1 })
  told = summary_of(plan, repainted.repaints)
  expect told.changes == "3 of 8 painted beads changed"
  expect told.notices == [
    "1 bead repainted from gold to blue",
    "0 beads repainted from teal to white",
    "5 beads repainted from red to teal",
    "The motif is wider than the rope, so it overlaps itself",
    "Every bead painted white has changed",
    "Every bead painted blue has changed",
  ]
}

test "the pins of a repainted color are strung as they were, with a warning" {
  source = motif.parse("a = white\nb = red\nc = blue\nb B b C C")
  repainted = repaint.apply(source, [Pair { from: 'c', to: 'b' }, Pair { from: 'b', to: 'a' }])
  plan = design.plan(repainted.motif, [roomy(5)], Wishes { length: 5 })
  expect string_once(report.text(plan, repainted.repaints)) == [0, 1, 0, 2, 2]
  told = summary_of(plan, repainted.repaints)
  expect told.changes == "0 of 5 painted beads changed, 3 pins kept"
  expect told.notices == [
    "0 beads repainted from blue to red",
    "2 beads repainted from red to white",
    "2 beads pinned blue can't be repainted",
    "1 bead pinned red can't be repainted",
  ]
}
