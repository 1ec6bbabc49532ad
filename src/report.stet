// Lays out the report that's printed in the terminal.
part proofs/report

import printf
import unicode
import ./design { Design }
import ./motif { ColorId }
import ./repaint { Repaint }
import ./sequence { Conflict }
import ./wording { Comparison }

// The title and the names come from a file that someone else may have written.
pub fn text(design: Design, repaints: [Repaint] = []) -> Text {
  claim every line in printed_lines(design, repaints) {
    result.bytes.parts('\n').has(printf.replace_control_chars(line))
  }

  printed_lines(design, repaints).map(line => printf.replace_control_chars(line)).join("\n")
}

// Whether these lines say what was chosen at the conflict, and name each bead that it changes.
spec fn tells_of(lines: [Text], design: Design, conflict: Conflict) -> Bool {
  lines.has("  {wording.choice(design, conflict)}") and every demand in conflict.changed {
    lines.has("    changes {wording.describe(design, demand)}")
  }
}

fn printed_lines(design: Design, repaints: [Repaint]) -> List<Text> {
  claim every conflict in design.conflicts { tells_of(result, design, conflict) }
  claim every line in wording.summary(design, repaints) { result.has("  {line}") }

  [design.motif.title]
    + indented(wording.summary(design, repaints))
    + table_lines("Sequences", wording.sequences(design))
    + table_lines("Lengths that close", wording.lengths(design.first()))
    + choice_lines(design)
    + checklist_lines(design)
    + set_lines(design)
}

fn choice_lines(design: Design) -> List<Text> {
  claim every conflict in design.conflicts { tells_of(result, design, conflict) }

  if design.conflicts.is_empty() { return [] }
  ["", "Choices"] + design.conflicts.flat_map(conflict => conflict_lines(design, conflict))
}

fn conflict_lines(design: Design, conflict: Conflict) -> List<Text> {
  claim tells_of(result, design, conflict)

  indented([wording.choice(design, conflict)] + indented(wording.sides(design, conflict)))
}

fn checklist_lines(design: Design) -> List<Text> {
  checklist = design.first().bracelet.checklist()
  var lines: List<Text> = ["", wording.checklist_heading(checklist)]
  for run in checklist.runs {
    lines.push("  [ ] {run.count} {design.motif.name_of(run.color)}")
  }

  lines + supply_lines("Beads needed", wording.supplies(design.motif, checklist))
}

fn set_lines(design: Design) -> List<Text> {
  if not design.is_set() { return [] }
  table_lines("Sizes", wording.sizes(design))
    + supply_lines("Beads for the set", wording.set_supplies(design))
}

fn supply_lines(heading: Str, supplies: [(ColorId, Text)]) -> List<Text> {
  ["", heading] + indented(supplies.map(((_, line)) => line))
}

fn table_lines(heading: Str, comparison: Comparison) -> List<Text> {
  var rows: List<List<Text>> = [[""] + comparison.headings]
  for index, row in comparison.rows {
    rows.push([if index == comparison.chosen { ">" } else { "" }] + row)
  }

  alignments = List.filled(rows[0].size, unicode.Align.right)
  ["", heading] + indented(unicode.format_table(rows, alignments).lines().map(line => copy line))
}

fn indented(lines: [Text]) -> List<Text> { lines.map(line => "  {line}") }
