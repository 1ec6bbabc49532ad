// Puts a design into the words that the report and the sheet share.
import ./bracelet { Checklist }
import ./design { Design, Member }
import ./distance { in_exact_millimeters, in_inches, in_millimeters }
import ./fit { Closure }
import ./motif { ColorId, Motif }
import ./notices
import ./repaint { Repaint }
import ./rope { Demand }
import ./search { Candidate }
import ./sequence { Conflict }

// The number of other sequences or lengths to show on each side of the chosen one.
const neighbors = 3

// A short sequence may have hundreds of beads that agree at one position.
const named_keepers = 3

// A table of options, of which one was chosen.
pub data Comparison { headings: List<Text>, rows: List<List<Text>>, chosen: Size }

pub fn summary(design: Design, repaints: [Repaint]) -> List<Text> {
  claim every notice in notices.find(design, repaints) { result.has(notice.line(design.motif)) }

  size_lines(design.first())
    + [changes_line(design)]
    + notices.find(design, repaints).map(notice => notice.line(design.motif))
}

fn size_lines(member: Member) -> List<Text> {
  (bracelet, size, closure) = (member.bracelet, member.fit, member.closure())
  [
    "{bracelet.repeats.with_noun("repeat")} of {bracelet.sequence.size.with_noun("bead")}, "
      + "{bracelet.bead_count().with_commas()} in all, {size.rope.around} around, "
      + "worked {size.rope.direction.name}",
    "For beads {in_exact_millimeters(size.bead_width)} wide, "
      + "in rounds {in_exact_millimeters(size.round_height)} high",
    "{in_millimeters(closure.inside)} ({in_inches(closure.inside)}) inside, "
      + "for a wrist of {in_millimeters(size.wrist)} with {in_millimeters(size.ease)} of ease",
    "The rope is {in_millimeters(size.rope_length(bracelet.bead_count()))} long, and closes with "
      + if closure.twist == 0 { "no twist" } else { "a twist of about {closure.twist}°" },
  ]
}

fn changes_line(design: Design) -> Text {
  pins = design.demands.count(demand => demand.bead.is_pinned)
  "{design.changes()} of {design.demands.size.with_noun("painted bead")} changed"
    + if pins == 0 { "" } else { ", {pins.with_noun("pin")} kept" }
}

// A row gives the first size's inside, but only if that sequence fits every size.
pub fn sequences(design: Design) -> Comparison {
  length = design.sequence().size
  shorter = design.candidates.filter(candidate => candidate.length < length).last_items(neighbors)
  longer = design.candidates.filter(candidate => candidate.length > length).first_items(neighbors)
  inside = in_millimeters(design.first().closure().inside)
  chosen: List<Text> = ["{length}", "{design.changes()}", inside]
  Comparison {
    headings: ["beads", "changes", "inside"],
    rows: shorter.map(candidate => sequence_row(design, candidate))
      + [chosen]
      + longer.map(candidate => sequence_row(design, candidate)),
    chosen: shorter.size,
  }
}

fn sequence_row(design: Design, candidate: Candidate) -> List<Text> {
  ["{candidate.length}", "{candidate.changes}", inside_cell(design, candidate)]
}

fn inside_cell(design: Design, candidate: Candidate) -> Text {
  if candidate.fits {
    return in_millimeters(design.first().fit.closures(candidate.length)[0].inside)
  }

  misses_a_size = design.members.any(member => member.fit.right_sized(candidate.length).is_empty())
  if misses_a_size { "doesn't fit" } else { "twisted" }
}

pub fn lengths(member: Member) -> Comparison {
  (length, chosen) = (member.bracelet.sequence.size, member.closure())
  all = (member.fit.right_sized(length) + member.fit.near_misses(length)).sorted_by(
    it => it.repeats
  )
  shorter = all.filter(closure => closure.repeats < chosen.repeats).last_items(neighbors)
  longer = all.filter(closure => closure.repeats > chosen.repeats).first_items(neighbors)
  Comparison {
    headings: ["repeats", "beads", "inside", "twist", "fit"],
    rows: (shorter + [chosen] + longer).map(closure => length_row(member, closure)),
    chosen: shorter.size,
  }
}

fn length_row(member: Member, closure: Closure) -> List<Text> {
  verdict = if member.fit.accepts_size(closure.inside) {
    if member.fit.accepts_twist(closure.twist) { "fits" } else { "twisted" }
  } else if closure.inside < member.fit.target() {
    "tight"
  } else {
    "loose"
  }

  [
    "{closure.repeats}",
    (closure.repeats * member.bracelet.sequence.size).with_commas(),
    in_millimeters(closure.inside),
    "{closure.twist}°",
    verdict,
  ]
}

// The first size is marked, since it's the one that all the rest describes.
pub fn sizes(design: Design) -> Comparison {
  Comparison {
    headings: ["wrist", "repeats", "beads", "inside", "twist"],
    rows: design.members.map(member => size_row(member)),
    chosen: 0,
  }
}

fn size_row(member: Member) -> List<Text> {
  closure = member.closure()
  [
    in_millimeters(member.fit.wrist),
    "{closure.repeats}",
    member.bracelet.bead_count().with_commas(),
    in_millimeters(closure.inside),
    "{closure.twist}°",
  ]
}

// Each color that's used, with a line that says how many beads the checklist takes of it.
pub fn supplies(painting: Motif, checklist: Checklist) -> List<(ColorId, Text)> {
  var lines = List<(ColorId, Text)>()
  for color, paint in painting.palette {
    total = checklist.total(color)
    if total > 0 { lines.push((color, "{total.with_commas()} {paint.name}")) }
  }

  lines
}

// Each color that's used, with a line that adds up what the sizes take of it.
pub fn set_supplies(design: Design) -> List<(ColorId, Text)> {
  checklists = design.members.map(member => member.bracelet.checklist())
  var lines = List<(ColorId, Text)>()
  for color, paint in design.motif.palette {
    counts = checklists.map(checklist => checklist.total(color))
    total = counts.sum()
    if total == 0 { continue }
    terms = counts.map(count => count.with_commas()).join(" + ")
    lines.push((color, "{terms} = {total.with_commas()} {paint.name}"))
  }

  lines
}

// What was chosen at a conflict, and why.
pub fn choice(design: Design, conflict: Conflict) -> Text {
  rival_votes =
    conflict.changed.group_by(demand => demand.bead.color).values().map(demands => demands.size)
  reason = if conflict.kept.any(demand => demand.bead.is_pinned) {
    "it's pinned"
  } else if rival_votes.has(conflict.kept.size) {
    "it ties, and is listed later"
  } else {
    "more beads want it"
  }

  "Position {conflict.position + 1} is {design.motif.name_of(conflict.chosen)}, because {reason}"
}

// A line for each bead that a conflict changes, after a few of those that it keeps.
pub fn sides(design: Design, conflict: Conflict) -> List<Text> {
  claim every demand in conflict.changed { result.has("changes {describe(design, demand)}") }

  pins_first = conflict.kept.sorted_by(demand => not demand.bead.is_pinned)
  var lines =
    pins_first.first_items(named_keepers).map(demand => "keeps {describe(design, demand)}")
  unnamed = conflict.kept.size - lines.size
  if unnamed > 0 { lines.push("keeps {unnamed.with_commas()} more like those") }
  lines + conflict.changed.map(demand => "changes {describe(design, demand)}")
}

pub fn describe(design: Design, demand: Demand) -> Text {
  how = if demand.bead.is_pinned { "pinned" } else { "painted" }
  "{demand.bead.address()}, {how} {design.motif.name_of(demand.bead.color)}"
}

pub fn checklist_heading(checklist: Checklist) -> Text {
  "String this {checklist.repeats.with_noun("time")}"
}
