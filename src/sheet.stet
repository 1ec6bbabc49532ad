// Lays out the pattern sheet, which is one SVG file.
import markup
import ./bracelet { Checklist, Run }
import ./choices
import ./design { Design, Member }
import ./distance
import ./figure { Figure, beside, label, px, section, stack, swatch, text }
import ./flat
import ./motif { ColorId }
import ./repaint { Repaint }
import ./rounded
import ./wording { Comparison }

// The width that the lists beside the rope try to fill.
const column_width = 620.0

pub fn svg(design: Design, repaints: [Repaint] = []) -> Text {
  (rope, pictured) = (design.first().fit.rope, design.first().bracelet)
  flat_view = section("Flat", "Pale beads show what comes next.", flat.view(rope, pictured))
  tube = section("Rounded", "The front.", rounded.tube(rope, pictured))
  page = stack([header(design, repaints), beside([flat_view, tube, details(design)], 36.0)], 28.0)
  figure.document(design.motif.title, design.motif.palette, page)
}

fn header(design: Design, repaints: [Repaint]) -> Figure {
  var lines: List<Figure> = [text(design.motif.title, :title)]
  if design.is_set() {
    wrist = distance.in_millimeters(design.first().fit.wrist)
    lines.push(text("The pictures and the checklist are for a wrist of {wrist}.", :strong))
  }

  stack(lines + wording.summary(design, repaints).map(line => text(line)), 2.0)
}

fn details(design: Design) -> Figure {
  lengths_note = if design.is_set() {
    "These are for the first size."
  } else {
    "Choose another with --repeats."
  }

  alternatives = [
    section("Sequences", "Choose another with --sequence.", comparison(wording.sequences(design))),
    section("Lengths that close", lengths_note, comparison(wording.lengths(design.first()))),
  ]
  var parts: List<Figure> = [ring(design.first()), checklist(design), supplies(design)]
  if design.is_set() { parts.extend([sizes(design), set_supplies(design)]) }
  parts.extend([beside(alternatives, 36.0), choices.before_and_after(design, column_width)])
  if not design.conflicts.is_empty() { parts.push(choices.list(design)) }
  stack(parts, 28.0)
}

fn comparison(options: Comparison) -> Figure {
  var drawn_columns = List<Figure>()
  for column, heading in options.headings {
    var cells: List<Figure> = [text(heading, :note)]
    for index, row in options.rows {
      cells.push(text(row[column], if index == options.chosen { :strong } else { :plain }))
    }

    drawn_columns.push(stack(cells, 2.0))
  }

  beside(drawn_columns, 14.0)
}

fn ring(member: Member) -> Figure {
  drawn = rounded.ring(member.fit, member.bracelet, column_width)
  section("Closed", "The finished bracelet, with its twist.", drawn)
}

fn checklist(design: Design) -> Figure {
  steps = design.first().bracelet.checklist()
  runs = columns(steps.runs.map(run => step(design, run)))
  named = Figure { ..runs, body: "<g id='checklist'>{runs.body}</g>" }
  section(
    wording.checklist_heading(steps),
    "Go down each column, and tick a numbered box after each repeat.",
    stack([named, repeat_boxes(steps)], 14.0),
  )
}

fn step(design: Design, run: Run) -> Figure {
  tick_box = Figure { width: 14.0, height: 17.0, body: box(0.0, 2.0, 13.0, 13.0) }
  words = text("{run.count} {design.motif.name_of(run.color)}")
  beside([tick_box, swatch(run.color), words], 6.0)
}

fn repeat_boxes(steps: Checklist) -> Figure {
  (per_row, pitch, height) = (20, column_width / 20.0, 22.0)
  var boxes = List<Html>()
  for index in 0..steps.repeats {
    (x, y) = (F64(index % per_row) * pitch, F64(index / per_row) * height)
    boxes.push(box(x, y, pitch - 3.0, height - 3.0))
    boxes.push(label("{index + 1}", :note, x + (pitch - 3.0) / 2.0, y + 13.5, anchor: "middle"))
  }

  Figure {
    width: column_width,
    height: F64(steps.repeats.ceil_div(per_row)) * height,
    body: "<g id='repeats'>{boxes}</g>",
  }
}

fn box(x: F64, y: F64, width: F64, height: F64) -> Html {
  """
    <rect x="{px(x)}" y="{px(y)}" width="{px(width)}" height="{px(height)}" rx="2" fill="#fff" stroke="#9a8f83"/>
    """
}

fn supplies(design: Design) -> Figure {
  lines = with_swatches(wording.supplies(design.motif, design.first().bracelet.checklist()))
  section("Beads needed", "These are exact, so buy a few spares.", columns(lines))
}

fn sizes(design: Design) -> Figure {
  note = "Every size has the same sequence. The one in bold is pictured."
  section("Sizes", note, comparison(wording.sizes(design)))
}

fn set_supplies(design: Design) -> Figure {
  lines = with_swatches(wording.set_supplies(design))
  section("Beads for the set", "The counts are in the order of the sizes.", stack(lines, 4.0))
}

fn with_swatches(lines: [(ColorId, Text)]) -> List<Figure> {
  lines.map(((color, line)) => beside([swatch(color), text(line)], 6.0))
}

// Flows the items down as many columns as there's room for.
fn columns(items: [Figure]) -> Figure {
  gap = 16.0
  widest = items.map(item => item.width).max() else 0.0
  column_count = ((column_width + gap) / (widest + gap)).to_int_clamped(1, 4)
  width = max(widest, (column_width + gap) / F64(column_count) - gap)
  var parts = List<Figure>()
  for chunk in items.chunks(max(items.size.ceil_div(column_count), 1)) {
    parts.push(Figure { ..stack(chunk, 4.0), width })
  }

  beside(parts, gap)
}
