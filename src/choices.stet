// Shows what became of the motif: the painting beside the beads that are strung, and each choice.
import markup
import ./design { Design }
import ./figure { Figure, bead, beside, px, section, stack, swatch, text }
import ./motif { ColorId }
import ./rope { Demand }
import ./sequence { Conflict }
import ./wording

const bead_radius = 13.0
const row_pitch = 22.5

pub fn before_and_after(design: Design, room: F64) -> Figure {
  colors = design.sequence()
  painted = motif_view(design, "painted", demand => demand.bead.color)
  strung = motif_view(design, "strung", demand => colors[demand.at % colors.size])
  views = [
    section("As painted", "A diamond marks a pinned bead.", painted),
    section("As strung", "A changed bead shows its position in the sequence.", strung),
  ]

  gap = 36.0
  if 2.0 * painted.width + gap <= room { beside(views, gap) } else { stack(views, gap) }
}

fn motif_view(design: Design, id: Str, color_of: fn(Demand) -> ColorId) -> Figure {
  colors = design.sequence()
  var beads = List<Html>(), marks = List<Html>(), width = 0.0, height = 0.0
  for demand in design.demands {
    x = F64(demand.bead.column + 1) * bead_radius
    y = bead_radius + F64(demand.bead.row) * row_pitch
    color = color_of(demand)
    beads.push(bead(color, x, y, bead_radius))
    if demand.bead.is_pinned { marks.push(pin_mark(x, y)) }
    if sequence.is_changed(demand, colors) { marks.push(change_ring(x, y)) }
    if color != demand.bead.color { marks.push(position_mark(demand.at % colors.size, x, y)) }
    width = max(width, x + bead_radius)
    height = max(height, y + bead_radius)
  }

  Figure { width, height, body: "<g id='{id}'>{beads}</g>{marks}" }
}

// Each mark is both light and dark, so that it shows on a bead of any color.
fn pin_mark(x: F64, y: F64) -> Html {
  """
    <polygon points="0,-5 5,0 0,5 -5,0" transform="translate({px(x)} {px(y)})" fill="#fff" stroke="#000"/>
    """
}

fn change_ring(x: F64, y: F64) -> Html {
  """
    <g transform="translate({px(x)} {px(y)})" fill="none"><circle r="12.5" stroke="#fff" stroke-width="4"/><circle r="12.5" stroke="#e0115f" stroke-width="2"/></g>
    """
}

fn position_mark(position: Int, x: F64, y: F64) -> Html {
  """
    <text x="{px(x)}" y="{px(y + 3.5)}" font-size="10" font-weight="700" text-anchor="middle" stroke="#fff" stroke-width="2.5" stroke-linejoin="round" paint-order="stroke">{position + 1}</text>
    """
}

pub fn list(design: Design) -> Figure {
  section(
    "Choices",
    "These painted beads share a position in the sequence. To keep one, pin it with a capital letter.",
    stack(design.conflicts.map(conflict => entry(design, conflict)), 8.0),
  )
}

fn entry(design: Design, conflict: Conflict) -> Figure {
  sides = wording.sides(design, conflict).map(line => text(line, :note))
  lines = stack([text(wording.choice(design, conflict))] + sides, 0.0)
  beside([swatch(conflict.chosen), lines], 6.0)
}
