// The rounded views: the rope as a straight tube, and the bracelet as a closed ring.
import markup
import math { tau }
import ./bracelet { Bracelet }
import ./distance
import ./figure { Figure, bead, label, px }
import ./fit { Fit }
import ./flat { bead_pitch, round_pitch }
import ./motif { ColorId }
import ./rope { Rope }

// A bead in space. `depth` runs from -1 at the back of the tube to 1 at its front.
data Placed { color: ColorId, x: F64, y: F64, depth: F64 }

// The tube is drawn to the flat view's scale, so that their rounds line up.
pub fn tube(rope: Rope, bracelet: Bracelet) -> Figure {
  beads = bracelet.beads()
  per_turn = beads_per_turn(rope)
  radius = per_turn * bead_pitch / tau
  middle = radius + bead_pitch / 2.0
  last_round = rope.spot(beads.size - 1).round
  bottom = flat.round_y(0, last_round) + round_pitch / 2.0

  placed = List.filled_by(beads.size, at => {
    turns = F64(at) / per_turn
    (across, depth) = on_tube(rope, turns)
    Placed { color: beads[at], x: middle + radius * across, y: bottom - turns * round_pitch, depth }
  })

  Figure {
    width: 2.0 * middle,
    height: bottom + bead_pitch,
    body: "<g id='tube'>{back_to_front(placed, bead_pitch / 2.0)}</g>",
  }
}

// The ring is drawn to scale, to fill `diameter`. It starts at the top, and runs clockwise.
pub fn ring(size: Fit, bracelet: Bracelet, diameter: F64) -> Figure {
  beads = bracelet.beads()
  per_turn = beads_per_turn(size.rope)

  // Twisting the ends to meet leaves the string with a whole number of turns.
  total_turns = (F64(beads.size) / per_turn).round()

  // These are in bead widths.
  tube_radius = per_turn / tau
  ring_radius = F64(size.rope_length(beads.size)) / F64(size.bead_width) / tau
  scale = diameter / (2.0 * (ring_radius + tube_radius) + 1.0)

  top = 26.0
  (center_x, center_y) = (diameter / 2.0, top + diameter / 2.0)
  placed = List.filled_by(beads.size, at => {
    along = F64(at) / F64(beads.size)
    (across, depth) = on_tube(size.rope, along * total_turns)

    // Going clockwise, the rope's right side is the inside of the ring.
    reach = (ring_radius - tube_radius * across) * scale
    (x, y) = (center_x + reach * (along * tau).sin(), center_y - reach * (along * tau).cos())
    Placed { color: beads[at], x, y, depth }
  })

  inside = "{distance.in_millimeters(size.inside(beads.size))} inside"
  Figure {
    width: diameter,
    height: top + diameter,
    body: """
      <g id='ring'>{back_to_front(placed, scale / 2.0)}</g>
      {label("join", :note, center_x, 10.0, anchor: "middle")}
      <polygon points="-4,14 4,14 0,22" transform="translate({px(center_x)} 0)" fill="#6f655b"/>
      {label(inside, :plain, center_x, center_y + 4.0, anchor: "middle")}
      """,
  }
}

fn beads_per_turn(rope: Rope) -> F64 { F64(rope.half_beads_per_round()) / 2.0 }

// How far to the right and to the front the string is after this many turns, each from -1 to 1.
// It starts at the back, so the middle of the flat view faces the viewer.
fn on_tube(rope: Rope, turns: F64) -> (F64, F64) {
  angle = (turns - 0.5) * tau
  across = match rope.direction {
    :counterclockwise => angle.sin()
    :clockwise => -angle.sin()
  }

  (across, angle.cos())
}

// Nearer beads cover farther ones, and beads darken as they turn away.
fn back_to_front(placed: [Placed], radius: F64) -> List<Html> {
  placed.sorted_by(one => one.depth).map(one => {
    shade = px(0.7 * ((1.0 - one.depth) / 2.0).pow(1.3))
    shaded: Html = """
      {bead(one.color, one.x, one.y, radius)}<circle cx="{px(one.x)}" cy="{px(one.y)}" r="{px(radius)}" fill-opacity="{shade}"/>
      """
    shaded
  })
}
