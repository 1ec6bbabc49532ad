// The spiral: where each bead of the string sits on the tube.
//
// Beads are counted from 0, at the bottom of the rope. The string makes one turn in `around` and a
// half beads, so bead i touches beads i ± 1, i ± around and i ± (around + 1).
import ./motif { Motif, Painted, is_in_step }

// Fewer than three beads don't make a tube.
pub type Around = Int where 3 <= it <= 100

// The way that the maker works, as she looks down into the tube.
pub type Direction = counterclockwise | clockwise

pub data Rope { around: Around, direction: Direction = :counterclockwise }

// A painted bead, and the bead of the string that it lands on.
pub data Demand { at: Size, bead: Painted }

// A place on the tube once it's cut open and laid flat. `column` is in half beads from the left.
pub data Spot { round: Int, column: Int }

pub fn Rope.half_beads_per_round(self) -> Int { 2 * @around + 1 }

pub fn Rope.spot(self, at: Size) -> Spot {
  width = @half_beads_per_round()
  Spot { round: 2 * at / width, column: @facing(2 * at % width, width - 1) }
}

// The spot may be past an edge or an end of the flat view. Returns none if it's between two beads.
pub fn Rope.bead_at(self, spot: Spot) -> Int? {
  width = @half_beads_per_round()
  half_beads = spot.round * width + @facing(spot.column, width - 1)
  if half_beads % 2 == 0 { half_beads / 2 } else { none }
}

// Seen from outside, the string climbs to the right if it's worked counterclockwise. This converts
// between columns counted from the left and columns counted along the string.
fn Rope.facing(self, column: Int, last_column: Int) -> Int {
  match @direction {
    :counterclockwise => column
    :clockwise => last_column - column
  }
}

// Whether b lands where it's painted, as seen from a. A row up is `around` and a half beads further
// along the string, and a column to the right is half a bead further, or back if it's clockwise.
pub spec fn lands_as_painted(rope: Rope, a: Demand, b: Demand) -> Bool {
  (up, right) = (a.bead.row - b.bead.row, b.bead.column - a.bead.column)
  forward = if rope.direction == :clockwise { -right } else { right }
  2 * (b.at - a.at) == up * (2 * rope.around + 1) + forward
}

// A motif that's wider than the rope goes on around it, so two beads may land on the same one.
pub fn Rope.wrap(self, motif: Motif) -> List<Demand> {
  // Every painted bead lands somewhere, with its color and its pin.
  claim result.size == motif.beads.size
  claim every i, demand in result { demand.bead == motif.beads[i] }

  // The motif keeps its shape: it isn't sheared, mirrored or upside down.
  claim if is_in_step(motif.beads) {
    every a in result {
      every b in result { lands_as_painted(self, a, b) }
    }
  }

  columns = motif.beads.map(bead => bead.column)
  left = columns.min() else return []
  right = columns.max() else return []
  bottom = motif.beads.map(bead => bead.row).max() else return []

  motif.beads.map(bead => {
    round = bottom - bead.row
    column = @facing(bead.column - left, right - left)

    // If the bottom row is the indented kind, the whole motif starts one round up.
    lift = (round + column) % 2
    Demand { at: ((round + lift) * @half_beads_per_round() + column) / 2, bead }
  })
}

// The flat view keeps that shape too. If it shows one bead at some spot, it has each other bead as
// many rounds up and columns across as it was painted.
pub proof fn is_drawn_as_painted(rope: Rope, a: Demand, b: Demand, from: Spot, to: Spot) {
  require lands_as_painted(rope, a, b), from == rope.spot(a.at)
  require to.round - from.round == a.bead.row - b.bead.row
  require to.column - from.column == b.bead.column - a.bead.column
  claim rope.bead_at(to) is some(at) and at == b.at
}
