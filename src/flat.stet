// The flat view: the whole rope, cut open along its length.
import markup
import ./bracelet { Bracelet }
import ./figure { Figure, bead, label, px }
import ./rope { Rope, Spot }

// The distances between neighboring beads and rounds, in pixels.
pub const bead_pitch = 15.0
pub const round_pitch = 13.0

// Pale beads continue the pattern past the cut edges, and past both ends as the join does.
const pale_columns = 4
const pale_rounds = 5

const numbers_width = 30.0

pub fn view(rope: Rope, bracelet: Bracelet) -> Figure {
  beads = bracelet.beads()
  columns = rope.half_beads_per_round()
  spots = List.filled_by(beads.size, at => rope.spot(at))
  last_round = spots[beads.size - 1].round

  var solid = List<Html>()
  for at, color in beads {
    (x, y) = center(spots[at], last_round)
    solid.push(bead(color, x, y, bead_pitch / 2.0))
  }

  var pale = List<Html>()
  for round in -pale_rounds..=last_round + pale_rounds {
    for column in -pale_columns..columns + pale_columns {
      spot = Spot { round, column }
      at = rope.bead_at(spot) else continue
      if 0 <= at < beads.size and spots[at] == spot { continue }
      (x, y) = center(spot, last_round)
      pale.push(bead(beads[at.floor_mod(beads.size)], x, y, bead_pitch / 2.0))
    }
  }

  (right, bottom) = center(Spot { round: -pale_rounds, column: columns + pale_columns }, last_round)
  Figure {
    width: right,
    height: bottom + bead_pitch / 2.0,
    body: """
      <g opacity='0.3'>{pale}</g>
      {backing(spots, last_round)}
      <g id='flat'>{solid}</g>
      {round_numbers(last_round)}
      """,
  }
}

fn center(spot: Spot, last_round: Int) -> (F64, F64) {
  x = numbers_width + F64(spot.column + pale_columns + 1) * bead_pitch / 2.0
  (x, round_y(spot.round, last_round))
}

pub fn round_y(round: Int, last_round: Int) -> F64 {
  bead_pitch / 2.0 + F64(last_round + pale_rounds - round) * round_pitch
}

// A dark ground behind the real beads, without which white ones would look like pale ones.
fn backing(spots: [Spot], last_round: Int) -> Html {
  var lines = List<Html>()
  for round in spots.chunks_by(spot => spot.round) {
    (from, y) = center(round[0], last_round)
    (to, _) = center(round[round.size - 1], last_round)
    lines.push("<line x1='{px(from)}' y1='{px(y)}' x2='{px(to)}' y2='{px(y)}'/>")
  }

  "<g stroke='#6f655b' stroke-width='{px(bead_pitch + 2.5)}' stroke-linecap='round'>{lines}</g>"
}

fn round_numbers(last_round: Int) -> List<Html> {
  var numbers = List<Html>()
  for round in 0..=last_round {
    is_tenth = (round + 1) % 10 == 0
    if round == 0 or round == last_round or is_tenth {
      y = round_y(round, last_round)
      words = if round == last_round { "join" } else { "{round + 1}" }
      numbers.push(label(words, :note, numbers_width - 6.0, y + 4.0, anchor: "end"))
    }
  }

  numbers
}
