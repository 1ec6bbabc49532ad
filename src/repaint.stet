// Takes the beads of some colors as painted in others, for --repaint.
import ./motif { ColorId, Motif, Painted }

type Letter = Char where it is 'a'..='z'

pub data Pair { from: Letter, to: Letter }

// One pair, or several with commas between them.
pub data Pairs { list: List<Pair> } where list.size > 0

pub Pairs is Shown {
  fn text(self) -> Text { @list.map(pair => "{pair.from}={pair.to}").join(",") }
}

pub Pairs is FromText {
  misfit = "must be pairs of small letters, such as g=n or g=n,y=b"

  fn read(text: Str) -> Pairs? {
    var list = List<Pair>()
    for part in text.split(',') {
      [from, '=', to] = part.char_list() else return none
      list.push(Pair { from: try Letter.of(from), to: try Letter.of(to) })
    }

    Pairs { list }
  }
}

// What one pair of --repaint did: the beads that it repainted, and the pins that it left alone.
pub data Repaint { from: ColorId, to: ColorId, count: Size, pins_left: Size }

// The motif to plan for, and how its beads have come to differ from those in the file.
pub data Repainted { motif: Motif, repaints: List<Repaint> }

pub type BadPair = not_listed(Char) | to_itself(Char) | first_twice(Char) | from_background(Char)

pub fn BadPair.message(self) -> Text {
  match self {
    :not_listed(letter) => "--repaint names {letter}, which isn't one of the motif's colors"
    :to_itself(letter) => "--repaint has {letter} on both sides of a pair"
    :first_twice(letter) => "--repaint has {letter} first in two pairs"
    :from_background(letter) => "--repaint can't repaint {letter}, which is the background"
  }
}

spec fn listed_at(painting: Motif, letter: Char) -> Int? {
  painting.palette.find_where(paint => paint.letter == letter)
}

spec fn are_good(pairs: [Pair], painting: Motif) -> Bool {
  every at, pair in pairs {
    listed_at(painting, pair.from) is some(from)
      and from != motif.background
      and listed_at(painting, pair.to) is not none
      and pair.from != pair.to
      and every earlier in 0..at { pairs[earlier].from != pair.from }
  }
}

pub fn apply(painting: Motif, pairs: [Pair]) -> Repainted {
  claim succeeds == are_good(pairs, painting)

  // There's a record of each pair, in order.
  claim if succeeds {
    result.repaints.size == pairs.size and every at, repaint in result.repaints {
      listed_at(painting, pairs[at].from) == repaint.from
        and listed_at(painting, pairs[at].to) == repaint.to
    }
  }

  // Nothing changes but the colors of beads, and never that of a pinned one.
  claim if succeeds {
    result.motif.title == painting.title
      and result.motif.palette == painting.palette
      and result.motif.beads.size == painting.beads.size
      and every at, bead in painting.beads {
        result.motif.beads[at] == Painted { ..bead, color: result.motif.beads[at].color }
          and (not bead.is_pinned or result.motif.beads[at] == bead)
      }
  }

  // The pairs apply all at once, so a bead's new color depends only on the one in the file.
  claim if succeeds {
    every repaint in result.repaints {
      every at, bead in painting.beads {
        if bead.color == repaint.from and not bead.is_pinned {
          result.motif.beads[at].color == repaint.to
        }
      }
    }
  }

  // No bead is repainted without a record, and each record counts the beads that really were.
  claim if succeeds {
    every at, bead in painting.beads {
      result.motif.beads[at] == bead or any repaint in result.repaints {
        repaint.from == bead.color and repaint.to == result.motif.beads[at].color
      }
    }
  }

  claim if succeeds {
    every repaint in result.repaints {
      repaint.from != repaint.to
        and repaint.count
          == painting.beads.count(bead => bead.color == repaint.from and not bead.is_pinned)
    }
  }

  var repaints = List<Repaint>()
  for at, pair in pairs {
    if pairs[..at].any(earlier => earlier.from == pair.from) { fail BadPair.first_twice(pair.from) }
    repaints.push(tally(painting, pair))
  }

  beads = painting.beads.map(bead => repainted(bead, repaints))
  Repainted { motif: Motif { ..painting, beads }, repaints }
}

fn tally(painting: Motif, pair: Pair) -> Repaint {
  (from, to) = (color_of(painting, pair.from), color_of(painting, pair.to))
  if from == to { fail BadPair.to_itself(pair.from) }
  if from == motif.background { fail BadPair.from_background(pair.from) }
  Repaint {
    from,
    to,
    count: painting.beads.count(bead => bead.color == from and not bead.is_pinned),
    pins_left: painting.beads.count(bead => bead.color == from and bead.is_pinned),
  }
}

fn color_of(painting: Motif, letter: Char) -> ColorId {
  painting.palette.find_where(paint => paint.letter == letter) else fail BadPair.not_listed(letter)
}

fn repainted(bead: Painted, repaints: [Repaint]) -> Painted {
  if bead.is_pinned { return bead }
  repaint = repaints.first_where(it => it.from == bead.color) else return bead
  Painted { ..bead, color: repaint.to }
}
