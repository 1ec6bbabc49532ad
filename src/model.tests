// Paintings for tests to generate, and slow models of what should become of them. The models are
// written from NOTES.md, and call none of the program's code.

pub const color_names: List<Text> = ["white", "red", "blue"]

pub table Mark | letter: Str | color: Int? | is_pinned: Bool {
  a            | "a"         | 0           | false
  b            | "b"         | 1           | false
  c            | "c"         | 2           | false
  pinned_a     | "A"         | 0           | true
  pinned_b     | "B"         | 1           | true
  blank        | "."         | none        | false
}

pub type Marks = List<Mark> where it.size <= 30
pub type Narrow = Int where 3 <= it <= 5

// A painted bead, and the bead of the string that it lands on.
pub data Bead { at: Int, color: Int, is_pinned: Bool, address: Text }

// The text of a motif, and its beads in the order that they're read.
pub data Painting { source: Text, beads: List<Bead> }

// Paints a white bead and then the marks in rows of five, from the bottom up, for a rope that's
// worked counterclockwise. The rows overlap themselves on the narrower ropes.
pub fn paint(marks: [Mark], around: Int) -> Painting {
  all: List<Mark> = [Mark.a] + marks
  rows = all.chunks(5).map(row => copy row)
  var source = "a = white\nb = red\nc = blue\n", beads = List<Bead>()
  for round, row in reverse rows {
    source.add("{" ".repeat(round % 2)}{row.map(mark => mark.letter).join(" ")}\n")
    for place, mark in row {
      beads.push(Bead {
        at: round * around + (round + 1) / 2 + place,
        color: mark.color else continue,
        is_pinned: mark.is_pinned,
        address: "row {rows.size - round} bead {place + 1}",
      })
    }
  }

  Painting { source, beads }
}

// The fewest changes in a sequence of this length, counted one position at a time. Returns none if
// no such sequence keeps the pins.
pub fn Painting.fewest_changes(self, length: Int) -> Int? {
  var total = 0
  for position in 0..length {
    here = @beads.filter(bead => bead.at % length == position)
    allowed = [0, 1, 2].filter(color => here.all(bead => not bead.is_pinned or bead.color == color))
    total += try allowed.map(color => here.count(bead => bead.color != color)).min()
  }

  total
}

// The sequence of this length. At each position a pin wins, then the color that most beads want,
// and then the one that's listed later. A position that no bead lands on is the background.
pub fn Painting.settle(self, length: Int) -> List<Int> {
  List.filled_by(length, position => {
    here = @beads.filter(bead => bead.at % length == position)
    winner = here.max_by(bead => {
      (bead.is_pinned, here.count(other => other.color == bead.color), bead.color)
    })

    winner?.color else 0
  })
}

// The colors that are painted, but of which no bead is kept if she strings this for one repeat.
pub fn Painting.lost_colors(self, repeat: [Int]) -> List<Int> {
  [0, 1, 2].filter(color => {
    painted = @beads.filter(bead => bead.color == color)
    not painted.is_empty() and painted.all(bead => repeat[bead.at % repeat.size] != color)
  })
}

// The lines that the summary has to end with.
pub fn Painting.losses(self, repeat: [Int]) -> List<Text> {
  @lost_colors(repeat).map(color => "Every bead painted {color_names[color]} has changed")
}

// A position at which painted beads want different colors, and the lines that tell the maker so.
pub data Choice { chosen: Int, lines: List<Text> }

// What the maker has to be shown, if this is what she strings for one repeat.
pub fn Painting.choices(self, repeat: [Int]) -> List<Choice> {
  var choices = List<Choice>()
  for position, chosen in repeat {
    here = @beads.filter(bead => bead.at % repeat.size == position)
    if here.all(bead => bead.color == here[0].color) { continue }

    pins = here.filter(bead => bead.is_pinned)
    kept = pins + here.filter(bead => bead.color == chosen and not bead.is_pinned)
    is_tie = [0, 1, 2].count(color => here.count(bead => bead.color == color) == kept.size) > 1
    reason = if not pins.is_empty() {
      "it's pinned"
    } else if is_tie {
      "it ties, and is listed later"
    } else {
      "more beads want it"
    }

    var lines: List<Text> = ["Position {position + 1} is {color_names[chosen]}, because {reason}"]
    for bead in kept.first_items(3) { lines.push("keeps {bead.description()}") }
    if kept.size > 3 { lines.push("keeps {kept.size - 3} more like those") }
    for bead in here {
      if bead.color != chosen { lines.push("changes {bead.description()}") }
    }

    choices.push(Choice { chosen, lines })
  }

  choices
}

fn Bead.description(self) -> Text {
  "{@address}, {if @is_pinned { "pinned" } else { "painted" }} {color_names[@color]}"
}

// The degrees that this many beads stop short of a whole turn, or go past one.
pub fn twist(bead_count: Int, around: Int) -> Int {
  turns = F64(bead_count) / (F64(around) + 0.5)
  ((turns - turns.round()).abs() * 360.0 + 0.001).floor().to_int() else panic("it's not a number")
}

// A line for each color on the thread, with the number to buy.
pub fn supplies(thread: [Int]) -> List<Text> {
  [0, 1, 2]
    .filter(color => thread.has(color))
    .map(color => "{thread.count(bead => bead == color).with_commas()} {color_names[color]}")
}

// At five around, a sequence of seven has four conflicts in this painting.
pub const busy: List<Mark> = [:b, :c, :a, :c, :pinned_b, :b, :a, :c, :c, :a, :blank, :b, :c, :a, :b]

// A line for each color on the threads, with the number on each and their sum.
pub fn set_supplies(threads: [List<Int>]) -> List<Text> {
  all = threads.flat_map(thread => thread)
  [0, 1, 2].filter(color => all.has(color)).map(color => {
    terms = threads.map(thread => thread.count(bead => bead == color).with_commas())
    "{terms.join(" + ")} = {all.count(bead => bead == color).with_commas()} {color_names[color]}"
  })
}
