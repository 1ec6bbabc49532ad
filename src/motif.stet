// Reads the file in which the maker paints her motif. README.md describes it.
import colors
import ./pasted

// A position in a motif's palette.
pub type ColorId = Size

// The first color in the palette, which also fills whatever isn't painted.
pub const background: ColorId = 0

pub data Paint { letter: Char, name: Text, color: colors.Color }

pub data Painted {
  row: Size,     // From the top, starting at 0.
  column: Size,  // In half beads from the left, so it's even in one row and odd in the next.
  place: Size,   // The number of beads and dots before it in its row.
  color: ColorId,
  is_pinned: Bool,
}

pub data Motif { title: Text, palette: List<Paint>, beads: List<Painted> }

pub type MotifError { pub line_number: Int?, pub problem: Problem }

pub type Problem =
  | bad_setting
  | bad_color(Text)
  | listed_twice(Char)
  | named_twice(Text)
  | not_listed(Char)
  | not_a_bead(column: Int)
  | out_of_step(column: Int)
  | nothing_painted

pub fn MotifError.message(self) -> Text {
  reason = match @problem {
    :bad_setting => "expected `title = ...`, or a small letter and its color, as in `r = red`"
    :bad_color(word) => "\"{word}\" isn't a solid color, such as teal or #1b2a49"
    :listed_twice(letter) => "{letter} already has a color"
    :named_twice(name) => "another color is already called {name}"
    :not_listed(letter) => "{letter} has no color, so add a line such as `{letter} = teal` above"
    :not_a_bead(column) => "column {column} should hold a letter, a dot or a space"
    :out_of_step(column) => "the bead in column {column} is out of step: put one space between "
      + "beads, and shift each row by one space from the row above"
    :nothing_painted => "no beads are painted"
  }

  if @line_number is some(number) { "line {number}: {reason}" } else { reason }
}

pub fn Motif.name_of(self, color: ColorId) -> Text { @palette[color].name }

// Where the maker will find this bead in her painting.
pub fn Painted.address(self) -> Text { "row {@row + 1} bead {@place + 1}" }

// Each row is shifted by half a bead from the one above, as the rounds of a rope are.
pub spec fn is_in_step(beads: [Painted]) -> Bool {
  every a in beads {
    every b in beads { (a.row + a.column) % 2 == (b.row + b.column) % 2 }
  }
}

type Reader {
  motif: Motif = Motif { title: "Bead rope", palette: [], beads: [] },
  row: Size = 0,
  // The parity of row + column, which the first bead sets and every other bead has to share.
  parity: Int? = none,
}
  claim every bead in @motif.beads { @parity == (bead.row + bead.column) % 2 }

pub fn parse(text: Str) -> Motif {
  claim if succeeds { is_in_step(result.beads) }

  var reader = Reader {}
  for index, line in text.trim_prefix("\u{feff}").lines() {
    reader.read_line(line) catch problem { fail MotifError { line_number: index + 1, problem } }
  }

  if reader.motif.beads.is_empty() {
    fail MotifError { line_number: none, problem: :nothing_painted }
  }

  reader.motif
}

fn Reader.read_line(edit self, line: Str) {
  if line.is_blank() or line.trim().starts_with("#") { return }
  match line.cut('=') {
    (key, some(value)) => @read_setting(key.trim(), pasted.cleaned(value))
    (_, none) => @read_row(line.trim_end())
  }
}

fn Reader.read_setting(edit self, key: Str, value: Str) {
  if key == "title" {
    @motif.title = value
    return
  }

  if key.size != 1 or key[0] is not 'a'..='z' { fail Problem.bad_setting }
  letter = Char(key[0])
  if @motif.palette.any(paint => paint.letter == letter) { fail Problem.listed_twice(letter) }

  (css, name) = css_and_name(value) else fail Problem.bad_setting
  color = colors.parse(css) else fail Problem.bad_color(css)
  if color.alpha() != 255 { fail Problem.bad_color(css) }

  // The printed checklist has only the name to tell one color from another.
  if @motif.palette.any(paint => pasted.look_alike(paint.name, name)) {
    fail Problem.named_twice(name)
  }

  @motif.palette.push(Paint { letter, name, color })
}

fn css_and_name(value: Str) -> (Text, Text)? {
  // Only a CSS name may be spelled in several words, so `#c00 310` isn't #c00310.
  joined = value.replace(" ", "")
  if joined.bytes.all(byte => byte.is_letter()) and colors.parse(joined) is not none {
    return (joined, value)
  }

  css = try leading_color(value)
  given = value.trim_prefix(css).trim()
  (css, if pasted.looks_blank(given) { css } else { given })
}

// A CSS color is one word, unless it has parentheses, as in `rgb(204, 0, 0)`.
fn leading_color(value: Str) -> Str? {
  word = try value.words().first()
  if word.has('(') and value.find(')') is some(close) { value[..=close] } else { word }
}

fn Reader.read_row(edit self, line: Str) {
  var place = 0
  for column, mark in line.bytes {
    if mark == ' ' { continue }
    if mark != '.' and not mark.is_letter() { fail Problem.not_a_bead(column + 1) }

    parity = (@row + column) % 2
    if @parity is some(expected) and parity != expected { fail Problem.out_of_step(column + 1) }
    @parity = parity

    if mark != '.' {
      letter = Char(mark.lower_ascii())
      color = @motif.palette.find_where(paint => paint.letter == letter)
        else fail Problem.not_listed(letter)
      @motif.beads.push(Painted { row: @row, column, place, color, is_pinned: mark is 'A'..='Z' })
    }

    place += 1
  }

  @row += 1
}
