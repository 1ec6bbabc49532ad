import printf
import unicode

const palette = "w = white\nr = #c00 Poppy red\n"

fn complaint(text: Str) -> Text {
  _ = parse(text) catch e { return e.message() }
  "accepted"
}

test "reads the title, the palette and the beads" {
  motif = parse("# A comment\ntitle = Poppies\n{palette}\nw . R\n r\n")
  expect motif.title == "Poppies"
  expect motif.palette.map(paint => paint.name) == ["white", "Poppy red"]
  expect motif.palette[1].color == colors.rgb(204, 0, 0)
  expect motif.beads == [
    Painted { row: 0, column: 0, place: 0, color: 0, is_pinned: false },
    Painted { row: 0, column: 4, place: 2, color: 1, is_pinned: true },
    Painted { row: 1, column: 1, place: 0, color: 1, is_pinned: false },
  ]
  expect motif.beads[1].address() == "row 1 bead 3"
}

test "reads a CSS color that has spaces in it" {
  motif = parse("r = rgb(204, 0, 0) poppy (matte)\nb = hsl(240 100% 50%)\nr b")
  expect motif.palette.map(paint => paint.color) == [colors.rgb(204, 0, 0), colors.rgb(0, 0, 255)]
  expect motif.palette.map(paint => paint.name) == ["poppy (matte)", "hsl(240 100% 50%)"]
}

fn spellings(red: u8, green: u8, blue: u8) -> List<Text> {
  [
    "#{red.hex(2)}{green.hex(2)}{blue.hex(2)}",
    "rgb({red},{green},{blue})",
    "rgb({red}, {green}, {blue})",
    "RGB( {red} {green} {blue} )",
    "rgba({red}, {green}, {blue}, 1)",
    "rgb({red} {green} {blue} / 100%)",
    "color(srgb {F64(red) / 255.0} {F64(green) / 255.0} {F64(blue) / 255.0})",
  ]
}

test "a color is read however CSS spells it, and the rest of the line is its name" (
  red: u8,
  green: u8,
  blue: u8,
) {
  for css in spellings(red, green, blue) {
    for name in ["", "poppy", "poppy red (11/0)", "(matte) #402"] {
      paint = parse("a = {css} {name}\na").palette[0]
      expect paint.color == colors.rgb(red, green, blue)
      expect paint.name == if name.is_empty() { css } else { name }
    }
  }
}

// Most of these begin with the name of another color.
table CssName          | hex: Str {
  red                  | "#ff0000"
  yellowgreen          | "#9acd32"
  greenyellow          | "#adff2f"
  orangered            | "#ff4500"
  blueviolet           | "#8a2be2"
  aquamarine           | "#7fffd4"
  whitesmoke           | "#f5f5f5"
  lightgoldenrodyellow | "#fafad2"
}

test "a CSS name is that color and its whole name, however it's spaced or capitalized" (
  css: CssName,
  spaced: List<u8>,
  capitals: List<u8>,
) {
  var words = ""
  for at in 0..css.name.size {
    if at > 0 and spaced.any(it => Int(it) % css.name.size == at) { words.add(" ") }
    is_capital = capitals.any(it => Int(it) % css.name.size == at)
    letter = css.name[at..at + 1]
    words.add(if is_capital { letter.upper_ascii() } else { copy letter })
  }

  for space in [" ", " \t", "\u{a0}"] {
    paint = parse("a = {words.replace(" ", space)}\na").palette[0]
    expect paint.color == colors.parse(css.hex) and paint.name == words
  }
}

test "words that run together into a color's number are still a color and its name" (digits: u32) {
  hex = digits.hex(8)
  (css, name) = ("#{hex[..3]}", hex[3..each(4, 6, 8)])
  paint = parse("a = {css} {name}\na").palette[0]
  expect paint.color == colors.parse(css) and paint.name == name
}

test "unless all the words spell a CSS name, the first is the color" {
  (css, name) = each(("navy", "blue"), ("yellow", "green matte"), ("#c00", "yellow green"))
  paint = parse("a = {css} {name}\na").palette[0]
  expect paint.color == colors.parse(css) and paint.name == name
}

// Every letter has a color, and the palette runs from z to a.
const alphabet = "zyxwvutsrqponmlkjihgfedcba"

fn whole_palette() -> Text {
  alphabet.char_list().map(letter => "{letter} = red shade {letter}\n").join("")
}

test "every capital letter is a pin, and no small one is" {
  motif = parse(
    "{whole_palette()}{"{alphabet}{alphabet.upper_ascii()}".char_list().map(it => "{it}").join(" ")}"
  )
  expect motif.beads.map(bead => (Int(bead.color), bead.is_pinned))
    == List.filled_by(52, at => (at % 26, at >= 26))
}

type Letter = Int where 0 <= it < 26
type Cell = dot | plain(Letter) | pinned(Letter)
type Margin = Int where 0 <= it <= 3

test "every bead is read where it's painted, with its color and its pin" (
  rows: List<(Margin, List<Cell>)>,
) {
  var text = whole_palette(), expected = List<Painted>()
  for row, (margin, cells) in rows {
    // Each row starts with a dot, since a blank line isn't a row.
    indent = 2 * margin + row % 2
    text.add("{" ".repeat(indent)}.")
    for index, cell in cells {
      (:plain(color) | :pinned(color)) = cell else {
        text.add(" .")
        continue
      }

      (place, is_pinned, letter) = (index + 1, cell is :pinned(_), alphabet[color..color + 1])
      text.add(" {if is_pinned { letter.upper_ascii() } else { copy letter }}")
      expected.push(Painted { row, column: indent + 2 * place, place, color, is_pinned })
    }

    text.add("\n")
  }

  if expected.is_empty() {
    expect complaint(text) == "no beads are painted"
  } else {
    expect parse(text).beads == expected
  }
}

test "reads a file that was saved on Windows" {
  expect parse("\u{feff}w = white\r\nw w\r\n w\r\n").beads.size == 3
}

test "a row of dots is a row, and a blank line isn't" {
  expect parse("{palette}w\n\n .\nr").beads.map(bead => bead.row) == [0, 2]
}

test "says where each mistake is" {
  expect complaint("{palette}. .") == "no beads are painted"
  expect complaint("{palette}w = pink") == "line 3: w already has a color"
  expect complaint("{palette}i = ivory white") == "line 3: another color is already called white"
  expect complaint("{palette}w\tw") == "line 3: column 2 should hold a letter, a dot or a space"
  expect complaint("{palette}w B").starts_with("line 3: b has no color")
  expect complaint("{palette}wr").starts_with("line 3: the bead in column 2 is out of step")
  expect complaint("{palette}w r\nw r").starts_with("line 4: the bead in column 1 is out of step")
  expect complaint(each("W = red", "ww = red", "w =", "= red")).starts_with("line 1: expected")
  expect complaint(each("w = sky", "w = transparent")).contains("isn't a solid color")
  expect complaint(each("w = sky blue matte", "w = trans parent")).contains("isn't a solid color")
  expect complaint(each("w = rgb(1 2 3 / 50%)", "w = rgb(1, 2, 3")).contains("isn't a solid color")
}

test "two names that would be printed alike are one name" {
  (first, second) = each(("jet\u{1}", "jet\u{2}"), ("ros\u{e9}", "rose\u{301}"))
  expect complaint("a = red {first}\nb = blue {second}\na b")
    == "line 2: another color is already called {second}"
  expect complaint("a = red rose\nb = blue ros\u{e9}\nc = pink Rose\na b c") == "accepted"
}

test "spaces and invisible marks don't tell two names apart" {
  second = each("sky  blue", "sky\u{a0}blue", "sky blue\u{200b}")
  expect complaint("a = red sky blue\nb = blue {second}\na b")
    .starts_with("line 2: another color is already called sky blue")
}

test "a color is never left with a name that can't be seen" {
  expect parse("a = red {each("\u{a0}", "\u{200b}")}\na").palette[0].name == "red"
}

// Something that may be typed in a name, and what a reader sees of it.
table Piece        | typed: Str | seen: Str {
  letter           | "e"        | "e"
  accented         | "\u{e9}"   | "\u{e9}"
  with_accent      | "e\u{301}" | "\u{e9}"
  space            | " "        | " "
  tab              | "\t"       | " "
  no_break_space   | "\u{a0}"   | " "
  wide_space       | "\u{3000}" | " "
  zero_width_space | "\u{200b}" | ""
  soft_hyphen      | "\u{ad}"   | ""
  joiner           | "\u{2060}" | ""
}

fn typed(name: [Piece]) -> Text { name.map(piece => piece.typed).join("") }

fn seen_words(name: [Piece]) -> Text {
  name.map(piece => piece.seen).join("").words().list().join(" ")
}

type Name = List<Piece> where it.size <= 4

test "two colors are accepted just when a reader can tell their names apart" (
  first: Name,
  second: Name,
) {
  // A color that has no name to see goes by what it is, which is red for both of these.
  source = "a = red {typed(first)}\nb = red {typed(second)}\na b"
  if seen_words(first) == seen_words(second) {
    expect complaint(source).starts_with("line 2: another color is already called")
    return
  }

  for index, paint in parse(source).palette {
    seen = seen_words(if index == 0 { first } else { second })
    shown =
      unicode.nfc(paint.name).replace("\u{200b}", "").replace("\u{ad}", "").replace("\u{2060}", "")
    expect shown.words().list().join(" ") == if seen.is_empty() { "red" } else { seen }
    expect printf.replace_control_chars(paint.name) == paint.name
  }
}

test "no character that Unicode leaves blank is a name, or tells two names apart" {
  for code in 0..=0x10ffff {
    blank = Char.of(u32(code)) else continue
    is_blank = blank.is_space() or unicode.is_default_ignorable(blank) or blank == '\u{2800}'
    if not is_blank { continue }

    expect parse("t = teal {blank}\nt").palette[0].name == "teal"
    expect complaint("a = #c00 red\nb = #e33 red{blank}\na b")
      .starts_with("line 2: another color is already called red")
  }
}

const direction_marks =
  "\u{61c}\u{200e}\u{200f}\u{202a}\u{202b}\u{202c}\u{202d}\u{202e}\u{2066}\u{2067}\u{2068}\u{2069}"

test "anywhere after an =, a direction mark is nothing, and a blank Braille pattern is a space" {
  (key, value) = each(
    ("title", " Sea glass "),
    ("a", " yellow green "),
    ("a", " #c00 poppy red "),
    ("a", " rgb(1, 2, 3) "),
  )

  plain = parse("w = white\n{key} ={value}\nw")
  expect parse("w = white\n{key} ={value.replace(" ", "\u{2800}")}\nw") == plain
  for mark in direction_marks.chars {
    for at in 0..=value.size {
      expect parse("w = white\n{key} ={value[..at]}{mark}{value[at..]}\nw") == plain
    }
  }
}

test "other invisible characters stay, even after the words of a CSS name" {
  persian = "\u{642}\u{647}\u{648}\u{647}\u{200c}\u{627}\u{6cc}"
  expect parse("a = brown {persian}\na").palette[0].name == persian

  paint = parse("a = yellow green\u{200b}\na").palette[0]
  expect paint.color == colors.parse("yellow") and paint.name == "green\u{200b}"
}

test "a damaged file is refused, or has only colors from its palette" (at: u16, mark: Char) {
  text = "title = x\n{palette}w . R\n r w\n"
  cut = Int(at) % text.size
  motif = parse("{text[..cut]}{mark}{text[cut + 1..]}") catch _ { return }
  expect motif.beads.all(bead => bead.color < motif.palette.size)
}
