// These tests read the finished SVG back, as the maker would.
import math { tau }
import ./design { Wishes }
import ./fit { Fit, Twist }
import ./font
import ./model { Mark, Marks, Narrow }
import ./motif
import ./repaint { Pair }
import ./rope { Direction, Rope }
import ./sample_fits { roomy }
import ./summary_lines { Summary }

fn small_design(
  source: Str,
  rope: Rope,
  wishes: Wishes = Wishes {},
  max_twist: Twist = 180,
) -> Design {
  size = Fit { ..roomy(rope.around), rope, max_twist }
  design.plan(motif.parse(source), [size], wishes)
}

// What's inside the group with this id.
fn group(sheet: Str, id: Str) -> Text { inside_of(sheet, "<g id='{id}'>") }

fn inside_of(sheet: Str, tag: Str) -> Text {
  rest = sheet.cut_text(tag).1 else panic("there's no {tag}")
  var depth = 1
  for at in 0..rest.size {
    if rest.bytes[at..].starts_with("<g") { depth += 1 }
    if rest.bytes[at..].starts_with("</g>") { depth -= 1 }
    if depth == 0 { return rest[..at] }
  }

  panic("{tag} isn't closed")
}

data Drawn { color: Int, x: F64, y: F64 }

fn drawn_beads(markup: Str) -> List<Drawn> {
  markup.split_text("href='#bead").list()[1..].map(tag => {
    place = (tag.cut_text("translate(").1 else panic("no place")).cut(')').0.words().list()
    Drawn {
      color: tag.cut('\'').0.to_int() else panic("no color"),
      x: place[0].to_float() else panic("no x"),
      y: place[1].to_float() else panic("no y"),
    }
  })
}

// The beads that come of following the sheet's checklist.
fn follow_checklist(sheet: Str) -> List<Int> {
  steps = group(sheet, "checklist")
  counts = steps.split_text("text-anchor=\"start\">")
    .list()[1..]
    .map(words => words.cut(' ').0.to_int() else panic("no count"))
  var thread = List<Int>()
  for _ in 0..group(sheet, "repeats").count("<rect") {
    for index, swatch in drawn_beads(steps) { thread.grow_by(counts[index], swatch.color) }
  }

  thread
}

type Letter = a | b | c
type Letters = List<Letter> where 1 <= it.size <= 12
type UpToSevenAround = Int where 3 <= it <= 7

fn source_of(letters: Letters) -> Text {
  "a = white\nb = red\nc = blue\n{letters.map(letter => letter.name).join(" ")}"
}

test "the checklist expands to exactly the beads in the flat view" (
  letters: Letters,
  around: UpToSevenAround,
  direction: Direction,
) {
  sheet = svg(small_design(source_of(letters), Rope { around, direction }))

  // The chart is read from the bottom up, in the direction of work.
  pictured = drawn_beads(group(sheet, "flat"))
    .sorted_by(bead => (-bead.y, if direction == :clockwise { -bead.x } else { bead.x }))
  expect follow_checklist(sheet) == pictured.map(bead => bead.color)
}

test "the rounded views hold the checklist's beads, and no others" (
  letters: Letters,
  around: UpToSevenAround,
  direction: Direction,
) {
  sheet = svg(small_design(source_of(letters), Rope { around, direction }))
  thread = follow_checklist(sheet)

  // The string only ever climbs the tube, and only ever goes clockwise around the ring.
  tube = drawn_beads(group(sheet, "tube")).sorted_by(bead => -bead.y)
  expect tube.map(bead => bead.color) == thread

  expect ring_beads(sheet).map(bead => bead.color) == thread
}

// A bead of the ring, by its angle clockwise from the top and its distance from the center.
data OnRing { color: Int, angle: F64, reach: F64 }

fn ring_beads(sheet: Str) -> List<OnRing> {
  beads = drawn_beads(group(sheet, "ring")).map(bead => {
    (right, up) = (bead.x - column_width / 2.0, 26.0 + column_width / 2.0 - bead.y)
    angle = right.atan2(up)
    OnRing {
      color: bead.color,
      angle: if angle < -0.001 { angle + tau } else { angle },
      reach: (right * right + up * up).sqrt(),
    }
  })

  beads.sorted_by(bead => bead.angle)
}

// Every length that fits, so that the ends meet with all sorts of twist. No two beads in a row are
// alike, so a picture that's one bead out is wrong everywhere.
fn every_length(rope: Rope) -> List<Design> {
  source = "a = white\nb = red\nc = blue\na b c"
  closures = Fit { ..roomy(rope.around), rope }.closures(3)
  expect closures.any(closure => closure.twist > 90)
  closures.map(closure => small_design(source, rope, Wishes {
    length: 3,
    repeats: closure.repeats,
  }))
}

fn whole(number: F64) -> Int {
  expect (number - number.round()).abs() < 0.01
  number.round().to_int() else panic("it's not a number")
}

test "the pale beads carry the pattern on, past the cut edges and across the join" {
  rope = Rope { around: each(3, 4, 7), direction: each(Direction.all) }
  forward = if rope.direction == :clockwise { -1.0 } else { 1.0 }
  for design in every_length(rope) {
    sheet = svg(design)
    thread = follow_checklist(sheet)
    solid = drawn_beads(group(sheet, "flat")).sorted_by(bead => (-bead.y, forward * bead.x))
    pale = drawn_beads(inside_of(sheet, "<g opacity='0.3'>"))

    // A bead's place is in rounds and half beads from the first, and a round is N and a half beads.
    var places = List<(Int, Int)>()
    for bead in solid + pale {
      round = whole((solid[0].y - bead.y) / flat.round_pitch)
      across = whole(forward * (bead.x - solid[0].x) / flat.bead_pitch * 2.0)
      at = whole(F64(round) * (F64(rope.around) + 0.5) + F64(across) / 2.0)
      expect bead.color == thread[at.floor_mod(thread.size)]
      places.push((round, across))
    }

    // No bead covers another, and each real bead is shown with all six of its neighbors.
    taken = Set.of(places)
    expect taken.size == places.size
    for place in places[..solid.size] {
      for step in [(0, -2), (0, 2), (-1, -1), (-1, 1), (1, -1), (1, 1)] {
        expect taken.has((place.0 + step.0, place.1 + step.1))
      }
    }
  }
}

test "the ring's two ends meet, with the twist that the maker is told" {
  rope = Rope { around: each(3, 4, 7), direction: each(Direction.all) }
  for design in every_length(rope) {
    ring = ring_beads(svg(design))
    count = F64(ring.size)
    middle = ring.sum(bead => bead.reach) / count
    swing = ring.map(bead => bead.reach - middle)

    // A string that coils evenly swings in and out as a sine wave does. So each bead's two
    // neighbors add up to the same multiple of its swing, and the join is no exception.
    beside_it = List.filled_by(ring.size, at => {
      swing[(at - 1).floor_mod(ring.size)] + swing[(at + 1) % ring.size]
    })

    multiple = beside_it[1] / swing[1]
    for at, bead in ring {
      expect (beside_it[at] - multiple * swing[at]).abs() < 0.2
      expect (bead.angle - F64(at) / count * tau).abs() < 0.001
    }

    // That multiple gives the angle from one bead to the next, around the tube.
    turns = ((multiple / 2.0).acos() / tau * count).round()
    twist = (turns - count / (F64(rope.around) + 0.5)).abs() * 360.0
    expect (twist - F64(design.first().closure().twist)).abs() < 1.0
  }
}

test "the ring is drawn to scale, and hides the bead that it starts with at the back" {
  design = every_length(Rope { around: 4, direction: each(Direction.all) })[0]
  sheet = svg(design)
  (ring, drawn) = (ring_beads(sheet), group(sheet, "ring"))
  bead_width = 2.0 * number_after(drawn, " r=\"")

  // A round is 1.8 mm high, and a bead is 2 mm wide.
  circumference = ring.sum(bead => bead.reach) / F64(ring.size) * tau
  expect (circumference / bead_width - F64(ring.size) / 4.5 * 0.9).abs() < 0.05

  // The first bead is at the top of the ring, and is drawn before any that could cover it.
  expect drawn_beads(drawn)
        .find_where(bead => bead.x == column_width / 2.0 and bead.y < column_width / 2.0)
      is some(order)
    and order < ring.size / 4
}

test "the tube is the flat view rolled up, with its middle in front" {
  rope = Rope { around: each(3, 4, 7), direction: each(Direction.all) }
  forward = if rope.direction == :clockwise { -1.0 } else { 1.0 }
  sheet = svg(every_length(rope)[0])
  chart = drawn_beads(group(sheet, "flat")).sorted_by(bead => (-bead.y, forward * bead.x))
  drawn = drawn_beads(group(sheet, "tube"))
  tube = drawn.sorted_by(bead => -bead.y)

  // The first bead is at the very back, and the later that a bead is drawn, the nearer it is.
  radius = (F64(rope.around) + 0.5) * flat.bead_pitch / tau
  var nearest = -1.0
  for bead in drawn {
    at = tube.find(bead) else panic("it's the same list")
    angle = (chart[at].x - chart[0].x) / radius
    expect (bead.x - tube[0].x + radius * angle.sin()).abs() < 0.02
    expect -angle.cos() > nearest - 0.001
    nearest = -angle.cos()
  }
}

test "the rounded views aren't mirror images of the motif" {
  rope = Rope { around: 8, direction: each(Direction.all) }
  source = "a = white\nb = red\nc = blue\na a a b c a a a"
  sheet = svg(small_design(source, rope, Wishes { length: 220 }))

  tube = drawn_beads(group(sheet, "tube")).filter(bead => bead.color > 0).sorted_by(it => it.color)
  expect tube.size == 2 and tube[0].x < tube[1].x

  // The rope starts out to the right from the top of the ring, so its left side is uppermost.
  ring = drawn_beads(group(sheet, "ring")).filter(bead => bead.color > 0).sorted_by(it => it.color)
  expect ring.size == 2 and ring[0].y < ring[1].y
}

test "a changed bead is shown before and after, with the choice" {
  source = "a = white\nb = red\nc = blue\nb a C a b a"
  sheet = svg(small_design(source, Rope { around: 6 }, Wishes { length: 2 }))
  expect drawn_beads(group(sheet, "painted")).map(bead => bead.color) == [1, 0, 2, 0, 1, 0]
  expect drawn_beads(group(sheet, "strung")).map(bead => bead.color) == [2, 0, 2, 0, 2, 0]
  expect sheet.count("paint-order=\"stroke\">1</text>") == 2
  expect sheet.contains("Position 1 is blue, because it")
  expect sheet.contains("changes row 1 bead 1, painted red")
  expect sheet.contains("changes row 1 bead 5, painted red")
}

fn has_balanced_tags(sheet: Str) -> Bool {
  var open = List<Str>()
  for piece in sheet.split('<').list()[1..] {
    (tag, some(_)) = piece.cut('>') else return false
    if tag.strip_prefix("/") is some(name) {
      if open.pop() != name { return false }
    } else if not tag.ends_with("/") {
      open.push(tag.cut(' ').0)
    }
  }

  open.is_empty()
}

test "the sheet has the palette's colors, and is well formed whatever the names are" {
  source = "title = </title> & \u{1}\na = #0a0b0c <b>\"jet\"\nb = red\na b"
  sheet = svg(small_design(source, Rope { around: 4 }))
  expect has_balanced_tags(sheet)
  expect sheet.contains("<title>&lt;/title&gt; &amp; \u{fffd}</title>")
  expect sheet.contains("<g id=\"bead0\"><circle r=\"10\" fill=\"#0a0b0c\"/>")
  expect not sheet.contains("<b>")
}

// A bead or a line of text, at its place on the whole page.
data Item {
  x: F64,
  y: F64,
  color: Int? = none,
  radius: F64 = 0.0,
  words: Text = "",
  font_size: F64 = 0.0,
  is_bold: Bool = false,
  anchor: Text = "",
}

fn text_after(tag: Str, prefix: Str, end: Str = "\"") -> Text {
  rest = tag.cut_text(prefix).1 else panic("{tag} has no {prefix}")
  rest.cut_text(end).0
}

fn number_after(tag: Str, prefix: Str, end: Str = "\"") -> F64 {
  text_after(tag, prefix, end).to_float() else panic("{prefix} isn't a number")
}

fn translation(tag: Str) -> (F64, F64) {
  rest = tag.cut_text("translate(").1 else return (0.0, 0.0)
  [x, y] = rest.cut(')').0.words().filter_map(word => word.to_float()) else panic("no place")
  (x, y)
}

fn items(sheet: Str) -> List<Item> {
  var found = List<Item>(), origins: List<(F64, F64)> = [(0.0, 0.0)]
  for piece in sheet.split('<').list()[1..] {
    (tag, some(content)) = piece.cut('>') else panic("a tag isn't closed")
    (origin, shift) = (origins[origins.size - 1], translation(tag))
    (x, y) = (origin.0 + shift.0, origin.1 + shift.1)
    match tag.cut(' ').0 {
      "g" => origins.push((x, y))
      "/g" => origins.truncate(origins.size - 1)
      "use" => found.push(Item {
        x,
        y,
        color: drawn_beads(tag)[0].color,
        radius: 10.0 * number_after(tag, "scale(", end: ")"),
      })
      "text" => found.push(Item {
        x: x + number_after(tag, " x=\""),
        y: y + number_after(tag, " y=\""),
        words: content.replace("&#39;", "'"),
        font_size: number_after(tag, "font-size=\""),
        is_bold: tag.contains("font-weight=\"700\""),
        anchor: text_after(tag, "text-anchor=\""),
      })
      else => {}
    }
  }

  found
}

// What's between the heading that starts with these words, with its note, and the next heading.
fn under(page: [Item], heading: Str) -> List<Item> {
  start = page.find_where(item => item.font_size == 16.0 and item.words.starts_with(heading))
    else return []
  rest = page[start + 2..]
  copy rest[..rest.find_where(item => item.font_size == 16.0) else rest.size]
}

fn lines_of(part: [Item]) -> List<Text> {
  part.filter(item => item.color is none).map(item => item.words)
}

// The lines between the title and the first heading, which is that of the flat view.
fn summary_on(page: [Item]) -> List<Text> {
  heading = page.find_where(item => item.font_size == 16.0) else panic("no heading")
  expect page[heading].words == "Flat"
  lines_of(page[1..heading])
}

// The lines that follow a swatch, as in "3 red". Each has to name the color of its swatch.
fn counted_colors(part: [Item]) -> List<Item> {
  var lines = List<Item>()
  for index, swatch in part {
    color = swatch.color else continue
    expect part[index + 1].words.cut(' ').1 == model.color_names[color][..]
    lines.push(part[index + 1])
  }

  lines
}

fn is_on_page(item: Item, sheet: Str) -> Bool {
  0.0 < item.x < number_after(sheet, " width=\"")
    and 0.0 < item.y < number_after(sheet, " height=\"")
}

// Checks the sheet for a sequence of this length, and returns the number of choices on it.
fn check_lists(marks: [Mark], around: Narrow, length: Int) -> Int {
  painting = model.paint(marks, around)
  if painting.fewest_changes(length) is none { return 0 }
  sheet = svg(small_design(painting.source, Rope { around }, Wishes { length }))
  (page, thread) = (items(sheet), follow_checklist(sheet))

  losses = painting.losses(thread[..length])
  expect summary_on(page).last_items(losses.size) == losses
  expect sheet.count("Every bead painted") == losses.size

  // The steps are read down each column, and then the next.
  steps = counted_colors(under(page, "String this"))
  expect steps == steps.sorted_by(step => (step.x, step.y))
  expect lines_of(page).has("String this {(thread.size / length).with_noun("time")}")
  expect lines_of(counted_colors(under(page, "Beads needed"))) == model.supplies(thread)

  (shown, expected) = (under(page, "Choices"), painting.choices(thread[..length]))
  expect lines_of(shown) == expected.flat_map(choice => choice.lines)
  expect shown.filter_map(item => item.color) == expected.map(choice => choice.chosen)

  // Each changed bead is marked with its position, in the motif as it's strung.
  strung = under(page, "As strung")
  beads = strung.filter(item => item.color is not none)
  expect beads.filter_map(item => item.color)
    == painting.beads.map(bead => thread[bead.at % length])
  var marked = List<(F64, Text)>()
  for index, bead in painting.beads {
    position = bead.at % length
    if thread[position] != bead.color { marked.push((beads[index].x, "{position + 1}")) }
  }

  expect strung.filter(item => item.color is none).map(item => (item.x, item.words)) == marked

  // Nothing is shown if it's off the page, or under another line.
  expect page.all(item => is_on_page(item, sheet))
  lines = (steps + shown.filter(item => item.color is none)).sorted_by(line => (line.x, line.y))
  for index in 1..lines.size {
    (above, line) = (lines[index - 1], lines[index])
    expect line.x != above.x or line.y - above.y >= line.font_size
  }

  expected.size
}

type Short = Int where 1 <= it <= 12

test "the sheet has every choice, a readable checklist and the right totals" (
  marks: Marks,
  around: Narrow,
  length: Short,
) {
  _ = check_lists(marks, around, length)
}

test "the sheet has all of many choices" { expect check_lists(model.busy, 5, 7) == 4 }

test "the sheet warns of each color that's lost" {
  source = "a = white\nb = red\nc = blue\nc b b a"
  sheet = svg(small_design(source, Rope { around: 4 }, Wishes { length: 1 }))
  expect Summary(summary_on(items(sheet))).notices
    == ["Every bead painted white has changed", "Every bead painted blue has changed"]
  expect_nothing_hidden(sheet)
}

test "the sheet draws the motif as repainted, and says what was repainted" {
  source = "a = white\nb = red\nc = blue\nc b b a C"
  pairs = [Pair { from: 'c', to: 'b' }, Pair { from: 'b', to: 'c' }]
  repainted = repaint.apply(motif.parse(source), pairs)
  sheet = svg(design.plan(repainted.motif, [roomy(5)], Wishes { length: 5 }), repainted.repaints)
  for view in ["painted", "strung"] {
    expect drawn_beads(group(sheet, view)).map(bead => bead.color) == [1, 2, 2, 0, 2]
  }

  expect follow_checklist(sheet)[..5] == [1, 2, 2, 0, 2]
  told = Summary(summary_on(items(sheet)))
  expect told.changes == "0 of 5 painted beads changed, 1 pin kept"
  expect told.notices == [
    "1 bead repainted from blue to red",
    "2 beads repainted from red to blue",
    "1 bead pinned blue can't be repainted",
  ]
  expect_nothing_hidden(sheet)
}

test "each bead is filled with its own color" {
  sheet = svg(small_design("a = white\nb = #c00\nc = #0a0b0c\na b c", Rope { around: 4 }))
  for color, fill in ["#ffffff", "#cc0000", "#0a0b0c"] {
    expect sheet.contains("<g id=\"bead{color}\"><circle r=\"10\" fill=\"{fill}\"/>")
  }
}

// The places of the tags that have this attribute, first in the motif as painted and then as
// strung.
fn marked_places(sheet: Str, attribute: Str) -> List<(F64, F64)> {
  sheet.split('<').filter(tag => tag.contains(attribute)).map(tag => translation(tag))
}

test "the motif is shown as it's painted, with its pins and its changes marked" {
  source = "a = white\nb = red\nc = blue\n b . C\na a b"
  sheet = svg(small_design(source, Rope { around: 4 }, Wishes { length: 2 }))
  places = drawn_beads(group(sheet, "painted")).map(bead => (bead.x, bead.y))
  expect places == [(26.0, 13.0), (78.0, 13.0), (13.0, 35.5), (39.0, 35.5), (65.0, 35.5)]
  expect drawn_beads(group(sheet, "strung")).map(bead => (bead.x, bead.y)) == places

  // The pin takes the second position, and the first is a tie that goes to red.
  expect marked_places(sheet, "points=\"0,-5 5,0 0,5 -5,0\"") == [places[1], places[1]]
  changed = [places[0], places[2], places[3]]
  expect marked_places(sheet, "fill=\"none\"") == changed[..] + changed
}

// A table's headings and cells, as they're read down each column.
fn by_columns(options: Comparison) -> List<Text> {
  var cells = List<Text>()
  for column, heading in options.headings {
    cells.extend([heading] + options.rows.map(row => row[column]))
  }

  cells
}

test "the sheet gives the same summary, sizes and alternatives as the report" {
  (source, max_twist) = (model.paint(model.busy, 5).source, each(32, 180))
  design = small_design(source, Rope { around: 5 }, Wishes { length: 7 }, max_twist)
  sheet = svg(design)
  (page, summary) = (items(sheet), wording.summary(design, []))
  expect summary_on(page) == summary

  tables = [
    ("Sequences", wording.sequences(design)),
    ("Lengths that close", wording.lengths(design.first())),
  ]
  for (heading, options) in tables {
    cells = under(page, heading)
    expect lines_of(cells) == by_columns(options)
    expect lines_of(cells).has("twisted") == (max_twist == 32)
    expect lines_of(cells.filter(cell => cell.is_bold)) == options.rows[options.chosen]
  }

  (inside, _) = Summary(summary).inside.cut_text(" (")
  expect lines_of(under(page, "Closed")) == ["join", "{inside} inside"]
}

test "each repeat has a numbered box of its own" {
  design = small_design("a = white\na", Rope { around: 4 }, Wishes { length: 2, repeats: 45 })
  boxes = items(group(svg(design), "repeats"))
  expect lines_of(boxes) == List.filled_by(45, index => "{index + 1}")
  expect Set.of(boxes.map(box => "{box.x} {box.y}")).size == 45
}

test "the flat view numbers its rounds, and marks the last as the join" {
  // These 90 beads make twenty rounds.
  design = small_design("a = white\na", Rope { around: 4 }, Wishes { length: 2, repeats: 45 })
  view = flat.view(design.first().fit.rope, design.first().bracelet).body.xml()
  rounds = drawn_beads(group(view, "flat")).chunks_by(bead => px(bead.y)).map(beads => beads[0].y)
  labels = items(view).filter(item => item.color is none)
  expect labels.map(item => (item.words, rounds.find_min_by(y => (y - item.y).abs()) else -1))
    == [("1", 0), ("10", 9), ("join", 19)]
}

data Area { left: F64, top: F64, right: F64, bottom: F64 }

fn Item.area(self) -> Area {
  if @color is not none {
    return Area { left: @x - @radius, top: @y - @radius, right: @x + @radius, bottom: @y + @radius }
  }

  width = font.width(@words, @font_size, @is_bold)
  left = match @anchor {
    "end" => @x - width
    "middle" => @x - width / 2.0
    else => @x
  }

  Area { left, top: @y - @font_size, right: left + width, bottom: @y }
}

fn Area.overlaps(self, other: Area) -> Bool {
  @left < other.right and other.left < @right and @top < other.bottom and other.top < @bottom
}

fn Area.stretch_over(edit self, other: Area) {
  @left = min(@left, other.left)
  @top = min(@top, other.top)
  @right = max(@right, other.right)
  @bottom = max(@bottom, other.bottom)
}

// The area of the title and the summary, and then that of each heading and all that's under it.
fn section_areas(page: [Item]) -> List<Area> {
  var areas: List<Area> = [page[0].area()]
  for item in page {
    if item.font_size == 16.0 { areas.push(item.area()) }
    areas[areas.size - 1].stretch_over(item.area())
  }

  areas
}

fn expect_apart(areas: [Area]) {
  for index, area in areas {
    expect areas[..index].filter(earlier => earlier.overlaps(area)) == []
  }
}

fn expect_nothing_hidden(sheet: Str) {
  page = items(sheet)
  expect_apart(section_areas(page))
  expect_apart(page.filter(item => item.color is none).map(line => line.area()))
  for heading in ["String this", "Beads needed", "Beads for the set", "Choices"] {
    expect_apart(under(page, heading).map(item => item.area()))
  }

  (width, height) = (number_after(sheet, " width=\""), number_after(sheet, " height=\""))
  expect text_after(sheet, "viewBox=\"") == "0 0 {width} {height}"
  for area in section_areas(page) {
    expect 0.0 < area.left and area.right < width and 0.0 < area.top and area.bottom < height
  }
}

test "no section or line covers another, and none is cut off" {
  source = model.paint(model.busy, 5).source
  design = small_design(source, Rope { around: each(3, 5, 12) }, Wishes { length: each(1, 7) })
  expect_nothing_hidden(svg(design))
}

test "a name in capitals isn't covered by the checklist's next column" {
  source = "a = white\nb = red TOHO ROUND OPAQUE RAINBOW MAHOGANY\nb a a b b a b a"
  expect_nothing_hidden(svg(small_design(source, Rope { around: 8 }, Wishes { length: 8 })))
}

test "each bead in the flat view touches the next, and is hidden by nothing" {
  sheet = svg(every_length(Rope { around: 4, direction: each(Direction.all) })[0])
  beads = under(items(sheet), "Flat").filter(item => item.color is not none)
  for bead in beads {
    gaps = beads
      .filter(other => other != bead)
      .map(other => (other.x - bead.x).hypot(other.y - bead.y) - other.radius - bead.radius)
    expect gaps.min() is some(nearest) and nearest.abs() < 0.1
  }

  // The paper and the dark ground are drawn first.
  (earlier, some(later)) = sheet.cut_text("<g id='flat'>") else panic("there's no flat view")
  for ground in ["<rect width=", "<line "] {
    expect earlier.contains(ground) and not later.contains(ground)
  }
}

fn set_design(source: Str, wrists: [Int]) -> Design {
  sizes = wrists.map(wrist => Fit { ..roomy(5), wrist })
  design.plan(motif.parse(source), sizes, Wishes { length: 7 })
}

test "a set's sheet pictures its first size and says so, and lists every size and their beads" {
  source = model.paint(model.busy, 5).source
  set = set_design(source, [30_000, 20_000, 400_000])
  sheet = svg(set)
  page = items(sheet)
  expect summary_on(page).first() == "The pictures and the checklist are for a wrist of 30.0 mm."

  alone = [30_000, 20_000, 400_000].map(wrist => svg(set_design(source, [wrist])))
  for id in ["flat", "tube", "ring", "checklist", "repeats"] {
    expect group(sheet, id) == group(alone[0], id)
  }

  cells = under(page, "Sizes")
  expect lines_of(cells) == by_columns(wording.sizes(set))
  expect lines_of(cells.filter(cell => cell.is_bold)) == wording.sizes(set).rows[0]

  totals = under(page, "Beads for the set")
  expect lines_of(totals) == model.set_supplies(alone.map(one => follow_checklist(one)))
  expect totals.filter_map(item => item.color) == [0, 1, 2]

  // One wrist's sheet has none of that, and only it offers --repeats.
  expect not sheet.contains("--repeats") and alone[0].contains("--repeats")
  expect ["Sizes", "for the set", "The pictures and"].all(words => not alone[0].contains(words))
}

test "nothing is covered or cut off with eight wrists, large counts and a long name" {
  source = "a = white\nb = red TOHO ROUND OPAQUE RAINBOW MAHOGANY\nb a a b b a b"
  wrists = [20_000] + List.filled_by(7, index => 1_000_000 - 10_000 * index)
  expect_nothing_hidden(svg(set_design(source, wrists)))
}
