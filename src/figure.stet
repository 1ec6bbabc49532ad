// Pieces of SVG that know their own size, so that a sheet can be laid out by stacking them.
import markup
import unicode
import ./motif { ColorId, Paint }

// The body is drawn with its top left corner at the origin. Sizes are in pixels.
pub data Figure { width: F64, height: F64, body: Html }

pub table Style | size: F64 | weight: Int | ink: Str {
  title         | 30.0      | 700         | "#2b2622"
  heading       | 16.0      | 700         | "#2b2622"
  strong        | 13.0      | 700         | "#2b2622"
  plain         | 13.0      | 400         | "#2b2622"
  note          | 11.0      | 400         | "#6f655b"
}

// The radius of a bead as it's defined. Each use scales it.
const defined_radius = 10.0

pub fn px(number: F64) -> Text { number.to_fixed(2).without_trailing_zeros() }

pub fn Figure.at(self, x: F64, y: F64) -> Html {
  "<g transform='translate({px(x)} {px(y)})'>{@body}</g>\n"
}

pub fn stack(figures: [Figure], gap: F64) -> Figure {
  var parts = List<Html>(), width = 0.0, y = 0.0
  for index, figure in figures {
    if index > 0 { y += gap }
    parts.push(figure.at(0.0, y))
    width = max(width, figure.width)
    y += figure.height
  }

  Figure { width, height: y, body: "{parts}" }
}

pub fn beside(figures: [Figure], gap: F64) -> Figure {
  var parts = List<Html>(), x = 0.0, height = 0.0
  for index, figure in figures {
    if index > 0 { x += gap }
    parts.push(figure.at(x, 0.0))
    height = max(height, figure.height)
    x += figure.width
  }

  Figure { width: x, height, body: "{parts}" }
}

// The viewer chooses the font, so this allows for the widest of each kind in bold Helvetica.
fn width_in_ems(character: Char) -> F64 {
  match character {
    'M' | 'W' | 'm' | 'w' | '@' | '%' => 1.02
    'A'..='Z' | '&' => 0.78
    ' '..='~' => 0.62
    else => if unicode.char_width(character) == 0 { 0.0 } else { 1.2 }
  }
}

pub fn text(words: Str, style: Style = :plain) -> Figure {
  Figure {
    width: words.char_list().sum(width_in_ems) * style.size,
    height: style.size * 1.4,
    body: label(words, style, 0.0, style.size),
  }
}

pub fn label(words: Str, style: Style, x: F64, baseline: F64, anchor: Str = "start") -> Html {
  """
    <text x="{px(x)}" y="{px(baseline)}" font-size="{px(style.size)}" font-weight="{style.weight}" fill="{style.ink}" text-anchor="{anchor}">{words}</text>
    """
}

pub fn section(heading: Str, note: Str, content: Figure) -> Figure {
  stack([stack([text(heading, :heading), text(note, :note)], 0.0), content], 10.0)
}

pub fn bead(color: ColorId, x: F64, y: F64, radius: F64) -> Html {
  scale = (radius / defined_radius).to_fixed(3).without_trailing_zeros()
  "<use href='#bead{color}' transform='translate({px(x)} {px(y)}) scale({scale})'/>\n"
}

// A bead that's as high as a line of plain text.
pub fn swatch(color: ColorId) -> Figure {
  Figure { width: 17.0, height: 17.0, body: bead(color, 8.5, 8.5, 8.0) }
}

// A whole SVG file, which defines a bead for each color in the palette.
pub fn document(title: Str, palette: [Paint], content: Figure) -> Text {
  var beads = List<Html>()
  for color, paint in palette {
    fill = "#{(paint.color.rgba >> 8).hex(6)}"
    radius = px(defined_radius)
    beads.push("""
      <g id="bead{color}"><circle r="{radius}" fill="{fill}"/><circle r="{radius}" fill="url(#gloss)" stroke="#000" stroke-opacity="0.35" stroke-width="0.6"/></g>
      """)
  }

  margin = 40.0
  (width, height) = (px(content.width + 2.0 * margin), px(content.height + 2.0 * margin))
  svg: Html = """
    <svg xmlns="http://www.w3.org/2000/svg" width="{width}" height="{height}" viewBox="0 0 {width} {height}" font-family="Helvetica, Arial, sans-serif">
    <title>{title}</title>
    <defs>
    <radialGradient id="gloss" cx="0.38" cy="0.32" r="0.72">
    <stop offset="0" stop-color="#fff" stop-opacity="0.6"/>
    <stop offset="0.3" stop-color="#fff" stop-opacity="0.06"/>
    <stop offset="0.6" stop-color="#000" stop-opacity="0"/>
    <stop offset="1" stop-color="#000" stop-opacity="0.28"/>
    </radialGradient>
    {beads}
    </defs>
    <rect width="{width}" height="{height}" fill="#fffdf8"/>
    {content.at(margin, margin)}</svg>

    """
  svg.xml()
}
