// Deals with what can't be seen in a title or a color's name, which a maker may have pasted from a
// shop's page or a spreadsheet.
import printf
import unicode

// Unicode doesn't count this as a space, but it looks like one, and is used as one.
const blank_braille = "\u{2800}"

// The text as it's read, kept and shown.
//
// Direction marks are dropped, since they spell nothing, and the report would print each as the
// replacement character. Other invisible characters stay, since an emoji or a Persian word may be
// spelled with them.
pub fn cleaned(text: Str) -> Text {
  single_spaced(unicode.split_where(text, is_direction_mark).join(""))
}

// Whether a reader of the report couldn't tell these names apart.
pub fn look_alike(name: Str, other: Str) -> Bool { as_seen(name) == as_seen(other) }

pub fn looks_blank(name: Str) -> Bool { as_seen(name).is_empty() }

// This is only for comparing, so it can leave out the invisible characters that `cleaned` keeps.
// Every control character is printed as the same mark, and an accent can be typed in two ways.
fn as_seen(name: Str) -> Text {
  printed = printf.replace_control_chars(name)
  visible = unicode.split_where(printed, unicode.is_default_ignorable).join("")
  unicode.nfc(single_spaced(visible))
}

// Trims the text, and makes one space of each run of tabs, spaces of any kind and blank Braille
// patterns.
fn single_spaced(text: Str) -> Text { unicode.words(text.replace(blank_braille, " ")).join(" ") }

fn is_direction_mark(mark: Char) -> Bool {
  mark is '\u{61c}' | '\u{200e}' | '\u{200f}' | '\u{202a}'..='\u{202e}' | '\u{2066}'..='\u{2069}'
}
