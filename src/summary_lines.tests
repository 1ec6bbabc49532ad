// Names the lines of a summary, so that no other test has to count them.

pub data Summary {
  repeats: Text,
  bead_size: Text,
  inside: Text,
  twist: Text,
  changes: Text,
  notices: List<Text>,  // What was repainted, and then the warnings.
}

const lines_before_notices = 5

pub fn Summary.new(lines: [Text]) -> Summary {
  [repeats, bead_size, inside, twist, changes, ..] = lines else panic("a line is missing")
  Summary { repeats, bead_size, inside, twist, changes, notices: lines[lines_before_notices..] }
}

// The summary comes between a report's title and its first blank line.
pub fn Summary.in_report(printed: Str) -> Summary {
  (_title, some(rest)) = printed.cut('\n') else panic("there's only a title")
  Summary(rest.cut_text("\n\n").0.lines().map(line => copy line.trim()))
}
