// What each option does, and what it is unless it's given.
import server/scenarios { read_file, run_command }
import ../main { whole_report, with_motif }
import ../summary_lines { Summary }
import ./motifs { flowers, stripe }

test "each option reaches the design" with scenarios {
  with_motif(stripe, () => {
    printed = run_command(
      "motif.txt -a 4 -w 6in --ease 1cm --tolerance 9mm --bead 3mm --round-height 2.7mm "
        + "--direction clockwise --sequence 15 --repeats 20 --twist 120"
    ).stdout
    expect printed.contains("20 repeats of 15 beads, 300 in all, 4 around, worked clockwise")

    // The rope is 300 / 4.5 rounds of 2.7 mm, and the inside is (4.5 + pi) * 3 mm shorter.
    expect printed.contains("157.1 mm (6.18 in) inside, for a wrist of 152.4 mm with 10.0 mm")
  })
}

test "a wrist may be measured in sixteenths of an inch" with scenarios {
  with_motif(stripe, () => {
    outcome = run_command("motif.txt -a 6 -w 6.3125in")
    expect outcome.stderr == "" and outcome.stdout.contains("for a wrist of 160.3 mm")
  })
}

// Asks for 130 rounds of 1.8 mm, whose inside is (6.5 + pi) * 2 mm less than that, or 214.717 mm.
fn exit_code_for(wrist: Str) -> Int {
  rope = "-a 6 --bead 2mm --round-height 1.8mm --sequence 13 --repeats 65"
  run_command("motif.txt {rope} -w {wrist}").exit_code
}

test "unless the maker says, the inside is 20 mm more than her wrist, to within 4 mm"
    with scenarios {
  with_motif(stripe, () => {
    expect exit_code_for("190.716mm") == 1 and exit_code_for("190.717mm") == 0
    expect exit_code_for("198.717mm") == 0 and exit_code_for("198.718mm") == 1
  })
}

test "unless the maker says, the twist may be 90 degrees and no more" with scenarios {
  with_motif("w = white\nw", () => {
    rope = "motif.txt -w 16cm --tolerance 20mm --sequence 1"
    expect run_command("{rope} -a 47 --repeats 7612").stdout.contains("a twist of about 90°")
    expect run_command("{rope} -a 43 --repeats 6797").exit_code == 1
    expect run_command("{rope} -a 43 --repeats 6797 --twist 91").stdout.contains("about 91°")
  })
}

test "unless it's given, a round's height follows the width of the beads" with scenarios {
  with_motif(stripe, () => {
    // These are 80 rounds, each 0.866 of 3 mm high.
    printed = run_command("motif.txt -a 6 -w 16cm --bead 3mm --sequence 13 --repeats 40").stdout
    expect printed.contains("The rope is 207.8 mm long")
  })
}

test "the report and the sheet say that a plan is for 3 mm beads" with scenarios {
  with_motif(flowers, () => {
    expect run_command("motif.txt --around 6 --wrist 16cm --bead 3mm -o out.svg")
      == whole_report("large_flowers.txt")
    expect read_file("out.svg") is some(saved)
      and saved.contains(">For beads 3.0 mm wide, in rounds 2.598 mm high<")
  })
}

// The width of a bead and the height of a round, in microns.
data BeadSize { width: Int, height: Int }
  where 1000 <= width <= 50_000, width / 2 <= height <= 2 * width

// A size has from one to three decimals, and ends in a zero only if that's its one decimal.
fn microns_in(size: Str) -> Int? {
  (whole, some(decimals)) = (try size.strip_suffix(" mm")).cut('.') else return none
  if decimals.size is not 1..=3 or (decimals != "0" and decimals.ends_with("0")) { return none }
  "{whole}{decimals.pad_end(3, '0')}".to_int()
}

test "every plan gives its exact bead and round, and giving those back gives the same plan" (
  size: BeadSize,
  is_height_given: Bool,
  is_set: Bool,
) with scenarios {
  with_motif("w = white\nr = red\nw r", () => {
    wrists = if is_set { "2cm,3cm" } else { "2cm" }
    command = "motif.txt -a 3 -w {wrists} --tolerance 6cm --twist 180"
    given = "--bead {F64(size.width) / 1000.0}mm"
      + if is_height_given { " --round-height {F64(size.height) / 1000.0}mm" } else { "" }
    first = run_command("{command} {given} -o first.svg")
    line = Summary.in_report(first.stdout).bead_size
    expect line.starts_with("For beads ") and line.ends_with(" high")
    expect read_file("first.svg") is some(saved) and saved.contains(">{line}<")

    (width, some(height)) = line.trim_prefix("For beads ")
        .trim_suffix(" high")
        .cut_text(" wide, in rounds ")
      else panic("there's no round")
    expect microns_in(width) == size.width
    expect microns_in(height)
      == if is_height_given { size.height } else { (866 * size.width).ceil_div(1000) }

    expect run_command("{command} --bead '{width}' --round-height '{height}' -o again.svg") == first
    expect read_file("again.svg") == read_file("first.svg")
  })
}
