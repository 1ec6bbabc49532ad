// These tests run the real main on a simulated machine.
import server/scenarios { CommandResult, check_all_or_nothing, read_file, run_command, write_file }
import ./command/motifs {
  flecked, flowers, gold, hearts, long_bands, many_words, pasted, speckles, spot, stripe, wide,
}
import ./model { Mark, Marks }

fn with_motif(text: Str, scene: fn()) {
  scenarios.run(main, autostart: false, files: [("motif.txt", text)], scene)
}

const reports = embed "command/reports/"

// A run that succeeds, and prints exactly what's in this file of command/reports/.
fn whole_report(file: Str) -> CommandResult {
  (_, contents) = reports.first_where(((name, _)) => name == file) else panic("there's no {file}")
  CommandResult { stdout: contents.utf8() else panic("{file} isn't text") }
}

fn refusal(exit_code: u8, message: Str) -> CommandResult {
  CommandResult { exit_code, stderr: "beadrope: {message}\n" }
}

test "prints the choices and the checklist" with scenarios {
  with_motif(stripe, () => {
    expect run_command("motif.txt -a 6 -w 16cm --changes 1 --sequence 3")
      == whole_report("stripe.txt")
  })
}

test "says why a pin or a tie decided a conflict" with scenarios {
  with_motif("w = white\nr = red\nw r W r r w", () => {
    printed = run_command("motif.txt -a 6 -w 16cm --sequence 2").stdout
    expect printed.contains("1 is white, because it's pinned\n    keeps row 1 bead 3, pinned white")
    expect run_command("motif.txt -a 6 -w 16cm --sequence 4").stdout
      .contains("Position 1 is red, because it ties, and is listed later")
  })
}

test "warns of a motif that's too wide or too long" with scenarios {
  with_motif(stripe, () => {
    expect run_command("motif.txt -a 4 -w 16cm").stdout.contains("wider than the rope")
    write_file("long.txt", "w = white\n{"w\n w\n".repeat(60)}")
    expect run_command("long.txt -a 6 -w 16cm").stdout.contains("longer than the bracelet")
  })
}

test "each option reaches the design" with scenarios {
  with_motif(stripe, () => {
    printed = run_command(
      "motif.txt -a 4 -w 6in --ease 1cm --tolerance 9mm --bead 3mm --round-height 2.7mm "
        + "--direction clockwise --sequence 15 --repeats 20 --twist 120"
    ).stdout
    expect printed.contains("20 repeats of 15 beads, 300 in all, 4 around, worked clockwise")

    // The rope is 300 / 4.5 rounds of 2.7 mm, and the inside is (4.5 + pi) * 3 mm shorter.
    expect printed.contains("157.1 mm (6.18 in) inside, for a wrist of 152.4 mm with 10.0 mm")
  })
}

test "unless it's given, a round's height follows the width of the beads" with scenarios {
  with_motif(stripe, () => {
    // These are 80 rounds, each 0.866 of 3 mm high.
    printed = run_command("motif.txt -a 6 -w 16cm --bead 3mm --sequence 13 --repeats 40").stdout
    expect printed.contains("The rope is 207.8 mm long")
  })
}

test "a wrist may be measured in sixteenths of an inch" with scenarios {
  with_motif(stripe, () => {
    outcome = run_command("motif.txt -a 6 -w 6.3125in")
    expect outcome.stderr == "" and outcome.stdout.contains("for a wrist of 160.3 mm")
  })
}

// Asks for 130 rounds of 1.8 mm, whose inside is (6.5 + pi) * 2 mm less than that, or 214.717 mm.
fn exit_code_for(wrist: Str) -> Int {
  rope = "-a 6 --bead 2mm --round-height 1.8mm --sequence 13 --repeats 65"
  run_command("motif.txt {rope} -w {wrist}").exit_code
}

test "unless the maker says, the inside is 20 mm more than her wrist, to within 4 mm"
    with scenarios {
  with_motif(stripe, () => {
    expect exit_code_for("190.716mm") == 1 and exit_code_for("190.717mm") == 0
    expect exit_code_for("198.717mm") == 0 and exit_code_for("198.718mm") == 1
  })
}

test "a bracelet that can't be made exits with 1" with scenarios {
  with_motif(stripe, () => {
    expect run_command("motif.txt -a 6 -w 16cm --sequence 3 --changes 0")
      == refusal(1, "that takes at least 1 change, which is more than --changes allows")
    expect run_command("motif.txt -a 6 -w 16cm --sequence 1000000").exit_code == 1
  })
}

table BadOption | arguments: Str                                | complaint: Str {
  flat_rope     | "-a 2 -w 16cm"                                | "--around"
  no_unit       | "-a 6 -w 16"                                  | "with its unit"
  no_wrist      | "-a 6 -w 0cm"                                 | "can't be 0"
  tiny_bead     | "-a 6 -w 16cm --bead 0.5mm"                   | "must be 1mm to 50mm"
  ten_rounds    | "-a 6 -w 16cm --round-height 18mm"            | "from half to twice"
  over_half     | "-a 6 -w 16cm --twist 181"                    | "--twist"
  backward      | "-a 6 -w 16cm --twist -1"                     | "--twist"
  part_degree   | "-a 6 -w 16cm --twist 22.5"                   | "--twist"
  decimal_comma | "-a 6 -w 16,5cm"                              | "--wrist"
  empty_first   | "-a 6 -w ,16cm"                               | "--wrist"
  empty_between | "-a 6 -w 15cm,,16cm"                          | "--wrist"
  empty_last    | "-a 6 -w 16cm,"                               | "--wrist"
  zero_in_set   | "-a 6 -w 16cm,0cm"                            | "can't be 0"
  ninth_wrist   | "-a 6 -w 1in,2in,3in,4in,5in,6in,7in,8in,9in" | "at most eight"
  set_repeats   | "-a 6 -w 15cm,16.5cm --repeats 13"            | "--repeats"
}

test "an option that's out of range exits with 2" with scenarios {
  bad = each(BadOption.all)
  with_motif(stripe, () => {
    outcome = run_command("motif.txt {bad.arguments}")
    expect outcome.exit_code == 2 and outcome.stderr.contains(bad.complaint)
  })
}

test "a motif that's missing or can't be read exits with 2" with scenarios {
  with_motif("w = white\nw = red", () => {
    expect run_command("motif.txt -a 6 -w 16cm")
      == refusal(2, "motif.txt: line 2: w already has a color")
    expect run_command("x -a 6 -w 16cm") == refusal(2, "\"x\": no such file or folder")
  })
}

test "saves the sheet, but never over the motif, nor when it refuses" with scenarios {
  with_motif(stripe, () => {
    expect run_command("motif.txt -a 6 -w 16cm -o ./motif.txt")
      == refusal(2, "--out would replace the motif")
    expect read_file("motif.txt") == stripe

    expect run_command("motif.txt -a 6 -w 16cm --tolerance 0mm -o out.svg").exit_code == 1
    expect read_file("out.svg") is none

    expect run_command("motif.txt -a 6 -w 16cm --changes 1 --sequence 3 -o out.svg")
      == whole_report("stripe.txt")
    expect read_file("out.svg") is some(saved) and saved.contains("String this 234 times")
  })
}

test "whatever fails, the sheet is the old one or the new one" with scenarios {
  with_motif(stripe, () => {
    write_file("out.svg", "the old sheet")
    check_all_or_nothing("motif.txt -a 3 -w 1cm --ease 0mm -o out.svg")
  })
}

test "passes over a shorter sequence that needs too much twist" with scenarios {
  with_motif(flowers, () => {
    expect run_command("motif.txt --around 6 --wrist 15.5cm")
      == whole_report("untwisted_flowers.txt")
  })
}

test "takes a sequence whose twist is just what the maker allows" with scenarios {
  with_motif(flowers, () => {
    for wish in ["", " --sequence 49", " --repeats 14"] {
      expect run_command("motif.txt --around 6 --wrist 15.5cm --twist 166{wish}")
        == whole_report("twisted_flowers.txt")
    }
  })
}

test "unless the maker says, the twist may be 90 degrees and no more" with scenarios {
  with_motif("w = white\nw", () => {
    rope = "motif.txt -w 16cm --tolerance 20mm --sequence 1"
    expect run_command("{rope} -a 47 --repeats 7612").stdout.contains("a twist of about 90°")
    expect run_command("{rope} -a 43 --repeats 6797").exit_code == 1
    expect run_command("{rope} -a 43 --repeats 6797 --twist 91").stdout.contains("about 91°")
  })
}

test "a bracelet that needs too much twist exits with 1" with scenarios {
  over = "which is more than --twist allows"
  with_motif(flowers, () => {
    expect run_command("motif.txt --around 6 --wrist 15.5cm --sequence 49 --twist 165")
      == refusal(1, "that sequence would need a twist of at least 166°, {over}")

    write_file("gold.txt", gold)
    expect run_command("gold.txt --around 6 --wrist 160.7mm --tolerance 0.1mm")
      == refusal(1, "any bracelet would need a twist of at least 166°, {over}")
  })
}

test "warns of a color that the maker's own sequence loses" with scenarios {
  with_motif(gold, () => {
    expect run_command("motif.txt --around 6 --wrist 16cm --sequence 1")
      == whole_report("plain_red.txt")
  })
}

test "a color that every sequence loses gets a warning, and no refusal" with scenarios {
  with_motif(wide, () => {
    expect run_command("motif.txt --around 3 --wrist 16cm --twist 0") == whole_report("wide.txt")
  })
}

test "one gold bead among 17 red ones is kept" with scenarios {
  with_motif(gold, () => {
    expect run_command("motif.txt --around 6 --wrist 16cm") == whole_report("gold.txt")
  })
}

test "one sequence closes on three wrists" with scenarios {
  with_motif(flowers, () => {
    expect run_command("motif.txt --around 6 --wrist 15cm,16.5cm,18cm")
      == whole_report("flower_set.txt")
  })
}

test "a wrist that's given twice counts twice" with scenarios {
  with_motif(hearts, () => {
    expect run_command("motif.txt --around 10 --wrist 7in,6in,7in --bead 2.4mm")
      == whole_report("heart_set.txt")
  })
}

test "a set that can't be made exits with 1" with scenarios {
  with_motif(flowers, () => {
    set = "motif.txt --around 6 --wrist 15cm,17cm,19cm"
    remedies = ["--tolerance 5mm", "--twist 138", "--changes 12"]
    expect run_command(set) == refusal(
      1,
      "no one sequence suits every wrist, but one would with {remedies.join(", or ")}",
    )
    for remedy in remedies { expect run_command("{set} {remedy}").exit_code == 0 }

    outcome = run_command("motif.txt --around 6 --wrist 16cm,15cm --sequence 51")
    expect outcome.exit_code == 1 and outcome.stdout == ""
    expect outcome.stderr.contains("for a wrist of 150.0 mm, no whole number of that sequence fits")
  })
}

test "more tolerance gives that set a plan" with scenarios {
  with_motif(flowers, () => {
    expect run_command("motif.txt --around 6 --wrist 15cm,17cm,19cm --tolerance 5mm")
      == whole_report("tolerant_set.txt")
  })
}

test "a set's warnings cover its smaller size" with scenarios {
  with_motif(long_bands, () => {
    expect run_command("motif.txt --around 3 --wrist 16cm,14cm --bead 8mm")
      == whole_report("long_band_set.txt")
  })
}

test "a set may have eight wrists, each in its own unit" with scenarios {
  with_motif(stripe, () => {
    printed = run_command("motif.txt -a 6 -w 14cm,150mm,6in,6.5in,17cm,18cm,19cm,20cm").stdout
    wrists = (printed.cut_text("\nSizes\n").1 else "").lines()[1..9].map(row => copy row[5..13])
    expect wrists.join(",")
      == "140.0 mm,150.0 mm,152.4 mm,165.1 mm,170.0 mm,180.0 mm,190.0 mm,200.0 mm"
  })
}

test "a remedy may be less than what the maker gave" with scenarios {
  with_motif(speckles, () => {
    set = "motif.txt -a 3 --bead 20mm -w 20mm,180mm"
    remedies = ["--tolerance 14mm", "--twist 0", "--changes 2"]
    expect run_command("{set} --tolerance 20mm") == refusal(
      1,
      "no one sequence suits every wrist, but one would with {remedies.join(", or ")}",
    )
    expect run_command("{set} {remedies[0]}").exit_code == 0
    for remedy in remedies[1..] {
      expect run_command("{set} --tolerance 20mm {remedy}").exit_code == 0
    }
  })
}

test "repaints the leaves as the background" with scenarios {
  with_motif(flowers, () => {
    expect run_command("motif.txt --around 6 --wrist 16cm --repaint g=n")
      == whole_report("leafless_flowers.txt")
  })
}

test "swaps two colors for a set" with scenarios {
  with_motif(flowers, () => {
    expect run_command("motif.txt --around 6 --wrist 15cm,16.5cm,18cm --repaint g=b,b=g")
      == whole_report("swapped_flower_set.txt")
  })
}

test "repainting may give a shorter sequence" with scenarios {
  with_motif(flecked, () => {
    expect run_command("motif.txt --around 6 --wrist 16cm --changes 0 --repaint y=r,k=w,b=r")
      == whole_report("unflecked.txt")
  })
}

test "choices and lost colors go by the motif as repainted" with scenarios {
  with_motif(flecked, () => {
    expect run_command("motif.txt --around 6 --wrist 16cm --sequence 3 --repaint y=b,b=k")
      == whole_report("lost_flecks.txt")
  })
}

const not_pairs = "must be pairs of small letters, such as g=n or g=n,y=b (see --help)"

table BadRepaint | pairs: Str | complaint: Str {
  unlisted       | "z=w"      | "names z, which isn't one of the motif's colors"
  first_twice    | "b=r,b=w"  | "has b first in two pairs"
  background     | "w=k"      | "can't repaint w, which is the background"
  to_itself      | "b=b"      | "has b on both sides of a pair"
  empty_last     | "b=r,"     | not_pairs
  empty          | "''"       | not_pairs
  capital        | "B=r"      | not_pairs
}

test "a bad --repaint exits with 2, and saves nothing" with scenarios {
  bad = each(BadRepaint.all)
  with_motif(flecked, () => {
    for out in ["", " -o out.svg"] {
      expect run_command("motif.txt --around 6 --wrist 16cm --repaint {bad.pairs}{out}")
        == refusal(2, "--repaint {bad.complaint}")
    }

    expect read_file("out.svg") is none
  })
}

test "repainting changes neither a pinned bead nor the motif's file" with scenarios {
  with_motif(flowers, () => {
    command = "motif.txt -a 6 -w 16cm --repaint g=n,y=b"
    printed = run_command("{command} -o out.svg").stdout
    expect printed.ends_with("Beads needed\n  518 midnight\n  168 sky blue\n  28 yellow\n")
    expect printed.contains("\n  2 beads pinned yellow can't be repainted\n")
    expect read_file("out.svg") is some(saved)
      and saved.contains("5 beads repainted from leaf green to midnight")
    expect run_command("{command} -o motif.txt") == refusal(2, "--out would replace the motif")
    expect read_file("motif.txt") == flowers
  })
}

table Retyping | pairs: Str | b_becomes: Mark | c_becomes: Mark {
  erased       | "b=a"      | :a              | :c
  merged       | "c=b"      | :b              | :b
  swapped      | "b=c,c=b"  | :c              | :b
  chained      | "b=c,c=a"  | :c              | :a
}

test "--repaint gives the plan or the refusal that retyping the small letters would" (
  marks: Marks,
  retyping: Retyping,
  is_set: Bool,
) with scenarios {
  retyped = marks.map(mark => match mark {
    :b => retyping.b_becomes
    :c => retyping.c_becomes
    else => mark
  })

  with_motif(model.paint(marks, 4).source, () => {
    write_file("retyped.txt", model.paint(retyped, 4).source)
    size = "-a 4 -w {if is_set { "2cm,35mm" } else { "2cm" }}"
    outcome = run_command("motif.txt {size} --repaint {retyping.pairs}")
    others = outcome.stdout.split('\n').filter(line => not line.contains("repainted")).join("\n")
    expect CommandResult { ..outcome, stdout: others } == run_command("retyped.txt {size}")
  })
}

test "the report and the sheet say that a plan is for 3 mm beads" with scenarios {
  with_motif(flowers, () => {
    expect run_command("motif.txt --around 6 --wrist 16cm --bead 3mm -o out.svg")
      == whole_report("large_flowers.txt")
    expect read_file("out.svg") is some(saved)
      and saved.contains(">For beads 3.0 mm wide, in rounds 2.598 mm high<")
  })
}

// The width of a bead and the height of a round, in microns.
data BeadSize { width: Int, height: Int }
  where 1000 <= width <= 50_000, width / 2 <= height <= 2 * width

// A size has from one to three decimals, and ends in a zero only if that's its one decimal.
fn microns_in(size: Str) -> Int? {
  (whole, some(decimals)) = (try size.strip_suffix(" mm")).cut('.') else return none
  if decimals.size is not 1..=3 or (decimals != "0" and decimals.ends_with("0")) { return none }
  "{whole}{decimals.pad_end(3, '0')}".to_int()
}

test "every plan gives its exact bead and round, and giving those back gives the same plan" (
  size: BeadSize,
  is_height_given: Bool,
  is_set: Bool,
) with scenarios {
  with_motif("w = white\nr = red\nw r", () => {
    wrists = if is_set { "2cm,3cm" } else { "2cm" }
    command = "motif.txt -a 3 -w {wrists} --tolerance 6cm --twist 180"
    given = "--bead {F64(size.width) / 1000.0}mm"
      + if is_height_given { " --round-height {F64(size.height) / 1000.0}mm" } else { "" }
    first = run_command("{command} {given} -o first.svg")
    line = first.stdout.lines()[2].trim()
    expect line.starts_with("For beads ") and line.ends_with(" high")
    expect read_file("first.svg") is some(saved) and saved.contains(">{line}<")

    (width, some(height)) = line.trim_prefix("For beads ")
        .trim_suffix(" high")
        .cut_text(" wide, in rounds ")
      else panic("there's no round")
    expect microns_in(width) == size.width
    expect microns_in(height)
      == if is_height_given { size.height } else { (866 * size.width).ceil_div(1000) }

    expect run_command("{command} --bead '{width}' --round-height '{height}' -o again.svg") == first
    expect read_file("again.svg") == read_file("first.svg")
  })
}

test "yellow green is drawn and called yellow green, and navy blue is navy" with scenarios {
  with_motif(many_words, () => {
    beads = "--bead 2.25mm --round-height 2mm"
    expect run_command("motif.txt --around 6 --wrist 16cm {beads} -o out.svg")
      == whole_report("many_words.txt")
    for color, fill in ["#ffffff", "#9acd32", "#ff4500", "#87cefa", "#000080", "#cc0000"] {
      expect read_file("out.svg") is some(saved)
        and saved.contains("<g id=\"bead{color}\"><circle r=\"10\" fill=\"{fill}\"/>")
    }
  })
}

table Repeated | arguments: Str                                        | option: Str {
  repaint      | "-w 16cm --repaint g=n --repaint b=y"                 | "--repaint"
  wrist        | "--wrist 16cm --wrist 18cm"                           | "--wrist"
  short_last   | "--wrist 16cm -w 18cm"                                | "--wrist"
  short_first  | "-w16cm --wrist=18cm"                                 | "--wrist"
  around       | "-w 16cm -a 6"                                        | "--around"
  out          | "-w 16cm -o other.svg"                                | "--out"
  ease         | "-w 16cm --ease 20mm --ease 20mm"                     | "--ease"
  tolerance    | "-w 16cm --tolerance 4mm --tolerance 5mm"             | "--tolerance"
  twist        | "--twist 90 -w 16cm --twist 90"                       | "--twist"
  bead         | "-w 16cm --bead 2mm --bead 3mm"                       | "--bead"
  round_height | "-w 16cm --round-height 2mm --round-height 2mm"       | "--round-height"
  direction    | "-w 16cm --direction clockwise --direction clockwise" | "--direction"
  changes      | "-w 16cm --changes 0 --changes 9"                     | "--changes"
  sequence     | "-w 16cm --sequence 54 --sequence 51"                 | "--sequence"
  repeats      | "-w 16cm --repeats 13 --repeats 14"                   | "--repeats"
}

test "an option that's given twice exits with 2, is named, and saves nothing" with scenarios {
  repeated = each(Repeated.all)
  with_motif(flowers, () => {
    expect run_command("motif.txt --around 6 -o out.svg {repeated.arguments}")
      == refusal(2, "{repeated.option} was given twice (see --help)")
    expect read_file("out.svg") is none and read_file("other.svg") is none
  })
}

test "a spot among dots that becomes a plain rope gets a warning" with scenarios {
  with_motif(spot, () => {
    expect run_command("motif.txt --around 6 --wrist 16cm -o out.svg")
      == whole_report("packed_spot.txt")
    expect read_file("out.svg") is some(saved)
      and saved.contains(">The rope has no white, so paint some if the motif needs a background<")
  })
}

test "there's no warning if the background fills the gaps" with scenarios {
  with_motif(spot, () => {
    expect run_command("motif.txt --around 6 --wrist 16cm --sequence 26")
      == whole_report("spaced_spot.txt")
  })
}

test "a direction mark doesn't make a second red" with scenarios {
  with_motif("w = white\na = #c00 red\nb = #e33 red\u{200e}\nw a b\n", () => {
    expect run_command("motif.txt --around 6 --wrist 16cm")
      == refusal(2, "motif.txt: line 3: another color is already called red")
  })
}

test "pasted marks are left out of the title and the names" with scenarios {
  with_motif(pasted, () => {
    expect run_command("motif.txt --around 6 --wrist 16cm") == whole_report("pasted.txt")
  })
}
