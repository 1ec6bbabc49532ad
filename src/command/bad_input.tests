// Bad options and bad motifs, which exit with 2.
import server/scenarios { read_file, run_command }
import ../main { refusal, with_motif }
import ./motifs { flecked, flowers, stripe }

table BadOption | arguments: Str                                | complaint: Str {
  flat_rope     | "-a 2 -w 16cm"                                | "--around"
  no_unit       | "-a 6 -w 16"                                  | "with its unit"
  no_wrist      | "-a 6 -w 0cm"                                 | "can't be 0"
  tiny_bead     | "-a 6 -w 16cm --bead 0.5mm"                   | "must be 1mm to 50mm"
  ten_rounds    | "-a 6 -w 16cm --round-height 18mm"            | "from half to twice"
  over_half     | "-a 6 -w 16cm --twist 181"                    | "--twist"
  backward      | "-a 6 -w 16cm --twist -1"                     | "--twist"
  part_degree   | "-a 6 -w 16cm --twist 22.5"                   | "--twist"
  decimal_comma | "-a 6 -w 16,5cm"                              | "--wrist"
  empty_first   | "-a 6 -w ,16cm"                               | "--wrist"
  empty_between | "-a 6 -w 15cm,,16cm"                          | "--wrist"
  empty_last    | "-a 6 -w 16cm,"                               | "--wrist"
  zero_in_set   | "-a 6 -w 16cm,0cm"                            | "can't be 0"
  ninth_wrist   | "-a 6 -w 1in,2in,3in,4in,5in,6in,7in,8in,9in" | "at most eight"
  set_repeats   | "-a 6 -w 15cm,16.5cm --repeats 13"            | "--repeats"
}

test "an option that's out of range exits with 2" with scenarios {
  bad = each(BadOption.all)
  with_motif(stripe, () => {
    outcome = run_command("motif.txt {bad.arguments}")
    expect outcome.exit_code == 2 and outcome.stderr.contains(bad.complaint)
  })
}

table Repeated | arguments: Str                                        | option: Str {
  repaint      | "-w 16cm --repaint g=n --repaint b=y"                 | "--repaint"
  wrist        | "--wrist 16cm --wrist 18cm"                           | "--wrist"
  short_last   | "--wrist 16cm -w 18cm"                                | "--wrist"
  short_first  | "-w16cm --wrist=18cm"                                 | "--wrist"
  around       | "-w 16cm -a 6"                                        | "--around"
  out          | "-w 16cm -o other.svg"                                | "--out"
  ease         | "-w 16cm --ease 20mm --ease 20mm"                     | "--ease"
  tolerance    | "-w 16cm --tolerance 4mm --tolerance 5mm"             | "--tolerance"
  twist        | "--twist 90 -w 16cm --twist 90"                       | "--twist"
  bead         | "-w 16cm --bead 2mm --bead 3mm"                       | "--bead"
  round_height | "-w 16cm --round-height 2mm --round-height 2mm"       | "--round-height"
  direction    | "-w 16cm --direction clockwise --direction clockwise" | "--direction"
  changes      | "-w 16cm --changes 0 --changes 9"                     | "--changes"
  sequence     | "-w 16cm --sequence 54 --sequence 51"                 | "--sequence"
  repeats      | "-w 16cm --repeats 13 --repeats 14"                   | "--repeats"
}

test "an option that's given twice exits with 2, is named, and saves nothing" with scenarios {
  repeated = each(Repeated.all)
  with_motif(flowers, () => {
    expect run_command("motif.txt --around 6 -o out.svg {repeated.arguments}")
      == refusal(2, "{repeated.option} was given twice (see --help)")
    expect read_file("out.svg") is none and read_file("other.svg") is none
  })
}

const not_pairs = "must be pairs of small letters, such as g=n or g=n,y=b (see --help)"

table BadRepaint | pairs: Str | complaint: Str {
  unlisted       | "z=w"      | "names z, which isn't one of the motif's colors"
  first_twice    | "b=r,b=w"  | "has b first in two pairs"
  background     | "w=k"      | "can't repaint w, which is the background"
  to_itself      | "b=b"      | "has b on both sides of a pair"
  empty_last     | "b=r,"     | not_pairs
  empty          | "''"       | not_pairs
  capital        | "B=r"      | not_pairs
}

test "a bad --repaint exits with 2, and saves nothing" with scenarios {
  bad = each(BadRepaint.all)
  with_motif(flecked, () => {
    for out in ["", " -o out.svg"] {
      expect run_command("motif.txt --around 6 --wrist 16cm --repaint {bad.pairs}{out}")
        == refusal(2, "--repaint {bad.complaint}")
    }

    expect read_file("out.svg") is none
  })
}

test "a motif that's missing or can't be read exits with 2" with scenarios {
  with_motif("w = white\nw = red", () => {
    expect run_command("motif.txt -a 6 -w 16cm")
      == refusal(2, "motif.txt: line 2: w already has a color")
    expect run_command("x -a 6 -w 16cm") == refusal(2, "\"x\": no such file or folder")
  })
}

test "a row that's out of step exits with 2" with scenarios {
  with_motif("w = white\nr = red\nw r w\nr w r\n", () => {
    expect run_command("motif.txt --around 6 --wrist 16cm") == refusal(
      2,
      "motif.txt: line 4: the bead in column 1 is out of step: put one space between beads, and "
        + "shift each row by one space from the row above",
    )
  })
}

test "a direction mark doesn't make a second red" with scenarios {
  with_motif("w = white\na = #c00 red\nb = #e33 red\u{200e}\nw a b\n", () => {
    expect run_command("motif.txt --around 6 --wrist 16cm")
      == refusal(2, "motif.txt: line 3: another color is already called red")
  })
}
