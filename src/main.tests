// These tests run the real main on a simulated machine.
import server/scenarios { CommandResult, check_all_or_nothing, read_file, run_command, write_file }
import ./model { Mark, Marks }

fn with_motif(text: Str, scene: fn()) {
  scenarios.run(main, autostart: false, files: [("motif.txt", text)], scene)
}

fn refusal(exit_code: u8, message: Str) -> CommandResult {
  CommandResult { exit_code, stderr: "beadrope: {message}\n" }
}

// A spiral stripe, with one stray bead.
const stripe = """
  title = Stripe
  w = white
  r = #c00 poppy
  b = blue

   r w w r w b
  w R w w r w w
  """

const stripe_report = """
  Stripe
    234 repeats of 3 beads, 702 in all, 6 around, worked counterclockwise
    For beads 2.1 mm wide, in rounds 1.819 mm high
    176.2 mm (6.94 in) inside, for a wrist of 160.0 mm with 20.0 mm of ease
    The rope is 196.5 mm long, and closes with no twist
    1 of 13 painted beads changed, 1 pin kept
    Every bead painted blue has changed

  Sequences
       beads  changes    inside
           1        9  179.8 mm
           2        7  183.5 mm
    >      3        1  176.2 mm
          13        0  179.8 mm

  Lengths that close
       repeats  beads    inside  twist      fit
           233    699  175.4 mm   166°    tight
    >      234    702  176.2 mm     0°     fits
           235    705  177.0 mm   166°  twisted
           236    708  177.9 mm    27°     fits
           237    711  178.7 mm   138°  twisted

  Choices
    Position 1 is white, because more beads want it
      keeps row 1 bead 3, painted white
      keeps row 2 bead 1, painted white
      keeps row 2 bead 4, painted white
      keeps 1 more like those
      changes row 1 bead 6, painted blue

  String this 234 times
    [ ] 1 white
    [ ] 1 poppy
    [ ] 1 white

  Beads needed
    468 white
    234 poppy
  """

test "prints the choices and the checklist" with scenarios {
  with_motif(stripe, () => {
    expect run_command("motif.txt -a 6 -w 16cm --changes 1 --sequence 3")
      == CommandResult { stdout: "{stripe_report}\n" }
  })
}

test "says why a pin or a tie decided a conflict" with scenarios {
  with_motif("w = white\nr = red\nw r W r r w", () => {
    printed = run_command("motif.txt -a 6 -w 16cm --sequence 2").stdout
    expect printed.contains("1 is white, because it's pinned\n    keeps row 1 bead 3, pinned white")
    expect run_command("motif.txt -a 6 -w 16cm --sequence 4").stdout
      .contains("Position 1 is red, because it ties, and is listed later")
  })
}

test "warns of a motif that's too wide or too long" with scenarios {
  with_motif(stripe, () => {
    expect run_command("motif.txt -a 4 -w 16cm").stdout.contains("wider than the rope")
    write_file("long.txt", "w = white\n{"w\n w\n".repeat(60)}")
    expect run_command("long.txt -a 6 -w 16cm").stdout.contains("longer than the bracelet")
  })
}

test "each option reaches the design" with scenarios {
  with_motif(stripe, () => {
    printed = run_command(
      "motif.txt -a 4 -w 6in --ease 1cm --tolerance 9mm --bead 3mm --round-height 2.7mm "
        + "--direction clockwise --sequence 15 --repeats 20 --twist 120"
    ).stdout
    expect printed.contains("20 repeats of 15 beads, 300 in all, 4 around, worked clockwise")

    // The rope is 300 / 4.5 rounds of 2.7 mm, and the inside is (4.5 + pi) * 3 mm shorter.
    expect printed.contains("157.1 mm (6.18 in) inside, for a wrist of 152.4 mm with 10.0 mm")
  })
}

test "unless it's given, a round's height follows the width of the beads" with scenarios {
  with_motif(stripe, () => {
    // These are 80 rounds, each 0.866 of 3 mm high.
    printed = run_command("motif.txt -a 6 -w 16cm --bead 3mm --sequence 13 --repeats 40").stdout
    expect printed.contains("The rope is 207.8 mm long")
  })
}

test "a wrist may be measured in sixteenths of an inch" with scenarios {
  with_motif(stripe, () => {
    outcome = run_command("motif.txt -a 6 -w 6.3125in")
    expect outcome.stderr == "" and outcome.stdout.contains("for a wrist of 160.3 mm")
  })
}

// Asks for 130 rounds of 1.8 mm, whose inside is (6.5 + pi) * 2 mm less than that, or 214.717 mm.
fn exit_code_for(wrist: Str) -> Int {
  rope = "-a 6 --bead 2mm --round-height 1.8mm --sequence 13 --repeats 65"
  run_command("motif.txt {rope} -w {wrist}").exit_code
}

test "unless the maker says, the inside is 20 mm more than her wrist, to within 4 mm"
    with scenarios {
  with_motif(stripe, () => {
    expect exit_code_for("190.716mm") == 1 and exit_code_for("190.717mm") == 0
    expect exit_code_for("198.717mm") == 0 and exit_code_for("198.718mm") == 1
  })
}

test "a bracelet that can't be made exits with 1" with scenarios {
  with_motif(stripe, () => {
    expect run_command("motif.txt -a 6 -w 16cm --sequence 3 --changes 0")
      == refusal(1, "that takes at least 1 change, which is more than --changes allows")
    expect run_command("motif.txt -a 6 -w 16cm --sequence 1000000").exit_code == 1
  })
}

table BadOption | arguments: Str                                | complaint: Str {
  flat_rope     | "-a 2 -w 16cm"                                | "--around"
  no_unit       | "-a 6 -w 16"                                  | "with its unit"
  no_wrist      | "-a 6 -w 0cm"                                 | "can't be 0"
  tiny_bead     | "-a 6 -w 16cm --bead 0.5mm"                   | "must be 1mm to 50mm"
  ten_rounds    | "-a 6 -w 16cm --round-height 18mm"            | "from half to twice"
  over_half     | "-a 6 -w 16cm --twist 181"                    | "--twist"
  backward      | "-a 6 -w 16cm --twist -1"                     | "--twist"
  part_degree   | "-a 6 -w 16cm --twist 22.5"                   | "--twist"
  decimal_comma | "-a 6 -w 16,5cm"                              | "--wrist"
  empty_first   | "-a 6 -w ,16cm"                               | "--wrist"
  empty_between | "-a 6 -w 15cm,,16cm"                          | "--wrist"
  empty_last    | "-a 6 -w 16cm,"                               | "--wrist"
  zero_in_set   | "-a 6 -w 16cm,0cm"                            | "can't be 0"
  ninth_wrist   | "-a 6 -w 1in,2in,3in,4in,5in,6in,7in,8in,9in" | "at most eight"
  set_repeats   | "-a 6 -w 15cm,16.5cm --repeats 13"            | "--repeats"
}

test "an option that's out of range exits with 2" with scenarios {
  bad = each(BadOption.all)
  with_motif(stripe, () => {
    outcome = run_command("motif.txt {bad.arguments}")
    expect outcome.exit_code == 2 and outcome.stderr.contains(bad.complaint)
  })
}

test "a motif that's missing or can't be read exits with 2" with scenarios {
  with_motif("w = white\nw = red", () => {
    expect run_command("motif.txt -a 6 -w 16cm")
      == refusal(2, "motif.txt: line 2: w already has a color")
    expect run_command("x -a 6 -w 16cm") == refusal(2, "\"x\": no such file or folder")
  })
}

test "saves the sheet, but never over the motif, nor when it refuses" with scenarios {
  with_motif(stripe, () => {
    expect run_command("motif.txt -a 6 -w 16cm -o ./motif.txt")
      == refusal(2, "--out would replace the motif")
    expect read_file("motif.txt") == stripe

    expect run_command("motif.txt -a 6 -w 16cm --tolerance 0mm -o out.svg").exit_code == 1
    expect read_file("out.svg") is none

    expect run_command("motif.txt -a 6 -w 16cm --changes 1 --sequence 3 -o out.svg")
      == CommandResult { stdout: "{stripe_report}\n" }
    expect read_file("out.svg") is some(saved) and saved.contains("String this 234 times")
  })
}

test "whatever fails, the sheet is the old one or the new one" with scenarios {
  with_motif(stripe, () => {
    write_file("out.svg", "the old sheet")
    check_all_or_nothing("motif.txt -a 3 -w 1cm --ease 0mm -o out.svg")
  })
}

const flowers = """
  # Two flowers and their leaves. The capital letters pin the flowers' eyes.
  title = Forget-me-nots

  n = #1d2b53 midnight
  b = #7fb8f0 sky blue
  g = #4fa56b leaf green
  y = #ffd23f yellow

   n n n n n n
  n n b b n n n
   n b Y b n n
  n n b b n g n
   n g n n g n
  n g n b b n n
   n n b Y b n
  n n n b b n n
   n n n n g n
  """

const untwisted_flowers_report = """
  Forget-me-nots
    13 repeats of 53 beads, 689 in all, 6 around, worked counterclockwise
    For beads 2.1 mm wide, in rounds 1.819 mm high
    172.6 mm (6.79 in) inside, for a wrist of 155.0 mm with 20.0 mm of ease
    The rope is 192.8 mm long, and closes with no twist
    1 of 58 painted beads changed, 2 pins kept

  Sequences
       beads  changes       inside
          43        4     172.3 mm
          48        3  doesn't fit
          49        1      twisted
    >     53        1     172.6 mm
          54        0     176.2 mm

  Lengths that close
       repeats  beads    inside  twist    fit
            12    636  157.7 mm    55°  tight
    >       13    689  172.6 mm     0°   fits
            14    742  187.4 mm    55°  loose

  Choices
    Position 12 is leaf green, because it ties, and is listed later
      keeps row 9 bead 5, painted leaf green
      changes row 1 bead 6, painted midnight

  String this 13 times
    [ ] 1 midnight
    [ ] 2 sky blue
    [ ] 8 midnight
    [ ] 1 leaf green
    [ ] 4 midnight
    [ ] 2 sky blue
    [ ] 4 midnight
    [ ] 1 sky blue
    [ ] 1 yellow
    [ ] 1 sky blue
    [ ] 2 midnight
    [ ] 1 leaf green
    [ ] 1 midnight
    [ ] 2 sky blue
    [ ] 3 midnight
    [ ] 1 leaf green
    [ ] 2 midnight
    [ ] 1 leaf green
    [ ] 3 midnight
    [ ] 2 sky blue
    [ ] 1 midnight
    [ ] 1 leaf green
    [ ] 2 midnight
    [ ] 1 sky blue
    [ ] 1 yellow
    [ ] 1 sky blue
    [ ] 3 midnight

  Beads needed
    442 midnight
    156 sky blue
    65 leaf green
    26 yellow
  """

test "passes over a shorter sequence that needs too much twist" with scenarios {
  with_motif(flowers, () => {
    expect run_command("motif.txt --around 6 --wrist 15.5cm")
      == CommandResult { stdout: "{untwisted_flowers_report}\n" }
  })
}

const twisted_flowers_report = """
  Forget-me-nots
    14 repeats of 49 beads, 686 in all, 6 around, worked counterclockwise
    For beads 2.1 mm wide, in rounds 1.819 mm high
    171.7 mm (6.76 in) inside, for a wrist of 155.0 mm with 20.0 mm of ease
    The rope is 192.0 mm long, and closes with a twist of about 166°
    1 of 58 painted beads changed, 2 pins kept

  Sequences
       beads  changes       inside
          25        5     175.6 mm
          43        4     172.3 mm
          48        3  doesn't fit
    >     49        1     171.7 mm
          54        0     176.2 mm

  Lengths that close
       repeats  beads    inside  twist    fit
            13    637  158.0 mm     0°  tight
    >       14    686  171.7 mm   166°   fits
            15    735  185.4 mm    27°  loose

  Choices
    Position 12 is leaf green, because it ties, and is listed later
      keeps row 9 bead 5, painted leaf green
      changes row 1 bead 2, painted midnight

  String this 14 times
    [ ] 1 sky blue
    [ ] 4 midnight
    [ ] 2 sky blue
    [ ] 4 midnight
    [ ] 1 leaf green
    [ ] 4 midnight
    [ ] 2 sky blue
    [ ] 4 midnight
    [ ] 1 sky blue
    [ ] 1 yellow
    [ ] 1 sky blue
    [ ] 2 midnight
    [ ] 1 leaf green
    [ ] 1 midnight
    [ ] 2 sky blue
    [ ] 3 midnight
    [ ] 1 leaf green
    [ ] 2 midnight
    [ ] 1 leaf green
    [ ] 3 midnight
    [ ] 2 sky blue
    [ ] 1 midnight
    [ ] 1 leaf green
    [ ] 2 midnight
    [ ] 1 sky blue
    [ ] 1 yellow

  Beads needed
    420 midnight
    168 sky blue
    70 leaf green
    28 yellow
  """

test "takes a sequence whose twist is just what the maker allows" with scenarios {
  with_motif(flowers, () => {
    for wish in ["", " --sequence 49", " --repeats 14"] {
      expect run_command("motif.txt --around 6 --wrist 15.5cm --twist 166{wish}")
        == CommandResult { stdout: "{twisted_flowers_report}\n" }
    }
  })
}

test "unless the maker says, the twist may be 90 degrees and no more" with scenarios {
  with_motif("w = white\nw", () => {
    rope = "motif.txt -w 16cm --tolerance 20mm --sequence 1"
    expect run_command("{rope} -a 47 --repeats 7612").stdout.contains("a twist of about 90°")
    expect run_command("{rope} -a 43 --repeats 6797").exit_code == 1
    expect run_command("{rope} -a 43 --repeats 6797 --twist 91").stdout.contains("about 91°")
  })
}

const gold = """
  w = white
  r = red
  g = gold

  r r r r r r
   r r g r r r
  r r r r r r
  """

test "a bracelet that needs too much twist exits with 1" with scenarios {
  over = "which is more than --twist allows"
  with_motif(flowers, () => {
    expect run_command("motif.txt --around 6 --wrist 15.5cm --sequence 49 --twist 165")
      == refusal(1, "that sequence would need a twist of at least 166°, {over}")

    write_file("gold.txt", gold)
    expect run_command("gold.txt --around 6 --wrist 160.7mm --tolerance 0.1mm")
      == refusal(1, "any bracelet would need a twist of at least 166°, {over}")
  })
}

const plain_red_report = """
  Bead rope
    715 repeats of 1 bead, 715 in all, 6 around, worked counterclockwise
    For beads 2.1 mm wide, in rounds 1.819 mm high
    179.8 mm (7.08 in) inside, for a wrist of 160.0 mm with 20.0 mm of ease
    The rope is 200.1 mm long, and closes with no twist
    1 of 18 painted beads changed
    The rope has no white, so paint some if the motif needs a background
    Every bead painted gold has changed

  Sequences
       beads  changes    inside
    >      1        1  179.8 mm
          10        0  181.2 mm

  Lengths that close
       repeats  beads    inside  twist      fit
           712    712  179.0 mm   166°  twisted
           713    713  179.3 mm   110°  twisted
           714    714  179.6 mm    55°     fits
    >      715    715  179.8 mm     0°     fits
           716    716  180.1 mm    55°     fits
           717    717  180.4 mm   110°  twisted
           718    718  180.7 mm   166°  twisted

  Choices
    Position 1 is red, because more beads want it
      keeps row 1 bead 1, painted red
      keeps row 1 bead 2, painted red
      keeps row 1 bead 3, painted red
      keeps 14 more like those
      changes row 2 bead 3, painted gold

  String this 715 times
    [ ] 1 red

  Beads needed
    715 red
  """

test "warns of a color that the maker's own sequence loses" with scenarios {
  with_motif(gold, () => {
    expect run_command("motif.txt --around 6 --wrist 16cm --sequence 1")
      == CommandResult { stdout: "{plain_red_report}\n" }
  })
}

// At three around, the gold bead lands on the pin.
const wide = """
  w = white
  r = red
  g = gold

   R w w
  r w w r g
  """

const wide_report = """
  Bead rope
    53 repeats of 7 beads, 371 in all, 3 around, worked counterclockwise
    For beads 2.1 mm wide, in rounds 1.819 mm high
    178.9 mm (7.04 in) inside, for a wrist of 160.0 mm with 20.0 mm of ease
    The rope is 192.8 mm long, and closes with no twist
    1 of 8 painted beads changed, 1 pin kept
    The motif is wider than the rope, so it overlaps itself
    Every bead painted gold has changed

  Sequences
       beads  changes    inside
           3        3  182.5 mm
           4        1   twisted
           6        2  182.5 mm
    >      7        1  178.9 mm

  Lengths that close
       repeats  beads    inside  twist    fit
            52    364  175.2 mm     0°  tight
    >       53    371  178.9 mm     0°   fits
            54    378  182.5 mm     0°   fits
            55    385  186.1 mm     0°  loose

  Choices
    Position 5 is red, because it's pinned
      keeps row 1 bead 1, pinned red
      changes row 2 bead 5, painted gold

  String this 53 times
    [ ] 1 red
    [ ] 2 white
    [ ] 2 red
    [ ] 2 white

  Beads needed
    212 white
    159 red
  """

test "a color that every sequence loses gets a warning, and no refusal" with scenarios {
  with_motif(wide, () => {
    expect run_command("motif.txt --around 3 --wrist 16cm --twist 0")
      == CommandResult { stdout: "{wide_report}\n" }
  })
}

const gold_report = """
  Bead rope
    72 repeats of 10 beads, 720 in all, 6 around, worked counterclockwise
    For beads 2.1 mm wide, in rounds 1.819 mm high
    181.2 mm (7.14 in) inside, for a wrist of 160.0 mm with 20.0 mm of ease
    The rope is 201.5 mm long, and closes with a twist of about 83°
    0 of 18 painted beads changed
    The rope has no white, so paint some if the motif needs a background

  Sequences
       beads  changes    inside
           1        1  179.8 mm
    >     10        0  181.2 mm

  Lengths that close
       repeats  beads    inside  twist    fit
            70    700  175.6 mm   110°  tight
            71    710  178.4 mm    83°   fits
    >       72    720  181.2 mm    83°   fits
            73    730  184.0 mm   110°  loose

  String this 72 times
    [ ] 9 red
    [ ] 1 gold

  Beads needed
    648 red
    72 gold
  """

test "one gold bead among 17 red ones is kept" with scenarios {
  with_motif(gold, () => {
    expect run_command("motif.txt --around 6 --wrist 16cm")
      == CommandResult { stdout: "{gold_report}\n" }
  })
}

const flower_set_report = """
  Forget-me-nots
    13 repeats of 52 beads, 676 in all, 6 around, worked counterclockwise
    For beads 2.1 mm wide, in rounds 1.819 mm high
    168.9 mm (6.65 in) inside, for a wrist of 150.0 mm with 20.0 mm of ease
    The rope is 189.2 mm long, and closes with no twist
    1 of 58 painted beads changed, 2 pins kept

  Sequences
       beads  changes       inside
          43        4      twisted
          48        3  doesn't fit
          49        1      twisted
    >     52        1     168.9 mm
          54        0  doesn't fit
          57        0     171.2 mm

  Lengths that close
       repeats  beads    inside  twist    fit
            12    624  154.4 mm     0°  tight
    >       13    676  168.9 mm     0°   fits
            14    728  183.5 mm     0°  loose

  Choices
    Position 12 is leaf green, because it ties, and is listed later
      keeps row 9 bead 5, painted leaf green
      changes row 1 bead 5, painted midnight

  String this 13 times
    [ ] 2 midnight
    [ ] 2 sky blue
    [ ] 7 midnight
    [ ] 1 leaf green
    [ ] 4 midnight
    [ ] 2 sky blue
    [ ] 4 midnight
    [ ] 1 sky blue
    [ ] 1 yellow
    [ ] 1 sky blue
    [ ] 2 midnight
    [ ] 1 leaf green
    [ ] 1 midnight
    [ ] 2 sky blue
    [ ] 3 midnight
    [ ] 1 leaf green
    [ ] 2 midnight
    [ ] 1 leaf green
    [ ] 3 midnight
    [ ] 2 sky blue
    [ ] 1 midnight
    [ ] 1 leaf green
    [ ] 2 midnight
    [ ] 1 sky blue
    [ ] 1 yellow
    [ ] 1 sky blue
    [ ] 2 midnight

  Beads needed
    429 midnight
    156 sky blue
    65 leaf green
    26 yellow

  Sizes
          wrist  repeats  beads    inside  twist
    >  150.0 mm       13    676  168.9 mm     0°
       165.0 mm       14    728  183.5 mm     0°
       180.0 mm       15    780  198.0 mm     0°

  Beads for the set
    429 + 462 + 495 = 1,386 midnight
    156 + 168 + 180 = 504 sky blue
    65 + 70 + 75 = 210 leaf green
    26 + 28 + 30 = 84 yellow
  """

test "one sequence closes on three wrists" with scenarios {
  with_motif(flowers, () => {
    expect run_command("motif.txt --around 6 --wrist 15cm,16.5cm,18cm")
      == CommandResult { stdout: "{flower_set_report}\n" }
  })
}

const hearts = """
  # A heart for a rope of ten around. The dots aren't painted, so they may be any color.
  title = Hearts

  c = #f7efe0 cream
  r = #c4243c cherry
  p = #f29cab rose

  . c c c . c c c .
   c r r c c r r c
  c r p r r r r r c
   c r r r r r r c
  . c r r r r r c .
   . c r r r r c .
  . . c r r r c . .
   . . c r r c . .
  . . . c R c . . .
   . . . c c . . .
  """

const heart_set_report = """
  Hearts
    17 repeats of 68 beads, 1,156 in all, 10 around, worked counterclockwise
    For beads 2.4 mm wide, in rounds 2.079 mm high
    196.1 mm (7.72 in) inside, for a wrist of 177.8 mm with 20.0 mm of ease
    The rope is 228.9 mm long, and closes with a twist of about 34°
    0 of 58 painted beads changed, 1 pin kept

  Sequences
       beads  changes    inside
          47        5   twisted
          49        8  200.1 mm
          58        0   twisted
    >     68        0  196.1 mm

  Lengths that close
       repeats  beads    inside  twist    fit
            16  1,088  182.7 mm   137°  tight
    >       17  1,156  196.1 mm    34°   fits
            18  1,224  209.6 mm   154°  loose

  String this 17 times
    [ ] 2 cherry
    [ ] 5 cream
    [ ] 6 cherry
    [ ] 4 cream
    [ ] 1 cherry
    [ ] 1 rose
    [ ] 5 cherry
    [ ] 1 cream
    [ ] 1 cherry
    [ ] 2 cream
    [ ] 2 cherry
    [ ] 2 cream
    [ ] 2 cherry
    [ ] 1 cream
    [ ] 2 cherry
    [ ] 8 cream
    [ ] 3 cherry
    [ ] 7 cream
    [ ] 4 cherry
    [ ] 6 cream
    [ ] 3 cherry

  Beads needed
    612 cream
    527 cherry
    17 rose

  Sizes
          wrist  repeats  beads    inside  twist
    >  177.8 mm       17  1,156  196.1 mm    34°
       152.4 mm       15  1,020  169.2 mm    51°
       177.8 mm       17  1,156  196.1 mm    34°

  Beads for the set
    612 + 540 + 612 = 1,764 cream
    527 + 465 + 527 = 1,519 cherry
    17 + 15 + 17 = 49 rose
  """

test "a wrist that's given twice counts twice" with scenarios {
  with_motif(hearts, () => {
    expect run_command("motif.txt --around 10 --wrist 7in,6in,7in --bead 2.4mm")
      == CommandResult { stdout: "{heart_set_report}\n" }
  })
}

test "a set that can't be made exits with 1" with scenarios {
  with_motif(flowers, () => {
    set = "motif.txt --around 6 --wrist 15cm,17cm,19cm"
    remedies = ["--tolerance 5mm", "--twist 138", "--changes 12"]
    expect run_command(set) == refusal(
      1,
      "no one sequence suits every wrist, but one would with {remedies.join(", or ")}",
    )
    for remedy in remedies { expect run_command("{set} {remedy}").exit_code == 0 }

    outcome = run_command("motif.txt --around 6 --wrist 16cm,15cm --sequence 51")
    expect outcome.exit_code == 1 and outcome.stdout == ""
    expect outcome.stderr.contains("for a wrist of 150.0 mm, no whole number of that sequence fits")
  })
}

const tolerant_set_report = """
  Forget-me-nots
    12 repeats of 58 beads, 696 in all, 6 around, worked counterclockwise
    For beads 2.1 mm wide, in rounds 1.819 mm high
    174.5 mm (6.87 in) inside, for a wrist of 150.0 mm with 20.0 mm of ease
    The rope is 194.8 mm long, and closes with a twist of about 27°
    0 of 58 painted beads changed, 2 pins kept

  Sequences
       beads  changes       inside
          48        3      twisted
          49        1      twisted
          54        0  doesn't fit
    >     58        0     174.5 mm

  Lengths that close
       repeats  beads    inside  twist    fit
            11    638  158.3 mm    55°  tight
    >       12    696  174.5 mm    27°   fits
            13    754  190.8 mm     0°  loose

  String this 12 times
    [ ] 11 midnight
    [ ] 1 leaf green
    [ ] 4 midnight
    [ ] 2 sky blue
    [ ] 4 midnight
    [ ] 1 sky blue
    [ ] 1 yellow
    [ ] 1 sky blue
    [ ] 2 midnight
    [ ] 1 leaf green
    [ ] 1 midnight
    [ ] 2 sky blue
    [ ] 3 midnight
    [ ] 1 leaf green
    [ ] 2 midnight
    [ ] 1 leaf green
    [ ] 3 midnight
    [ ] 2 sky blue
    [ ] 1 midnight
    [ ] 1 leaf green
    [ ] 2 midnight
    [ ] 1 sky blue
    [ ] 1 yellow
    [ ] 1 sky blue
    [ ] 4 midnight
    [ ] 2 sky blue
    [ ] 2 midnight

  Beads needed
    468 midnight
    144 sky blue
    60 leaf green
    24 yellow

  Sizes
          wrist  repeats  beads    inside  twist
    >  150.0 mm       12    696  174.5 mm    27°
       170.0 mm       13    754  190.8 mm     0°
       190.0 mm       14    812  207.0 mm    27°

  Beads for the set
    468 + 507 + 546 = 1,521 midnight
    144 + 156 + 168 = 468 sky blue
    60 + 65 + 70 = 195 leaf green
    24 + 26 + 28 = 78 yellow
  """

test "more tolerance gives that set a plan" with scenarios {
  with_motif(flowers, () => {
    expect run_command("motif.txt --around 6 --wrist 15cm,17cm,19cm --tolerance 5mm")
      == CommandResult { stdout: "{tolerant_set_report}\n" }
  })
}

const stripes = """
  w = white
  r = red
  g = gold
  r w
   w w
  w w
   w r
  w r
   r r
  r r
   r w
  r w
   w w
  w w
   w r
  w g
   r r
  r r
   r w
  r w
   w w
  w w
   w r
  w r
   r r
  r r
   r w
  r w
   w w
  w w
   w r
  w r
   r r
  r r
   r w
  r w
  """

const stripe_set_report = """
  Bead rope
    29 repeats of 4 beads, 116 in all, 3 around, worked counterclockwise
    For beads 8.0 mm wide, in rounds 6.928 mm high
    176.5 mm (6.95 in) inside, for a wrist of 160.0 mm with 20.0 mm of ease
    The rope is 229.6 mm long, and closes with a twist of about 51°
    1 of 66 painted beads changed
    The motif is longer than the bracelet, so it overlaps itself
    Every bead painted gold has changed

  Sequences
       beads  changes       inside
           1       33     182.4 mm
           2       32     176.5 mm
           3       31      twisted
    >      4        1     176.5 mm
          40        0  doesn't fit

  Lengths that close
       repeats  beads    inside  twist    fit
            28    112  168.6 mm     0°  tight
    >       29    116  176.5 mm    51°   fits
            30    120  184.4 mm   102°  loose

  Choices
    Position 4 is red, because more beads want it
      keeps row 4 bead 2, painted red
      keeps row 5 bead 2, painted red
      keeps row 6 bead 1, painted red
      keeps 12 more like those
      changes row 13 bead 2, painted gold

  String this 29 times
    [ ] 1 red
    [ ] 2 white
    [ ] 1 red

  Beads needed
    58 white
    58 red

  Sizes
          wrist  repeats  beads    inside  twist
    >  160.0 mm       29    116  176.5 mm    51°
       140.0 mm       27    108  160.6 mm    51°

  Beads for the set
    58 + 54 = 112 white
    58 + 54 = 112 red
  """

test "a set's warnings cover its smaller size" with scenarios {
  with_motif(stripes, () => {
    expect run_command("motif.txt --around 3 --wrist 16cm,14cm --bead 8mm")
      == CommandResult { stdout: "{stripe_set_report}\n" }
  })
}

test "a set may have eight wrists, each in its own unit" with scenarios {
  with_motif(stripe, () => {
    printed = run_command("motif.txt -a 6 -w 14cm,150mm,6in,6.5in,17cm,18cm,19cm,20cm").stdout
    wrists = (printed.cut_text("\nSizes\n").1 else "").lines()[1..9].map(row => copy row[5..13])
    expect wrists.join(",")
      == "140.0 mm,150.0 mm,152.4 mm,165.1 mm,170.0 mm,180.0 mm,190.0 mm,200.0 mm"
  })
}

// Less tolerance or twist forces a wrist to change more of these, which the set is then allowed.
const speckles = """
  w = white
  r = red
  w w w
   w w w
  w w w
   w r w
  w r w
   w w w
  r w r
   w r w
  w w r
   w w r
  r w r
  """

test "a remedy may be less than what the maker gave" with scenarios {
  with_motif(speckles, () => {
    set = "motif.txt -a 3 --bead 20mm -w 20mm,180mm"
    remedies = ["--tolerance 14mm", "--twist 0", "--changes 2"]
    expect run_command("{set} --tolerance 20mm") == refusal(
      1,
      "no one sequence suits every wrist, but one would with {remedies.join(", or ")}",
    )
    expect run_command("{set} {remedies[0]}").exit_code == 0
    for remedy in remedies[1..] {
      expect run_command("{set} --tolerance 20mm {remedy}").exit_code == 0
    }
  })
}

const leafless_flowers_report = """
  Forget-me-nots
    14 repeats of 51 beads, 714 in all, 6 around, worked counterclockwise
    For beads 2.1 mm wide, in rounds 1.819 mm high
    179.6 mm (7.07 in) inside, for a wrist of 160.0 mm with 20.0 mm of ease
    The rope is 199.8 mm long, and closes with a twist of about 55°
    0 of 58 painted beads changed, 2 pins kept
    5 beads repainted from leaf green to midnight

  Sequences
       beads  changes    inside
          38        6  181.8 mm
          45        4  181.2 mm
          48        2  181.2 mm
    >     51        0  179.6 mm

  Lengths that close
       repeats  beads    inside  twist    fit
            13    663  165.3 mm     0°  tight
    >       14    714  179.6 mm    55°   fits
            15    765  193.8 mm   110°  loose

  String this 14 times
    [ ] 3 midnight
    [ ] 2 sky blue
    [ ] 11 midnight
    [ ] 2 sky blue
    [ ] 4 midnight
    [ ] 1 sky blue
    [ ] 1 yellow
    [ ] 1 sky blue
    [ ] 4 midnight
    [ ] 2 sky blue
    [ ] 10 midnight
    [ ] 2 sky blue
    [ ] 4 midnight
    [ ] 1 sky blue
    [ ] 1 yellow
    [ ] 1 sky blue
    [ ] 1 midnight

  Beads needed
    518 midnight
    168 sky blue
    28 yellow
  """

test "repaints the leaves as the background" with scenarios {
  with_motif(flowers, () => {
    expect run_command("motif.txt --around 6 --wrist 16cm --repaint g=n")
      == CommandResult { stdout: "{leafless_flowers_report}\n" }
  })
}

const swapped_flower_set_report = """
  Forget-me-nots
    13 repeats of 52 beads, 676 in all, 6 around, worked counterclockwise
    For beads 2.1 mm wide, in rounds 1.819 mm high
    168.9 mm (6.65 in) inside, for a wrist of 150.0 mm with 20.0 mm of ease
    The rope is 189.2 mm long, and closes with no twist
    1 of 58 painted beads changed, 2 pins kept
    5 beads repainted from leaf green to sky blue
    12 beads repainted from sky blue to leaf green

  Sequences
       beads  changes       inside
          43        4      twisted
          48        3  doesn't fit
          49        1      twisted
    >     52        1     168.9 mm
          54        0  doesn't fit
          57        0     171.2 mm

  Lengths that close
       repeats  beads    inside  twist    fit
            12    624  154.4 mm     0°  tight
    >       13    676  168.9 mm     0°   fits
            14    728  183.5 mm     0°  loose

  Choices
    Position 12 is sky blue, because it ties, and is listed later
      keeps row 9 bead 5, painted sky blue
      changes row 1 bead 5, painted midnight

  String this 13 times
    [ ] 2 midnight
    [ ] 2 leaf green
    [ ] 7 midnight
    [ ] 1 sky blue
    [ ] 4 midnight
    [ ] 2 leaf green
    [ ] 4 midnight
    [ ] 1 leaf green
    [ ] 1 yellow
    [ ] 1 leaf green
    [ ] 2 midnight
    [ ] 1 sky blue
    [ ] 1 midnight
    [ ] 2 leaf green
    [ ] 3 midnight
    [ ] 1 sky blue
    [ ] 2 midnight
    [ ] 1 sky blue
    [ ] 3 midnight
    [ ] 2 leaf green
    [ ] 1 midnight
    [ ] 1 sky blue
    [ ] 2 midnight
    [ ] 1 leaf green
    [ ] 1 yellow
    [ ] 1 leaf green
    [ ] 2 midnight

  Beads needed
    429 midnight
    65 sky blue
    156 leaf green
    26 yellow

  Sizes
          wrist  repeats  beads    inside  twist
    >  150.0 mm       13    676  168.9 mm     0°
       165.0 mm       14    728  183.5 mm     0°
       180.0 mm       15    780  198.0 mm     0°

  Beads for the set
    429 + 462 + 495 = 1,386 midnight
    65 + 70 + 75 = 210 sky blue
    156 + 168 + 180 = 504 leaf green
    26 + 28 + 30 = 84 yellow
  """

test "swaps two colors for a set" with scenarios {
  with_motif(flowers, () => {
    expect run_command("motif.txt --around 6 --wrist 15cm,16.5cm,18cm --repaint g=b,b=g")
      == CommandResult { stdout: "{swapped_flower_set_report}\n" }
  })
}

const flecked = """
  title = Stripes
  w = white
  r = red
  b = blue
  y = gold
  k = black

  w w r w w r
   w r w w b w
  w r w w r w
   r w w y w w
  b w w r w w
  """

const unflecked_report = """
  Stripes
    104 repeats of 7 beads, 728 in all, 6 around, worked counterclockwise
    For beads 2.1 mm wide, in rounds 1.819 mm high
    183.5 mm (7.22 in) inside, for a wrist of 160.0 mm with 20.0 mm of ease
    The rope is 203.7 mm long, and closes with no twist
    0 of 30 painted beads changed
    1 bead repainted from gold to red
    0 beads repainted from black to white
    2 beads repainted from blue to red

  Sequences
       beads  changes    inside
           1       10  179.8 mm
    >      7        0  183.5 mm

  Lengths that close
       repeats  beads    inside  twist    fit
           101    707  177.6 mm    83°   fits
           102    714  179.6 mm    55°   fits
           103    721  181.5 mm    27°   fits
    >      104    728  183.5 mm     0°   fits
           105    735  185.4 mm    27°  loose

  String this 104 times
    [ ] 1 red
    [ ] 2 white
    [ ] 1 red
    [ ] 3 white

  Beads needed
    520 white
    208 red
  """

test "repainting may give a shorter sequence" with scenarios {
  with_motif(flecked, () => {
    expect run_command("motif.txt --around 6 --wrist 16cm --changes 0 --repaint y=r,k=w,b=r")
      == CommandResult { stdout: "{unflecked_report}\n" }
  })
}

const lost_flecks_report = """
  Stripes
    234 repeats of 3 beads, 702 in all, 6 around, worked counterclockwise
    For beads 2.1 mm wide, in rounds 1.819 mm high
    176.2 mm (6.94 in) inside, for a wrist of 160.0 mm with 20.0 mm of ease
    The rope is 196.5 mm long, and closes with no twist
    10 of 30 painted beads changed
    1 bead repainted from gold to blue
    2 beads repainted from blue to black
    Every bead painted red has changed
    Every bead painted blue has changed
    Every bead painted black has changed

  Sequences
       beads  changes    inside
           1       10  179.8 mm
    >      3       10  176.2 mm
           7        3  183.5 mm
          14        2  183.5 mm
          25        1   twisted

  Lengths that close
       repeats  beads    inside  twist      fit
           233    699  175.4 mm   166°    tight
    >      234    702  176.2 mm     0°     fits
           235    705  177.0 mm   166°  twisted
           236    708  177.9 mm    27°     fits
           237    711  178.7 mm   138°  twisted

  Choices
    Position 1 is white, because more beads want it
      keeps row 1 bead 2, painted white
      keeps row 1 bead 5, painted white
      keeps row 3 bead 3, painted white
      keeps 3 more like those
      changes row 2 bead 2, painted red
      changes row 2 bead 5, painted black
      changes row 5 bead 1, painted black
      changes row 5 bead 4, painted red
    Position 2 is white, because more beads want it
      keeps row 2 bead 3, painted white
      keeps row 2 bead 6, painted white
      keeps row 3 bead 1, painted white
      keeps 3 more like those
      changes row 1 bead 3, painted red
      changes row 1 bead 6, painted red
      changes row 4 bead 1, painted red
      changes row 4 bead 4, painted blue
    Position 3 is white, because more beads want it
      keeps row 1 bead 1, painted white
      keeps row 1 bead 4, painted white
      keeps row 2 bead 1, painted white
      keeps 5 more like those
      changes row 3 bead 2, painted red
      changes row 3 bead 5, painted red

  String this 234 times
    [ ] 3 white

  Beads needed
    702 white
  """

test "choices and lost colors go by the motif as repainted" with scenarios {
  with_motif(flecked, () => {
    expect run_command("motif.txt --around 6 --wrist 16cm --sequence 3 --repaint y=b,b=k")
      == CommandResult { stdout: "{lost_flecks_report}\n" }
  })
}

const not_pairs = "must be pairs of small letters, such as g=n or g=n,y=b (see --help)"

table BadRepaint | pairs: Str | complaint: Str {
  unlisted       | "z=w"      | "names z, which isn't one of the motif's colors"
  first_twice    | "b=r,b=w"  | "has b first in two pairs"
  background     | "w=k"      | "can't repaint w, which is the background"
  to_itself      | "b=b"      | "has b on both sides of a pair"
  empty_last     | "b=r,"     | not_pairs
  empty          | "''"       | not_pairs
  capital        | "B=r"      | not_pairs
}

test "a bad --repaint exits with 2, and saves nothing" with scenarios {
  bad = each(BadRepaint.all)
  with_motif(flecked, () => {
    for out in ["", " -o out.svg"] {
      expect run_command("motif.txt --around 6 --wrist 16cm --repaint {bad.pairs}{out}")
        == refusal(2, "--repaint {bad.complaint}")
    }

    expect read_file("out.svg") is none
  })
}

test "repainting changes neither a pinned bead nor the motif's file" with scenarios {
  with_motif(flowers, () => {
    command = "motif.txt -a 6 -w 16cm --repaint g=n,y=b"
    printed = run_command("{command} -o out.svg").stdout
    expect printed.ends_with("Beads needed\n  518 midnight\n  168 sky blue\n  28 yellow\n")
    expect printed.contains("\n  2 beads pinned yellow can't be repainted\n")
    expect read_file("out.svg") is some(saved)
      and saved.contains("5 beads repainted from leaf green to midnight")
    expect run_command("{command} -o motif.txt") == refusal(2, "--out would replace the motif")
    expect read_file("motif.txt") == flowers
  })
}

table Retyping | pairs: Str | b_becomes: Mark | c_becomes: Mark {
  erased       | "b=a"      | :a              | :c
  merged       | "c=b"      | :b              | :b
  swapped      | "b=c,c=b"  | :c              | :b
  chained      | "b=c,c=a"  | :c              | :a
}

test "--repaint gives the plan or the refusal that retyping the small letters would" (
  marks: Marks,
  retyping: Retyping,
  is_set: Bool,
) with scenarios {
  retyped = marks.map(mark => match mark {
    :b => retyping.b_becomes
    :c => retyping.c_becomes
    else => mark
  })

  with_motif(model.paint(marks, 4).source, () => {
    write_file("retyped.txt", model.paint(retyped, 4).source)
    size = "-a 4 -w {if is_set { "2cm,35mm" } else { "2cm" }}"
    outcome = run_command("motif.txt {size} --repaint {retyping.pairs}")
    others = outcome.stdout.split('\n').filter(line => not line.contains("repainted")).join("\n")
    expect CommandResult { ..outcome, stdout: others } == run_command("retyped.txt {size}")
  })
}

const large_flowers_report = """
  Forget-me-nots
    10 repeats of 52 beads, 520 in all, 6 around, worked counterclockwise
    For beads 3.0 mm wide, in rounds 2.598 mm high
    178.9 mm (7.04 in) inside, for a wrist of 160.0 mm with 20.0 mm of ease
    The rope is 207.8 mm long, and closes with no twist
    1 of 58 painted beads changed, 2 pins kept

  Sequences
       beads  changes       inside
          44        4     182.1 mm
          48        3     182.1 mm
          49        1  doesn't fit
    >     52        1     178.9 mm
          54        0  doesn't fit
          57        0     176.1 mm

  Lengths that close
       repeats  beads    inside  twist    fit
             9    468  158.1 mm     0°  tight
    >       10    520  178.9 mm     0°   fits
            11    572  199.7 mm     0°  loose

  Choices
    Position 12 is leaf green, because it ties, and is listed later
      keeps row 9 bead 5, painted leaf green
      changes row 1 bead 5, painted midnight

  String this 10 times
    [ ] 2 midnight
    [ ] 2 sky blue
    [ ] 7 midnight
    [ ] 1 leaf green
    [ ] 4 midnight
    [ ] 2 sky blue
    [ ] 4 midnight
    [ ] 1 sky blue
    [ ] 1 yellow
    [ ] 1 sky blue
    [ ] 2 midnight
    [ ] 1 leaf green
    [ ] 1 midnight
    [ ] 2 sky blue
    [ ] 3 midnight
    [ ] 1 leaf green
    [ ] 2 midnight
    [ ] 1 leaf green
    [ ] 3 midnight
    [ ] 2 sky blue
    [ ] 1 midnight
    [ ] 1 leaf green
    [ ] 2 midnight
    [ ] 1 sky blue
    [ ] 1 yellow
    [ ] 1 sky blue
    [ ] 2 midnight

  Beads needed
    330 midnight
    120 sky blue
    50 leaf green
    20 yellow
  """

test "the report and the sheet say that a plan is for 3 mm beads" with scenarios {
  with_motif(flowers, () => {
    expect run_command("motif.txt --around 6 --wrist 16cm --bead 3mm -o out.svg")
      == CommandResult { stdout: "{large_flowers_report}\n" }
    expect read_file("out.svg") is some(saved)
      and saved.contains(">For beads 3.0 mm wide, in rounds 2.598 mm high<")
  })
}

// The width of a bead and the height of a round, in microns.
data BeadSize { width: Int, height: Int }
  where 1000 <= width <= 50_000, width / 2 <= height <= 2 * width

// A size has from one to three decimals, and ends in a zero only if that's its one decimal.
fn microns_in(size: Str) -> Int? {
  (whole, some(decimals)) = (try size.strip_suffix(" mm")).cut('.') else return none
  if decimals.size is not 1..=3 or (decimals != "0" and decimals.ends_with("0")) { return none }
  "{whole}{decimals.pad_end(3, '0')}".to_int()
}

test "every plan gives its exact bead and round, and giving those back gives the same plan" (
  size: BeadSize,
  is_height_given: Bool,
  is_set: Bool,
) with scenarios {
  with_motif("w = white\nr = red\nw r", () => {
    wrists = if is_set { "2cm,3cm" } else { "2cm" }
    command = "motif.txt -a 3 -w {wrists} --tolerance 6cm --twist 180"
    given = "--bead {F64(size.width) / 1000.0}mm"
      + if is_height_given { " --round-height {F64(size.height) / 1000.0}mm" } else { "" }
    first = run_command("{command} {given} -o first.svg")
    line = first.stdout.lines()[2].trim()
    expect line.starts_with("For beads ") and line.ends_with(" high")
    expect read_file("first.svg") is some(saved) and saved.contains(">{line}<")

    (width, some(height)) = line.trim_prefix("For beads ")
        .trim_suffix(" high")
        .cut_text(" wide, in rounds ")
      else panic("there's no round")
    expect microns_in(width) == size.width
    expect microns_in(height)
      == if is_height_given { size.height } else { (866 * size.width).ceil_div(1000) }

    expect run_command("{command} --bead '{width}' --round-height '{height}' -o again.svg") == first
    expect read_file("again.svg") == read_file("first.svg")
  })
}

const many_words = """
  w = white
  y = yellow green
  o = Orange Red
  s = light sky blue
  n = navy blue
  r = #c00 310
  w y o s n r
  """

const many_words_report = """
  Bead rope
    92 repeats of 7 beads, 644 in all, 6 around, worked counterclockwise
    For beads 2.25 mm wide, in rounds 2.0 mm high
    176.5 mm (6.95 in) inside, for a wrist of 160.0 mm with 20.0 mm of ease
    The rope is 198.2 mm long, and closes with a twist of about 27°
    0 of 6 painted beads changed

  Sequences
       beads  changes    inside
           4        2  180.2 mm
           5        1  178.3 mm
           6        0   twisted
    >      7        0  176.5 mm

  Lengths that close
       repeats  beads    inside  twist      fit
            91    637  174.3 mm     0°    tight
    >       92    644  176.5 mm    27°     fits
            93    651  178.6 mm    55°     fits
            94    658  180.8 mm    83°     fits
            95    665  182.9 mm   110°  twisted

  String this 92 times
    [ ] 1 white
    [ ] 1 yellow green
    [ ] 1 Orange Red
    [ ] 1 light sky blue
    [ ] 1 blue
    [ ] 1 310
    [ ] 1 white

  Beads needed
    184 white
    92 yellow green
    92 Orange Red
    92 light sky blue
    92 blue
    92 310
  """

test "yellow green is drawn and called yellow green, and navy blue is navy" with scenarios {
  with_motif(many_words, () => {
    beads = "--bead 2.25mm --round-height 2mm"
    expect run_command("motif.txt --around 6 --wrist 16cm {beads} -o out.svg")
      == CommandResult { stdout: "{many_words_report}\n" }
    for color, fill in ["#ffffff", "#9acd32", "#ff4500", "#87cefa", "#000080", "#cc0000"] {
      expect read_file("out.svg") is some(saved)
        and saved.contains("<g id=\"bead{color}\"><circle r=\"10\" fill=\"{fill}\"/>")
    }
  })
}

table Repeated | arguments: Str                                        | option: Str {
  repaint      | "-w 16cm --repaint g=n --repaint b=y"                 | "--repaint"
  wrist        | "--wrist 16cm --wrist 18cm"                           | "--wrist"
  short_last   | "--wrist 16cm -w 18cm"                                | "--wrist"
  short_first  | "-w16cm --wrist=18cm"                                 | "--wrist"
  around       | "-w 16cm -a 6"                                        | "--around"
  out          | "-w 16cm -o other.svg"                                | "--out"
  ease         | "-w 16cm --ease 20mm --ease 20mm"                     | "--ease"
  tolerance    | "-w 16cm --tolerance 4mm --tolerance 5mm"             | "--tolerance"
  twist        | "--twist 90 -w 16cm --twist 90"                       | "--twist"
  bead         | "-w 16cm --bead 2mm --bead 3mm"                       | "--bead"
  round_height | "-w 16cm --round-height 2mm --round-height 2mm"       | "--round-height"
  direction    | "-w 16cm --direction clockwise --direction clockwise" | "--direction"
  changes      | "-w 16cm --changes 0 --changes 9"                     | "--changes"
  sequence     | "-w 16cm --sequence 54 --sequence 51"                 | "--sequence"
  repeats      | "-w 16cm --repeats 13 --repeats 14"                   | "--repeats"
}

test "an option that's given twice exits with 2, is named, and saves nothing" with scenarios {
  repeated = each(Repeated.all)
  with_motif(flowers, () => {
    expect run_command("motif.txt --around 6 -o out.svg {repeated.arguments}")
      == refusal(2, "{repeated.option} was given twice (see --help)")
    expect read_file("out.svg") is none and read_file("other.svg") is none
  })
}

const spot = """
  w = white
  r = red
   . . . . . .
  . . r r . .
   . r r r . .
  . . r r . .
   . . . . . .
  """

const packed_spot_report = """
  Bead rope
    715 repeats of 1 bead, 715 in all, 6 around, worked counterclockwise
    For beads 2.1 mm wide, in rounds 1.819 mm high
    179.8 mm (7.08 in) inside, for a wrist of 160.0 mm with 20.0 mm of ease
    The rope is 200.1 mm long, and closes with no twist
    0 of 7 painted beads changed
    The rope has no white, so paint some if the motif needs a background

  Sequences
       beads  changes    inside
    >      1        0  179.8 mm

  Lengths that close
       repeats  beads    inside  twist      fit
           712    712  179.0 mm   166°  twisted
           713    713  179.3 mm   110°  twisted
           714    714  179.6 mm    55°     fits
    >      715    715  179.8 mm     0°     fits
           716    716  180.1 mm    55°     fits
           717    717  180.4 mm   110°  twisted
           718    718  180.7 mm   166°  twisted

  String this 715 times
    [ ] 1 red

  Beads needed
    715 red
  """

test "a spot among dots that becomes a plain rope gets a warning" with scenarios {
  with_motif(spot, () => {
    expect run_command("motif.txt --around 6 --wrist 16cm -o out.svg")
      == CommandResult { stdout: "{packed_spot_report}\n" }
    expect read_file("out.svg") is some(saved)
      and saved.contains(">The rope has no white, so paint some if the motif needs a background<")
  })
}

const spaced_spot_report = """
  Bead rope
    28 repeats of 26 beads, 728 in all, 6 around, worked counterclockwise
    For beads 2.1 mm wide, in rounds 1.819 mm high
    183.5 mm (7.22 in) inside, for a wrist of 160.0 mm with 20.0 mm of ease
    The rope is 203.7 mm long, and closes with no twist
    0 of 7 painted beads changed

  Sequences
       beads  changes    inside
           1        0  179.8 mm
    >     26        0  183.5 mm

  Lengths that close
       repeats  beads    inside  twist    fit
            26    676  168.9 mm     0°  tight
            27    702  176.2 mm     0°   fits
    >       28    728  183.5 mm     0°   fits
            29    754  190.8 mm     0°  loose

  String this 28 times
    [ ] 7 white
    [ ] 2 red
    [ ] 4 white
    [ ] 3 red
    [ ] 4 white
    [ ] 2 red
    [ ] 4 white

  Beads needed
    532 white
    196 red
  """

test "there's no warning if the background fills the gaps" with scenarios {
  with_motif(spot, () => {
    expect run_command("motif.txt --around 6 --wrist 16cm --sequence 26")
      == CommandResult { stdout: "{spaced_spot_report}\n" }
  })
}

test "a direction mark doesn't make a second red" with scenarios {
  with_motif("w = white\na = #c00 red\nb = #e33 red\u{200e}\nw a b\n", () => {
    expect run_command("motif.txt --around 6 --wrist 16cm")
      == refusal(2, "motif.txt: line 3: another color is already called red")
  })
}

const pasted = """
  title = \u{202a}Sea glass\u{202c}
  w = white
  t = teal \u{200e}
  g = gold \u{2800}
  y = yellow green\u{200f}
  w t g y
  """

const pasted_report = """
  Sea glass
    182 repeats of 4 beads, 728 in all, 6 around, worked counterclockwise
    For beads 2.1 mm wide, in rounds 1.819 mm high
    183.5 mm (7.22 in) inside, for a wrist of 160.0 mm with 20.0 mm of ease
    The rope is 203.7 mm long, and closes with no twist
    0 of 4 painted beads changed

  Sequences
       beads  changes    inside
           1        3  179.8 mm
           2        2  183.5 mm
           3        1  176.2 mm
    >      4        0  183.5 mm

  Lengths that close
       repeats  beads    inside  twist      fit
           179    716  180.1 mm    55°     fits
           180    720  181.2 mm    83°     fits
           181    724  182.4 mm   138°  twisted
    >      182    728  183.5 mm     0°     fits
           183    732  184.6 mm   138°    loose

  String this 182 times
    [ ] 1 white
    [ ] 1 teal
    [ ] 1 gold
    [ ] 1 yellow green

  Beads needed
    182 white
    182 teal
    182 gold
    182 yellow green
  """

test "pasted marks are left out of the title and the names" with scenarios {
  with_motif(pasted, () => {
    expect run_command("motif.txt --around 6 --wrist 16cm")
      == CommandResult { stdout: "{pasted_report}\n" }
  })
}
