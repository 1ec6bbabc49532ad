// The sequence and the length that one wrist gets, and the choices that are shown.
import server/scenarios { run_command }
import ../main { whole_report, with_motif }
import ./motifs { flag, flowers, gold, stripe }

test "prints the choices and the checklist" with scenarios {
  with_motif(stripe, () => {
    expect run_command("motif.txt -a 6 -w 16cm --changes 1 --sequence 3")
      == whole_report("stripe.txt")
  })
}

test "says why a pin or a tie decided a conflict" with scenarios {
  with_motif("w = white\nr = red\nw r W r r w", () => {
    printed = run_command("motif.txt -a 6 -w 16cm --sequence 2").stdout
    expect printed.contains("1 is white, because it's pinned\n    keeps row 1 bead 3, pinned white")
    expect run_command("motif.txt -a 6 -w 16cm --sequence 4").stdout
      .contains("Position 1 is red, because it ties, and is listed later")
  })
}

test "one gold bead among 17 red ones is kept" with scenarios {
  with_motif(gold, () => {
    expect run_command("motif.txt --around 6 --wrist 16cm") == whole_report("gold.txt")
  })
}

test "passes over a shorter sequence that needs too much twist" with scenarios {
  with_motif(flowers, () => {
    expect run_command("motif.txt --around 6 --wrist 15.5cm")
      == whole_report("untwisted_flowers.txt")
  })
}

test "takes a sequence whose twist is just what the maker allows" with scenarios {
  with_motif(flowers, () => {
    for wish in ["", " --sequence 49", " --repeats 14"] {
      expect run_command("motif.txt --around 6 --wrist 15.5cm --twist 166{wish}")
        == whole_report("twisted_flowers.txt")
    }
  })
}

test "takes the sequence and the repeats that the maker chose" with scenarios {
  with_motif(flowers, () => {
    expect run_command("motif.txt --around 6 --wrist 16cm --ease 15mm --sequence 54 --repeats 13")
      == whole_report("chosen_flowers.txt")
  })
}

test "plans a lopsided motif that's worked clockwise" with scenarios {
  with_motif(flag, () => {
    expect run_command("motif.txt --around 5 --wrist 17cm --direction clockwise")
      == whole_report("clockwise_flag.txt")
  })
}
