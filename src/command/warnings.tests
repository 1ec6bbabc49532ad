// The warnings that a plan may come with.
import server/scenarios { read_file, run_command, write_file }
import ../main { whole_report, with_motif }
import ./motifs { gold, spot, stripe, wide }

test "warns of a motif that's too wide or too long" with scenarios {
  with_motif(stripe, () => {
    expect run_command("motif.txt -a 4 -w 16cm").stdout.contains("wider than the rope")
    write_file("long.txt", "w = white\n{"w\n w\n".repeat(60)}")
    expect run_command("long.txt -a 6 -w 16cm").stdout.contains("longer than the bracelet")
  })
}

test "warns of a color that the maker's own sequence loses" with scenarios {
  with_motif(gold, () => {
    expect run_command("motif.txt --around 6 --wrist 16cm --sequence 1")
      == whole_report("plain_red.txt")
  })
}

test "a color that every sequence loses gets a warning, and no refusal" with scenarios {
  with_motif(wide, () => {
    expect run_command("motif.txt --around 3 --wrist 16cm --twist 0") == whole_report("wide.txt")
  })
}

test "a spot among dots that becomes a plain rope gets a warning" with scenarios {
  with_motif(spot, () => {
    expect run_command("motif.txt --around 6 --wrist 16cm -o out.svg")
      == whole_report("packed_spot.txt")
    expect read_file("out.svg") is some(saved)
      and saved.contains(">The rope has no white, so paint some if the motif needs a background<")
  })
}

test "there's no warning if the background fills the gaps" with scenarios {
  with_motif(spot, () => {
    expect run_command("motif.txt --around 6 --wrist 16cm --sequence 26")
      == whole_report("spaced_spot.txt")
  })
}
