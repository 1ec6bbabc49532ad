// Plans that are made with --repaint.
import server/scenarios { CommandResult, read_file, run_command, write_file }
import ../main { refusal, whole_report, with_motif }
import ../model { Mark, Marks }
import ./motifs { flecked, flowers }

test "repaints the leaves as the background" with scenarios {
  with_motif(flowers, () => {
    expect run_command("motif.txt --around 6 --wrist 16cm --repaint g=n")
      == whole_report("leafless_flowers.txt")
  })
}

test "swaps two colors for a set" with scenarios {
  with_motif(flowers, () => {
    expect run_command("motif.txt --around 6 --wrist 15cm,16.5cm,18cm --repaint g=b,b=g")
      == whole_report("swapped_flower_set.txt")
  })
}

test "repainting may give a shorter sequence" with scenarios {
  with_motif(flecked, () => {
    expect run_command("motif.txt --around 6 --wrist 16cm --changes 0 --repaint y=r,k=w,b=r")
      == whole_report("unflecked.txt")
  })
}

test "choices and lost colors go by the motif as repainted" with scenarios {
  with_motif(flecked, () => {
    expect run_command("motif.txt --around 6 --wrist 16cm --sequence 3 --repaint y=b,b=k")
      == whole_report("lost_flecks.txt")
  })
}

test "a pair that finds only pins repaints nothing, and gets a warning" with scenarios {
  with_motif(flowers, () => {
    expect run_command("motif.txt --around 6 --wrist 16cm --repaint y=b,g=n")
      == whole_report("pins_not_repainted.txt")
  })
}

test "repainting changes neither a pinned bead nor the motif's file" with scenarios {
  with_motif(flowers, () => {
    command = "motif.txt -a 6 -w 16cm --repaint g=n,y=b"
    printed = run_command("{command} -o out.svg").stdout
    expect printed.ends_with("Beads needed\n  518 midnight\n  168 sky blue\n  28 yellow\n")
    expect printed.contains("\n  2 beads pinned yellow can't be repainted\n")
    expect read_file("out.svg") is some(saved)
      and saved.contains("5 beads repainted from leaf green to midnight")
    expect run_command("{command} -o motif.txt") == refusal(2, "--out would replace the motif")
    expect read_file("motif.txt") == flowers
  })
}

table Retyping | pairs: Str | b_becomes: Mark | c_becomes: Mark {
  erased       | "b=a"      | :a              | :c
  merged       | "c=b"      | :b              | :b
  swapped      | "b=c,c=b"  | :c              | :b
  chained      | "b=c,c=a"  | :c              | :a
}

test "--repaint gives the plan or the refusal that retyping the small letters would" (
  marks: Marks,
  retyping: Retyping,
  is_set: Bool,
) with scenarios {
  retyped = marks.map(mark => match mark {
    :b => retyping.b_becomes
    :c => retyping.c_becomes
    else => mark
  })

  with_motif(model.paint(marks, 4).source, () => {
    write_file("retyped.txt", model.paint(retyped, 4).source)
    size = "-a 4 -w {if is_set { "2cm,35mm" } else { "2cm" }}"
    outcome = run_command("motif.txt {size} --repaint {retyping.pairs}")
    others = outcome.stdout.split('\n').filter(line => not line.contains("repainted")).join("\n")
    expect CommandResult { ..outcome, stdout: others } == run_command("retyped.txt {size}")
  })
}
