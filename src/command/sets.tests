// One design in several sizes.
import server/scenarios { run_command }
import ../main { whole_report, with_motif }
import ./motifs { flowers, hearts, long_bands, stripe }

test "one sequence closes on three wrists" with scenarios {
  with_motif(flowers, () => {
    expect run_command("motif.txt --around 6 --wrist 15cm,16.5cm,18cm")
      == whole_report("flower_set.txt")
  })
}

test "a wrist that's given twice counts twice" with scenarios {
  with_motif(hearts, () => {
    expect run_command("motif.txt --around 10 --wrist 7in,6in,7in --bead 2.4mm")
      == whole_report("heart_set.txt")
  })
}

test "a set may have eight wrists, each in its own unit" with scenarios {
  with_motif(stripe, () => {
    printed = run_command("motif.txt -a 6 -w 14cm,150mm,6in,6.5in,17cm,18cm,19cm,20cm").stdout
    wrists = (printed.cut_text("\nSizes\n").1 else "").lines()[1..9].map(row => copy row[5..13])
    expect wrists.join(",")
      == "140.0 mm,150.0 mm,152.4 mm,165.1 mm,170.0 mm,180.0 mm,190.0 mm,200.0 mm"
  })
}

test "more tolerance gives that set a plan" with scenarios {
  with_motif(flowers, () => {
    expect run_command("motif.txt --around 6 --wrist 15cm,17cm,19cm --tolerance 5mm")
      == whole_report("tolerant_set.txt")
  })
}

test "a set's warnings cover its smaller size" with scenarios {
  with_motif(long_bands, () => {
    expect run_command("motif.txt --around 3 --wrist 16cm,14cm --bead 8mm")
      == whole_report("long_band_set.txt")
  })
}
