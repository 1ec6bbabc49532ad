// How a motif's title and the names of its colors reach the report and the sheet.
import server/scenarios { read_file, run_command }
import ../main { whole_report, with_motif }
import ./motifs { many_words, pasted }

test "yellow green is drawn and called yellow green, and navy blue is navy" with scenarios {
  with_motif(many_words, () => {
    beads = "--bead 2.25mm --round-height 2mm"
    expect run_command("motif.txt --around 6 --wrist 16cm {beads} -o out.svg")
      == whole_report("many_words.txt")
    for color, fill in ["#ffffff", "#9acd32", "#ff4500", "#87cefa", "#000080", "#cc0000"] {
      expect read_file("out.svg") is some(saved)
        and saved.contains("<g id=\"bead{color}\"><circle r=\"10\" fill=\"{fill}\"/>")
    }
  })
}

test "pasted marks are left out of the title and the names" with scenarios {
  with_motif(pasted, () => {
    expect run_command("motif.txt --around 6 --wrist 16cm") == whole_report("pasted.txt")
  })
}
