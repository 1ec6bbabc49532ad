// What --out saves, and what it leaves alone.
import server/scenarios { check_all_or_nothing, read_file, run_command, write_file }
import ../main { refusal, whole_report, with_motif }
import ./motifs { stripe }

test "saves the sheet, but never over the motif, nor when it refuses" with scenarios {
  with_motif(stripe, () => {
    expect run_command("motif.txt -a 6 -w 16cm -o ./motif.txt")
      == refusal(2, "--out would replace the motif")
    expect read_file("motif.txt") == stripe

    expect run_command("motif.txt -a 6 -w 16cm --tolerance 0mm -o out.svg").exit_code == 1
    expect read_file("out.svg") is none

    expect run_command("motif.txt -a 6 -w 16cm --changes 1 --sequence 3 -o out.svg")
      == whole_report("stripe.txt")
    expect read_file("out.svg") is some(saved) and saved.contains("String this 234 times")
  })
}

test "whatever fails, the sheet is the old one or the new one" with scenarios {
  with_motif(stripe, () => {
    write_file("out.svg", "the old sheet")
    check_all_or_nothing("motif.txt -a 3 -w 1cm --ease 0mm -o out.svg")
  })
}
