// What --out saves, and what it leaves alone.
import codec
import sha256
import server/scenarios { check_all_or_nothing, read_file, run_command, write_file }
import ../main { refusal, whole_report, with_motif }
import ./motifs { flowers, stripe }

test "saves the sheet, but never over the motif, nor when it refuses" with scenarios {
  with_motif(stripe, () => {
    expect run_command("motif.txt -a 6 -w 16cm -o ./motif.txt")
      == refusal(2, "--out would replace the motif")
    expect read_file("motif.txt") == stripe

    expect run_command("motif.txt -a 6 -w 16cm --tolerance 0mm -o out.svg").exit_code == 1
    expect read_file("out.svg") is none

    expect run_command("motif.txt -a 6 -w 16cm --changes 1 --sequence 3 -o out.svg")
      == whole_report("stripe.txt")
    expect read_file("out.svg") is some(saved) and saved.contains("String this 234 times")
  })
}

test "a motif that's given as --out is left as it was" with scenarios {
  with_motif(flowers, () => {
    expect run_command("motif.txt --around 6 --wrist 16cm --out ./motif.txt")
      == refusal(2, "--out would replace the motif")
    expect read_file("motif.txt") == flowers
  })
}

// The sheet is too large to keep here. After a change to it that you meant, look at the new sheet,
// and then give its SHA-256.
test "a set's sheet is the same, byte for byte" with scenarios {
  with_motif(flowers, () => {
    expect run_command("motif.txt --around 6 --wrist 18cm,15cm --sequence 57 --out set.svg")
      == whole_report("chosen_flower_set.txt")
    saved = read_file("set.svg") else panic("no sheet was saved")
    expect codec.hex(sha256.sha256(saved))
      == "1498ff6446be05da0947e7eab1254a46f91457e55969d870eb61c19a615a0b16"
  })
}

test "whatever fails, the sheet is the old one or the new one" with scenarios {
  with_motif(stripe, () => {
    write_file("out.svg", "the old sheet")
    check_all_or_nothing("motif.txt -a 3 -w 1cm --ease 0mm -o out.svg")
  })
}
