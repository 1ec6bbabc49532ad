// Wishes that no bracelet meets, which exit with 1.
import server/scenarios { run_command, write_file }
import ../main { refusal, with_motif }
import ./motifs { flowers, gold, speckles, stripe }

test "a bracelet that can't be made exits with 1" with scenarios {
  with_motif(stripe, () => {
    expect run_command("motif.txt -a 6 -w 16cm --sequence 3 --changes 0")
      == refusal(1, "that takes at least 1 change, which is more than --changes allows")
    expect run_command("motif.txt -a 6 -w 16cm --sequence 1000000").exit_code == 1
  })
}

test "a bracelet that needs too much twist exits with 1" with scenarios {
  over = "which is more than --twist allows"
  with_motif(flowers, () => {
    expect run_command("motif.txt --around 6 --wrist 15.5cm --sequence 49 --twist 165")
      == refusal(1, "that sequence would need a twist of at least 166°, {over}")

    write_file("gold.txt", gold)
    expect run_command("gold.txt --around 6 --wrist 160.7mm --tolerance 0.1mm")
      == refusal(1, "any bracelet would need a twist of at least 166°, {over}")
  })
}

test "--repeats alone is refused if it doesn't fit the sequence that's chosen" with scenarios {
  with_motif(flowers, () => {
    expect run_command("motif.txt --around 6 --wrist 16cm --repeats 13") == refusal(
      1,
      "that many repeats of the 51-bead sequence don't fit, but 14 repeats would be 179.6 mm inside",
    )
  })
}

test "pins that clash in a set's sequence are refused for its first wrist" with scenarios {
  with_motif("w = white\nr = red\nb = blue\nR w B\n", () => {
    expect run_command("motif.txt --around 6 --wrist 16cm,18cm --sequence 2") == refusal(
      1,
      "for a wrist of 160.0 mm, in a sequence of that length, row 1 bead 1 and row 1 bead 3 are "
        + "pinned to different colors at one position",
    )
  })
}

test "a set that can't be made exits with 1" with scenarios {
  with_motif(flowers, () => {
    set = "motif.txt --around 6 --wrist 15cm,17cm,19cm"
    remedies = ["--tolerance 5mm", "--twist 138", "--changes 12"]
    expect run_command(set) == refusal(
      1,
      "no one sequence suits every wrist, but one would with {remedies.join(", or ")}",
    )
    for remedy in remedies { expect run_command("{set} {remedy}").exit_code == 0 }

    outcome = run_command("motif.txt --around 6 --wrist 16cm,15cm --sequence 51")
    expect outcome.exit_code == 1 and outcome.stdout == ""
    expect outcome.stderr.contains("for a wrist of 150.0 mm, no whole number of that sequence fits")
  })
}

test "a remedy may be less than what the maker gave" with scenarios {
  with_motif(speckles, () => {
    set = "motif.txt -a 3 --bead 20mm -w 20mm,180mm"
    remedies = ["--tolerance 14mm", "--twist 0", "--changes 2"]
    expect run_command("{set} --tolerance 20mm") == refusal(
      1,
      "no one sequence suits every wrist, but one would with {remedies.join(", or ")}",
    )
    expect run_command("{set} {remedies[0]}").exit_code == 0
    for remedy in remedies[1..] {
      expect run_command("{set} --tolerance 20mm {remedy}").exit_code == 0
    }
  })
}
