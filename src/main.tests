// These tests run the real main on a simulated machine.
import server/scenarios { CommandResult, run_command }

fn with_motif(text: Str, scene: fn()) {
  scenarios.run(main, autostart: false, files: [("motif.txt", text)], scene)
}

fn refusal(exit_code: u8, message: Str) -> CommandResult {
  CommandResult { exit_code, stderr: "beadrope: {message}\n" }
}

test "reads a motif" with scenarios {
  with_motif("w = white\nw w", () => {
    expect run_command("motif.txt -a 6").stdout
      == "row 1 bead 1 is bead 1\nrow 1 bead 2 is bead 2\n"
  })
}

test "a motif that's missing or can't be read exits with 2" with scenarios {
  with_motif("w = white\nw = red", () => {
    expect run_command("motif.txt -a 6") == refusal(2, "motif.txt: line 2: w already has a color")
    expect run_command("x -a 6") == refusal(2, "\"x\": no such file or folder")
  })
}
