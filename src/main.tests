// These tests run the real main on a simulated machine.
import server/scenarios { CommandResult, run_command }

fn with_motif(text: Str, scene: fn()) {
  scenarios.run(main, autostart: false, files: [("motif.txt", text)], scene)
}

fn refusal(exit_code: u8, message: Str) -> CommandResult {
  CommandResult { exit_code, stderr: "beadrope: {message}\n" }
}

test "reads a motif" with scenarios {
  with_motif("w = white\nw w", () => {
    expect run_command("motif.txt").stdout == "Bead rope: 2 painted beads\n"
  })
}

test "a motif that's missing or can't be read exits with 2" with scenarios {
  with_motif("w = white\nw = red", () => {
    expect run_command("motif.txt") == refusal(2, "motif.txt: line 2: w already has a color")
    expect run_command("x") == refusal(2, "\"x\": no such file or folder")
  })
}
