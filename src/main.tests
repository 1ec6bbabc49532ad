// Helpers for the tests in command/, which run the real main on a simulated machine. There is a
// file there for each subject.
import server/scenarios { CommandResult }

pub fn with_motif(text: Str, scene: fn()) {
  scenarios.run(main, autostart: false, files: [("motif.txt", text)], scene)
}

const reports = embed "command/reports/"

// A run that succeeds, and prints exactly what's in this file of command/reports/.
pub fn whole_report(file: Str) -> CommandResult {
  (_, contents) = reports.first_where(((name, _)) => name == file) else panic("there's no {file}")
  CommandResult { stdout: contents.utf8() else panic("{file} isn't text") }
}

pub fn refusal(exit_code: u8, message: Str) -> CommandResult {
  CommandResult { exit_code, stderr: "beadrope: {message}\n" }
}
