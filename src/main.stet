// The command line, the files and the exit codes. No other module uses a port.
import cli
import io
import system
import ./motif

// Wraps a painted motif around a crocheted bead rope, and plans a bracelet that closes seamlessly.
data Options {
  motif: cli.File,  // the painted motif
}

Options is cli.Cli { motif as "MOTIF" }

fn run(options: Options) {
  painting = motif.parse(io.read_text(options.motif.path()))
  io.write_stdout("{painting.title}: {painting.beads.size.with_noun("painted bead")}\n")
}

fn report_error(exit_code: u8, message: Str) -> u8 {
  io.report(exit_code, "beadrope: {system.unquoted_line(message)}")
}

fn main() -> u8 {
  options = cli.read<Options>("beadrope") catch e { return cli.report(e) }
  run(options) catch failure {
    return match failure {
      io.Error(e) => report_error(2, "{e}")
      motif.MotifError(e) => report_error(2, "{options.motif.text()}: {e.message()}")
    }
  }

  0
}
